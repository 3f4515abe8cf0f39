// Seats that an older build left behind, which no request could set up today.

test "a tester who was never welcomed can finish the seat that they have, and be paid" {
  var state = booked_unwelcomed()
  steps = [
    ("sam", Action.submit_feedback("Fun.")),
    ("hal", Action.confirm_attendance),
    ("mod", Action.confirm_feedback(1)),
  ]
  for (member, action) in steps {
    tx = change_by(member, starts)
    expect state.broken_at(starts, member, after => after.act_on_seat(tx, "seat", action)) == ""
    state.act_on_seat(tx, "seat", action)
  }

  expect state.account("sam") == Account { name: "sam", earned: 1 }
  expect state.assignments.get(("sam", "game"))?.revision == 1
}
