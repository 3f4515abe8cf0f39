// These break each rule in seats.stet on purpose.

test "only its tester takes or leaves a seat" {
  rule = "only its tester takes or leaves a seat"
  expect broken_by("dee", state => state.force_booking("tom")) == rule
  expect booked().broken_by("dee", state => state.edit_seat(it => it.booking = none)) == rule
  expect booked().broken_by("tom", state => state.edit_seat(it => it.booking = none)) == ""
}

test "a seat changes hands only if its tester leaves it to someone in its line" {
  (member, next) = each(("tom", "eve"), ("cat", "cat"), ("dee", "cat"))
  expect lined_up().broken_by(member, state => state.force_booking(next))
    == "only its tester takes or leaves a seat"
}

test "no designer or host is their own tester" {
  member = each("dee", "hal")
  expect broken_by(member, state => state.force_booking(member))
    == "no designer or host is their own tester"
}

test "a session's tester can't be made its host" {
  expect booked().broken_by("dee", state => state.force_host("tom"))
    == "no designer or host is their own tester"
}

test "a seat is taken or left only before its session starts" {
  rule = "a seat is taken or left only before its session starts"
  (now, expected) = each((starts - 1ms, ""), (starts, rule))
  expect sample().broken_at(now, "tom", state => state.force_booking("tom")) == expected
  expect booked().broken_at(now, "tom", state => state.edit_seat(it => it.booking = none))
    == expected
}

test "a settled seat never changes" {
  paid = marked(:confirmed, :confirmed("Fun."), pays: true)
  expect paid.broken_by("mod", state => state.force_marks(:confirmed, :confirmed("Dull.")))
    == "a settled seat never changes"
}

test "a tester has a week for each move" {
  rule = "a tester has a week for each move"
  var state = booked()
  expect state.broken_by("dee", after => after.set_deadline(Moment.epoch() + 168h)) == rule
  state.set_deadline(Moment.epoch() + 167h)
  expect state.broken_by("hal", after => after.force_marks(:absent, :missing)) == rule

  // Losing their feedback mustn't leave them with an old deadline either.
  state.force_marks(:unreported, :submitted("Fun."))
  expect state.broken_by("mod", after => after.force_marks(:unreported, :missing)) == rule
}
