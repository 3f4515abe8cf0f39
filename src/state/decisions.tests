// A running server can't be made to keep its job waiting, so these call the State.

test "a short session refuses everything, even before the job has called it off" {
  var state = needing(2)
  expect state.cancel_session(change_by("dee", decide_at), "friday") fails error.Error {
    status: 409,
    ..,
  }

  (member, now, action) = each(
    ("tom", decide_at, Action.leave),
    ("tom", starts, Action.submit_feedback("Fun.")),
    ("tom", starts, Action.dispute("I came.")),
    ("hal", starts, Action.confirm_attendance),
  )
  expect state.act_on_seat(change_by(member, now), "seat", action) fails error.Error {
    status: 409,
    ..,
  }
}

test "a change of host at the very time of the decision goes by that decision" {
  tx = change_by("dee", decide_at)
  var short = needing(2), full = needing(1)
  expect short.change_host(tx, "friday", "sam") fails error.Error { status: 409, .. }
  expect full.broken_at(decide_at, "dee", after => after.change_host(tx, "friday", "sam")) == ""
  full.change_host(tx, "friday", "sam")
  expect full.session("friday").decision() == :on
}

test "a short session's seat that expires first is still refunded as too_few, and once" {
  var state = needing(2)
  tx = change_by("", starts + 168h)
  state.expire_seat(tx, "seat")
  state.decide_if_due(tx, "friday")
  expect state.seat("seat").refund == :too_few and state.account("dee").available() == 5
}

test "a tester who leaves at the very time of the decision still counts" {
  (now, decided) = each((decide_at - 1ms, Decision.off), (decide_at, Decision.on))
  var state = needing(1)
  state.leave_seat(change_by("tom", now), "seat")
  state.decide_if_due(change_by("", decide_at), "friday")
  expect state.session("friday").decision() == decided
}
