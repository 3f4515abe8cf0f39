// These break each rule in decisions.stet on purpose.

test "a session is on only by meeting its minimum, and for good" {
  rule = "a session is on only by meeting its minimum, and for good"
  expect needing(1).broken_at(decide_at, "", state => state.go_ahead("friday")) == ""
  expect needing(1).broken_at(decide_at - 1ms, "", state => state.go_ahead("friday")) == rule
  expect needing(2).broken_at(decide_at, "", state => state.go_ahead("friday")) == rule

  var decided = needing(1)
  decided.go_ahead("friday")
  other: Minimum? = each(none, Minimum { testers: 1, decide_at })
  expect decided.broken_at(decide_at, "dee", state => state.force_minimum(other)) == rule
}

test "once a decision is due, no seat changes without it" {
  rule = "once a decision is due, no seat changes without it"
  state = needing(each(1, 2))
  (now, expected) = each((decide_at - 1ms, ""), (decide_at, rule))
  expect state.broken_at(now, "tom", after => after.edit_seat(it => it.booking = none)) == expected
  expect state.broken_by_marks("hal", :confirmed, :missing) == rule
  expect state.broken_by_refund(starts + 168h, "", :no_feedback) == rule
}
