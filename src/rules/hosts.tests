// These break each rule in hosts.stet on purpose.

const naming_rule: Str = "only its designer changes a session's host, and only before it starts"

test "only its designer changes a session's host" {
  member = each("dee", "hal", "sam", "tom", "mod", "")
  expect booked().broken_by(member, state => state.force_host("sam"))
    == if member == "dee" { "" } else { naming_rule }
}

test "a host is changed only while the session is still to come" {
  var canceled = booked()
  canceled.cancel_session(change_by("dee"), "friday")
  (state, now, expected) = each(
    (booked(), starts - 1ms, ""),
    (booked(), starts, naming_rule),
    (marked(:absent, :missing), starts - 1ms, naming_rule),
    (canceled, starts - 1ms, naming_rule),
    (needing(2), decide_at - 1ms, ""),
    (needing(2), decide_at, naming_rule),
  )
  expect state.broken_at(now, "dee", after => after.force_host("sam")) == expected
}

test "a session and its seats change hosts together" {
  expect booked().broken_by("dee", state => state.force_session_host("sam"))
    == "a replaced host keeps none of its seats"
  expect booked().broken_by("dee", state => state.edit_seat(it => it.terms.host = "sam"))
    == "a seat keeps its session's terms"
}
