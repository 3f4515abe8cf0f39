// These break each rule in blindness.stet on purpose.

test "a tester gets another seat for a game only if they left the last, or it was canceled" {
  last: Text = each("kept", "left", "canceled", "no show")
  var state = booked()
  state.offer_seat("second", sample_seat())
  match last {
    "left" => state.edit_seat(it => it.booking = none)
    "canceled" => state.force_refund(:canceled)
    "no show" => state.force_refund(:no_show)
    else => {}
  }

  broken = state.broken_by("tom", after => {
    booking = Booking { tester: "tom", deadline: starts + 168h }
    after.seats.put("second", Seat { ..sample_seat(), booking })
    after.assignments.put(("tom", "game"), Assignment { revision: 1, seat: "second" })
  })

  expect broken == if last is "left" | "canceled" { "" } else { "a tester has one seat for a game" }
}

test "no earlier host or judge of a game takes a seat" {
  rule = "no earlier host or judge of a game takes a seat"
  var judged = sample()
  judged.record_judge("tom")
  expect judged.broken_by("tom", after => after.force_booking("tom")) == rule

  (hosts_at, is_canceled) = (each(starts - 1ms, starts, starts + 1ms), each(true, false))
  terms = Terms { ..sample_terms(), host: "tom", revision: 2, starts: hosts_at }
  var hosted = sample()
  hosted.sessions.insert("other", Session { terms, place: "The cafe", is_canceled })
  expect hosted.broken_by("tom", after => after.force_booking("tom"))
    == if is_canceled or hosts_at > starts { "" } else { rule }
}

test "no tester is named to host their game before they've tested it" {
  rule = "no tester is named to host their game before they've tested it"
  (hosts_at, is_offer) = (each(starts - 1ms, starts, starts + 1ms), each(true, false))
  seat: Text = each("kept", "left", "canceled", "called off", "another game")
  var state = booked()
  match seat {
    "left" => state.edit_seat(it => it.booking = none)
    "canceled" => state.force_refund(:canceled)
    "called off" => state.force_refund(:too_few)
    "another game" => state.edit_seat(it => it.terms.prototype = "other")
    else => {}
  }

  terms = Terms { ..sample_terms(), revision: 2, starts: hosts_at }
  if not is_offer {
    state.sessions.insert("other", Session { terms, place: "The cafe" })
  }

  hosted = Session { terms: Terms { ..terms, host: "tom" }, place: "The cafe" }
  expect state.broken_by("dee", after => after.sessions.put("other", hosted))
    == if seat == "kept" and hosts_at <= starts { rule } else { "" }
}
