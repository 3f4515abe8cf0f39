// What a scene can't set up or see about a change of host.

// An earlier version let Tom be named.
test "a host who already has a later seat stays, and can be named again" {
  var state = booked()
  terms = Terms { ..sample_terms(), host: "tom", starts: starts - 10m }
  state.sessions.insert("other", Session {
    terms,
    place: "The cafe",
    minimum: Minimum { testers: 1, decide_at },
  })

  state.offer_seat("second", Seat {
    session: "other",
    terms,
    booking: Booking { tester: "hal", deadline: starts + 168h },
  })

  expect state.broken_by("dee", after => after.change_host(change_by("dee"), "other", "tom")) == ""
  expect state.broken_at(decide_at, "", after => after.go_ahead("other")) == ""
}

test "a line's copies of the terms still match the session's after a change of host" {
  var state = lined_up()
  state.change_host(change_by("dee"), "friday", "eve")
  terms = Terms { ..sample_terms(), host: "eve" }
  expect state.line("friday").count(((_, spot)) => spot.terms == terms) == 3
}
