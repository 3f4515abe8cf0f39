// These break each rule in sessions.stet on purpose.

test "a session and its seats keep their terms" {
  rule = "only its designer offers a game, and only the host may change"
  stolen = Session { terms: Terms { ..sample_terms(), designer: "tom" }, place: "Elsewhere" }
  expect broken_by("tom", state => state.sessions.insert("monday", stolen)) == rule
  expect broken_by("dee", state => {
    expect state.sessions.update("friday", it => it.terms.revision = 2)
  }) == rule

  expect broken_by("dee", state => state.edit_seat(it => it.terms.revision = 2))
    == "a seat keeps its session's terms"
}

test "a session is canceled with all its seats, and for good" {
  rule = "a session is canceled with all its seats, and for good"
  var state = booked()
  expect state.broken_by("dee", after => after.mark_canceled(true)) == rule
  expect state.broken_by("dee", after => after.cancel_session(change_by("dee"), "friday")) == ""

  state.cancel_session(change_by("dee"), "friday")
  expect state.broken_by("dee", after => after.mark_canceled(false)) == rule
}
