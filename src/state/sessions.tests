// The quota on sessions, which is too large for a scene.

test "a designer can offer up to 2,000 sessions as they spend, counting those that were canceled" {
  (spent, quota) = each((0, 100), (189, 1_990), (191, 2_000))
  var state = sample(), tx = change_by("dee")
  state.edit_account("dee", it => it = Account { ..it, earned: 200, spent })
  session = Session { terms: sample_terms(), place: "The cafe" }
  for _ in 1..quota {
    id = state.offer_session(edit tx, session, 1)
    state.cancel_session(tx, id)
  }

  expect state.offer_session(edit tx, session, 1) fails error.Error { status: 409, .. }
  expect state.broken_by("dee", after => after.sessions.insert("one more", session))
    == "nobody offers more sessions than their spending allows"
}
