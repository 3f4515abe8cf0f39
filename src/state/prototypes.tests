// Revisions: a game that an older build left behind, and a quota that's too large for a scene.

test "a designer who was never welcomed can't revise the game that they have" {
  var state = sample()
  expect state.prototypes.update("game", it => it.designer = "sam")
  expect state.add_revision(change_by("sam"), "game", "Draw.") fails error.Error { status: 403, .. }
}

test "a designer can store 500 revisions, across all of their games" {
  var state = sample(), tx = change_by("dee")
  other = state.add_prototype(edit tx, "Other", none, "Draw.")
  for _ in 3..500 { state.add_revision(tx, other, "Again.") }
  expect state.add_revision(tx, "game", "Again.") fails error.Error { status: 409, .. }
  expect state.add_prototype(edit tx, "Third", none, "Bid.") fails error.Error { status: 409, .. }
}
