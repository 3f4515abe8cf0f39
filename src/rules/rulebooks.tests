// These break each rule in rulebooks.stet on purpose.

test "a prototype stays its designer's" {
  expect broken_by(each("dee", "tom"), state => {
    expect state.prototypes.update("game", it => it.designer = "tom")
  }) == "a prototype stays its designer's"
}

test "only its designer adds a revision, and it never changes" {
  rule = "only its designer adds a revision, and it never changes"
  expect broken_by("dee", state => state.force_revision(3, "dee")) == ""
  expect broken_by("dee", state => state.force_revision(1, "dee")) == rule
  expect broken_by("dee", state => state.revisions.remove(("game", 1))) == rule
  expect broken_by("tom", state => state.force_revision(3, each("dee", "tom"))) == rule
}

test "a tester is assigned their seat's revision, and never another" {
  rule = "a tester is assigned their seat's revision, and never another"
  expect broken_by("tom", state => state.force_booking("tom")) == ""
  expect broken_by("tom", state => state.force_booking("tom", revision: 2)) == rule
  expect booked().broken_by("tom", state => state.assignments.remove(("tom", "game"))) == rule
}
