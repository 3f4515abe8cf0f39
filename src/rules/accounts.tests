// These break each rule in accounts.stet on purpose.

fn State.force_seats(edit self, count: Int) {
  for number in 0..count { @seats.insert("{number}", sample_seat()) }
  @edit_account("dee", it => it.held += count)
}

test "an account is never closed" {
  expect broken_by("mod", state => state.accounts.remove("tom")) == "an account is never closed"
}

test "only a moderator grants credits, and once" {
  rule = "only a moderator grants credits, and once"
  expect broken_by("mod", state => state.edit_account("sam", it => it.granted = 5)) == ""
  expect broken_by("sam", state => state.edit_account("sam", it => it.granted = 5)) == rule
  expect broken_by("mod", state => state.edit_account("sam", it => it.granted = 6)) == rule
  expect broken_by("mod", state => state.edit_account("dee", it => it.granted = 10)) == rule
}

test "only a welcomed member takes a seat or stores a rulebook" {
  rule = "only a welcomed member takes a seat or stores a rulebook"
  var state = sample()
  expect state.broken_by("sam", after => after.force_booking("sam")) == rule
  expect state.prototypes.update("game", it => it.designer = "sam")
  expect state.broken_by("sam", after => after.force_revision(3, "sam")) == rule
}

test "nobody spends what's held or isn't theirs" {
  expect broken_by("dee", state => state.force_seats(4)) == ""
  expect broken_by("dee", state => state.force_seats(5))
    == "nobody spends what's held or isn't theirs"
  expect broken_by("tom", state => state.force_seats(1)) == "a seat keeps its session's terms"
}

test "one credit is held for each unsettled seat" {
  rule = "one credit is held for each unsettled seat"
  expect broken_by("dee", state => state.edit_account("dee", it => it.held = each(0, 2))) == rule
  expect broken_by("dee", state => state.seats.insert("free", sample_seat())) == rule
}

test "a credit is earned and spent only for a confirmed seat" {
  attended = marked(:confirmed, :submitted("Fun."))
  expect attended.broken_by(
    "mod",
    state => state.force_marks(:confirmed, :confirmed("Fun."), pays: true),
  ) == ""
  expect attended.broken_by("mod", state => state.edit_account("tom", it => it.earned += 1))
    == "a tester earns one credit per confirmed seat"
  expect attended.broken_by("mod", state => state.edit_account("dee", it => it.spent += 1))
    == "a designer spends one credit per confirmed seat"
}
