// These break each rule in confirmations.stet on purpose.

const writing_rule: Str = "only its tester writes feedback, and only while it's owed"

// The first rule that's broken if the member gives Tom's seat this version of his feedback.
fn State.broken_by_version(self, member: Str, feedback: Feedback, version: Int) -> Text {
  @broken_at(starts, member, state => {
    state.force_marks(:unreported, feedback)
    state.edit_booking(it => it.feedback_version = version)
  })
}

test "confirmed attendance is never taken back" {
  expect marked(:confirmed, :missing)
      .broken_by_marks(anyone(), each(:absent, :unreported), :missing)
    == "a confirmation is never taken back"
}

test "confirmed feedback is never taken back, or reworded" {
  feedback: Feedback =
    each(:missing, :submitted("Fun."), :rejected("Fun.", "Say more."), :confirmed("Dull."))
  expect marked(:unreported, :confirmed("Fun.")).broken_by_marks(anyone(), :unreported, feedback)
    == "a confirmation is never taken back"
}

test "each confirmation comes from the right person" {
  expect booked().broken_by_marks("hal", :confirmed, :missing) == ""
  expect booked()
      .broken_by(each("tom", "dee", "mod"), state => state.force_marks(:confirmed, :missing))
    == "only the host or a ruling confirms attendance"
  (member, confirmed) = (each("tom", "dee", "hal"), Feedback.confirmed("Fun."))
  expect booked().broken_by_marks(member, :unreported, confirmed) == writing_rule
  expect marked(:unreported, :submitted("Fun.")).broken_by_marks(member, :unreported, confirmed)
    == "only an outside moderator reviews feedback, once it's sent"
}

test "only the host reports an absence, and nobody erases it" {
  rule = "only the host reports an absence, and nobody erases it"
  expect booked().broken_by_marks("hal", :absent, :missing) == ""
  expect marked(:absent, :missing).broken_by_marks("hal", :confirmed, :missing) == ""
  expect booked().broken_by_marks(each("tom", "dee", "mod", ""), :absent, :missing) == rule
  expect marked(:absent, :missing).broken_by_marks(anyone(), :unreported, :missing) == rule
}

test "only its tester writes feedback" {
  (feedback, version) = each((Feedback.missing, 1), (Feedback.rejected("Meh.", "Say more."), 2))
  owing = marked(:unreported, feedback)
  expect owing.broken_by_version("tom", :submitted("Fun."), version) == ""
  expect owing.broken_by_marks(each("dee", "hal", "mod", ""), :unreported, :submitted("Fun."))
    == writing_rule
}

test "feedback that's waiting for review can't be replaced or erased" {
  sent = marked(:unreported, :submitted("Fun."))
  expect sent.broken_by_marks(anyone(), :unreported, each(:missing, :submitted("Dull.")))
    == writing_rule
}

test "a verdict is on the words that the tester sent" {
  verdict: Feedback = each(:confirmed("Fun."), :rejected("Fun.", "Say more."))
  expect marked(:unreported, :submitted("Fun.")).broken_by_marks("mod", :unreported, verdict) == ""
  other = marked(:unreported, each(:missing, :submitted("Dull.")))
  expect other.broken_by_marks("mod", :unreported, verdict) == writing_rule
}

test "feedback's version counts its rewrites" {
  (sent, rejection) = (Feedback.submitted("Fun."), Feedback.rejected("Fun.", "Say more."))
  (member, was, now, right_version) = each(
    ("tom", Feedback.missing, sent, 1),
    ("mod", sent, rejection, 1),
    ("tom", rejection, sent, 2),
    ("tom", rejection, Feedback.submitted("Dull."), 2),
  )
  version = each(0..=3)
  expect marked(:unreported, was).broken_by_version(member, now, version)
    == if version == right_version { "" } else { "feedback's version counts its rewrites" }
}

test "only an outside moderator reviews feedback, once it's sent" {
  rule = "only an outside moderator reviews feedback, once it's sent"
  rejection = Feedback.rejected("Fun.", "Say more.")
  sent = marked(:unreported, :submitted("Fun."))
  expect sent.broken_by_marks(each("tom", "dee", "hal", ""), :unreported, rejection) == rule
  expect marked(:unreported, rejection).broken_by_marks("mod", :unreported, :confirmed("Fun."))
    == rule
}

test "a moderator can't review a seat that they have a part in" {
  sent = marked(:unreported, :submitted("Fun."))
  verdict: Feedback = each(:confirmed("Fun."), :rejected("Fun.", "Say more."))
  tx = change_as_admin(each("tom", "dee", "hal"), starts)
  expect sent.broken_in(tx, state => state.force_marks(:unreported, verdict))
    == "only an outside moderator reviews feedback, once it's sent"
}

test "only its tester or a ruling for them reopens feedback" {
  rejected = marked(:unreported, :rejected("Fun.", "Say more."))
  expect rejected.broken_by_version("tom", :submitted("Fun."), 2) == ""
  expect rejected.broken_by_marks(each("dee", "hal", "mod", ""), :unreported, :submitted("Fun."))
    == "only its tester or a ruling for them reopens feedback"
}

test "nothing is recorded before a session starts" {
  rule = "nothing is recorded before a session starts"
  now = starts - 1ms
  expect booked()
      .broken_at(now, "hal", state => { state.force_marks(each(:confirmed, :absent), :missing) })
    == rule

  expect booked().broken_at(now, "tom", state => state.force_marks(:unreported, :submitted("Fun.")))
    == rule
  expect booked().broken_at(now, "tom", state => state.force_dispute(toms_dispute())) == rule
}
