// These break each rule in disputes.stet on purpose.

const ruling_rule: Str = "a disputed seat waits for its ruling, and then follows it"

fn in_dispute(attendance: Attendance, feedback: Feedback) -> State {
  var state = marked(attendance, feedback)
  state.force_dispute(toms_dispute())
  state
}

fn State.force_disputes(edit self, earlier: Dispute?, latest: Dispute) {
  @edit_booking(it => it.earlier_dispute = earlier)
  @force_dispute(latest)
}

fn dees_dispute() -> Dispute { Dispute { raised_by: :designer, reason: "He left early." } }

// Tom has disputed his seat, and won.
fn upheld() -> State {
  var state = marked(:confirmed, :missing)
  state.force_ruling(:tester)
  state
}

// The first rule that's broken if a moderator rules for Tom, and leaves his seat with these marks.
fn State.broken_by_upholding(self, attendance: Attendance, feedback: Feedback) -> Text {
  @broken_at(starts, "mod", state => {
    state.force_ruling(:tester)
    state.force_marks(attendance, feedback)
  })
}

test "only an outside moderator ends a dispute" {
  var disputed = booked()
  disputed.edit_seat(it => it = it.after(Actor { id: "tom" }, :dispute("I came."), it.terms.starts))
  expect disputed.broken_by("mod", state => {
    state.force_ruling(:designer)
    state.force_refund(:ruling)
  }) == ""

  expect disputed.broken_by(each("dee", "hal", ""), state => state.force_refund(:ruling))
    == "only an outside moderator ends a dispute"
}

test "only its tester or its designer disputes a seat, in their own name" {
  (member, raised_by) = (anyone(), each(Party.all))
  dispute = Dispute { raised_by, reason: "That's wrong." }
  is_own = (member, raised_by) is ("tom", :tester) | ("dee", :designer)
  expect booked().broken_at(starts, member, state => state.force_dispute(dispute))
    == if is_own { "" } else { "only its tester or its designer disputes a seat" }
}

test "a dispute can't arrive with its ruling" {
  expect booked().broken_at(starts, "tom", state => state.force_ruling(:tester))
    == "only its tester or its designer disputes a seat"
}

test "nobody raises a second dispute in the other side's name" {
  expect upheld().broken_at(starts, each("tom", "hal", "mod", ""), state => {
    state.force_disputes(toms_dispute(:tester), dees_dispute())
  }) == "only its tester or its designer disputes a seat"
}

test "a dispute can't be dropped or rewritten" {
  other: Dispute? = each(
    none,
    Dispute { ..toms_dispute(), reason: "I didn't come." },
    Dispute { ..toms_dispute(), raised_by: :designer },
  )
  expect in_dispute(:absent, :missing).broken_at(starts, "mod", state => state.force_dispute(other))
    == "a dispute and its ruling stay on record"
}

test "a ruling can't be reversed or reopened" {
  var decided = in_dispute(:confirmed, :missing)
  decided.force_ruling(:tester)
  other = toms_dispute(each(none, :designer))
  expect decided.broken_at(starts, "mod", state => state.force_dispute(other))
    == "a dispute and its ruling stay on record"
}

test "a second dispute keeps the first on record, and there's no third" {
  rule = "a dispute and its ruling stay on record"
  other: Dispute? = each(none, toms_dispute(), toms_dispute(:designer))
  var state = upheld()
  expect state.broken_at(starts, "dee", after => after.force_disputes(other, dees_dispute()))
    == rule

  second = Dispute { ..dees_dispute(), ruling: toms_dispute(:tester).ruling }
  state.force_disputes(toms_dispute(:tester), second)
  expect state.broken_at(starts, "mod", after => after.force_disputes(other, second)) == rule
  expect state.broken_at(starts, "tom", after => after.force_disputes(second, toms_dispute()))
    == rule
}

test "each side disputes a seat once, and one at a time" {
  rule = "each side disputes a seat once, and one at a time"
  (won, open) = (toms_dispute(:tester), toms_dispute())
  expect upheld().broken_at(starts, "dee", state => state.force_disputes(won, dees_dispute())) == ""
  expect upheld().broken_at(starts, "tom", state => state.force_disputes(won, open)) == rule
  expect in_dispute(:absent, :missing)
      .broken_at(starts, "dee", state => state.force_disputes(open, dees_dispute()))
    == rule
}

test "a disputed seat is refunded if, and only if, the designer wins" {
  winner: Party? = each(none, :tester, :designer)
  is_refunded = each(true, false)
  broken = in_dispute(:confirmed, :missing).broken_at(starts, "mod", state => {
    state.force_dispute(toms_dispute(winner))
    if is_refunded { state.force_refund(:ruling) }
  })

  expect broken == if is_refunded == (winner == :designer) { "" } else { ruling_rule }
}

test "a ruling for the tester confirms their attendance, and reopens their feedback" {
  rejection = Feedback.rejected("Fun.", "Say more.")
  disputed = in_dispute(:absent, rejection)
  expect disputed.broken_by_upholding(:confirmed, :submitted("Fun.")) == ""
  expect disputed.broken_by_upholding(:absent, :submitted("Fun.")) == ruling_rule
  expect disputed.broken_by_upholding(:confirmed, rejection) == ruling_rule
}

test "while a seat is disputed, its tester can send feedback, but nothing is judged" {
  expect in_dispute(:absent, :missing).broken_by_marks("tom", :absent, :submitted("Fun.")) == ""
  sent = Feedback.submitted("Fun.")
  disputed = in_dispute(:unreported, sent)
  expect disputed.broken_by_marks(each("hal", "mod"), :confirmed, sent) == ruling_rule
  expect disputed.broken_by_marks("hal", :absent, sent) == ruling_rule
  verdict: Feedback = each(:confirmed("Fun."), :rejected("Fun.", "Say more."))
  expect disputed.broken_by_marks("mod", :unreported, verdict) == ruling_rule
}
