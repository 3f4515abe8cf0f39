// These break each rule in judging.stet on purpose.

fn State.force_judgment(edit self, judgment: Str) {
  match judgment {
    "confirm" => @force_marks(:confirmed, :confirmed("Fun."), pays: true)
    "reject" => @force_marks(:confirmed, :rejected("Fun.", "Say more."))
    else => @force_ruling(:tester)
  }
}

test "each rejection goes on record, for good" {
  rule = "each rejection goes on record, for good"
  (moderator, version) = (each("mod", "other"), each(1, 2))
  sent = marked(:unreported, :submitted("Fun."))
  broken = sent.broken_at(starts, "mod", state => {
    state.force_marks(:unreported, :rejected("Fun.", "Say more."))
    state.force_rejections([Rejection { moderator, version }])
  })

  expect broken == if moderator == "mod" and version == 1 { "" } else { rule }
  expect sent.broken_by("mod", state => state.force_rejections([Rejection { moderator, version }]))
    == rule

  var rejected = copy sent
  rejected.force_marks(:unreported, :rejected("Fun.", "Say more."))
  expect rejected.broken_by("mod", state => state.force_rejections([])) == rule
}

test "nobody rules on their own rejection, or judges that version again" {
  rule = "nobody rules on their own rejection, or judges that version again"
  (moderator, version) = (each("mod", "other"), each(1, 2))
  judgment: Text = each("confirm", "rule")
  var state = marked(:confirmed, :submitted("Fun."))
  state.edit_booking(it => it.feedback_version = 2)
  state.force_rejections([Rejection { moderator, version }])
  if judgment == "rule" { state.force_dispute(toms_dispute()) }
  is_barred = moderator == "mod" and (judgment == "rule" or version == 2)
  expect state.broken_at(starts, "mod", after => after.force_judgment(judgment))
    == if is_barred { rule } else { "" }
}

test "nobody judges a game while they owe their first feedback on it" {
  own: Text = each("owed", "sent", "refunded", "another game")
  judgment: Text = each("confirm", "reject", "rule")
  var state = marked(:confirmed, :submitted("Fun."))
  if judgment == "rule" { state.force_dispute(toms_dispute()) }
  feedback: Feedback = if own == "sent" { :submitted("Long.") } else { :missing }
  var own_seat = Seat {
    ..sample_seat(),
    booking: Booking { tester: "mod", deadline: starts, feedback },
  }

  if own == "refunded" { own_seat.refund = :no_feedback }
  if own == "another game" { own_seat.terms.prototype = "other" }
  state.seats.insert("own", own_seat)

  rule = "nobody judges a game while they owe their first feedback on it"
  expect state.broken_at(starts, "mod", after => after.force_judgment(judgment))
    == if own == "owed" { rule } else { "" }
}

test "a game's judges are on record, for good, and nobody else is" {
  rule = "only a game's judges are on record, and for good"
  judgment: Text = each("confirm", "reject", "rule")
  var state = marked(:confirmed, :submitted("Fun."))
  if judgment == "rule" { state.force_dispute(toms_dispute()) }
  expect state.broken_by("mod", after => after.judgments.remove(("mod", "game"))) == rule

  state.judgments.remove(("mod", "game"))
  expect state.broken_by("mod", after => after.record_judge("mod")) == rule
  expect state.broken_at(starts, "mod", after => after.force_judgment(judgment))
    == "whoever judges a game goes on record"

  (member, prototype) = (each("mod", "hal"), each("game", "other"))
  broken = state.broken_at(starts, "mod", after => {
    after.force_judgment(judgment)
    after.record_judge("mod")
    after.record_judge(member, prototype)
  })

  expect broken == if member == "mod" and prototype == "game" { "" } else { rule }
}
