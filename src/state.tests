// These tests break each rule in rules.stet on purpose. The routes never do, so nothing else would
// notice if a rule were weakened.

const starts: Moment = Moment.epoch() + 1h

// Everyone but Sam has been welcomed. Dee's game has two revisions, and Hal hosts a session
// for the first, which has one seat. The moderator is on record as having judged the game.
fn sample() -> State {
  var state = State {}
  for name in ["dee", "hal", "tom", "sam"] { state.open_account(name, name) }
  for name in ["dee", "hal", "tom"] { state.welcome(change_by("mod"), name) }
  state.prototypes.insert("game", Prototype {
    designer: "dee",
    title: "Game",
    summary: none,
    latest_revision: 0,
  })

  for _ in 0..2 { state.add_revision(change_by("dee"), "game", "Roll.") }
  state.sessions.insert("friday", Session { terms: sample_terms(), place: "The cafe" })
  state.offer_seat("seat", sample_seat())
  state.record_judge("mod")
  state
}

fn State.record_judge(edit self, member: Str, prototype: Str = "game") {
  @judgments.put((member, prototype), Judgment { seat: "seat" })
}

fn sample_terms() -> Terms {
  Terms { designer: "dee", host: "hal", prototype: "game", revision: 1, starts }
}

fn sample_seat() -> Seat { Seat { session: "friday", terms: sample_terms() } }

// The same, after Tom has taken the seat.
fn booked() -> State {
  var state = sample()
  state.act_on_seat(change_by("tom"), "seat", :book)
  state
}

// Only "mod" is a moderator.
fn change_by(member: Str, now: Moment = Moment.epoch()) -> Tx {
  role = if member == "mod" { access.moderator_role } else { 0 }
  saved_state.fake_tx(member, now, role)
}

fn change_as_admin(member: Str, now: Moment) -> Tx {
  saved_state.fake_tx(member, now, access.admin_role)
}

// Returns the name of the first rule that this edit breaks, or "".
fn broken_by(member: Str, make_edit: fn(edit State)) -> Text {
  sample().broken_by(member, make_edit)
}

// The edit is made an hour before the session starts.
fn State.broken_by(self, member: Str, make_edit: fn(edit State)) -> Text {
  @broken_at(Moment.epoch(), member, make_edit)
}

fn State.broken_at(self, now: Moment, member: Str, make_edit: fn(edit State)) -> Text {
  @broken_in(change_by(member, now), make_edit)
}

fn State.broken_in(self, take change: Tx, make_edit: fn(edit State)) -> Text {
  var after = copy self, tx = change
  make_edit(edit after)
  saved_state.run_rules(self, after, edit tx)
  if tx.broken_rule is some(rule) { "{rule.text()}" } else { "" }
}

test "an account is never closed" {
  expect broken_by("mod", state => state.accounts.remove("tom")) == "an account is never closed"
}

test "only a moderator grants credits, and once" {
  rule = "only a moderator grants credits, and once"
  expect broken_by("mod", state => state.edit_account("sam", it => it.granted = 5)) == ""
  expect broken_by("sam", state => state.edit_account("sam", it => it.granted = 5)) == rule
  expect broken_by("mod", state => state.edit_account("sam", it => it.granted = 6)) == rule
  expect broken_by("mod", state => state.edit_account("dee", it => it.granted = 10)) == rule
}

test "a prototype stays its designer's" {
  expect broken_by(each("dee", "tom"), state => {
    expect state.prototypes.update("game", it => it.designer = "tom")
  }) == "a prototype stays its designer's"
}

fn State.force_revision(edit self, number: Int, owner: Str) {
  @revisions.put(("game", number), Private(owner, Revision { rulebook: "Draw." }))
}

test "only its designer adds a revision, and it never changes" {
  rule = "only its designer adds a revision, and it never changes"
  expect broken_by("dee", state => state.force_revision(3, "dee")) == ""
  expect broken_by("dee", state => state.force_revision(1, "dee")) == rule
  expect broken_by("dee", state => state.revisions.remove(("game", 1))) == rule
  expect broken_by("tom", state => state.force_revision(3, each("dee", "tom"))) == rule
}

fn State.edit_seat(edit self, change: fn(edit Seat)) { expect @seats.update("seat", change) }

fn State.edit_booking(edit self, change: fn(edit Booking)) {
  @edit_seat(seat => {
    edit booking = seat.booking else panic("the seat is booked")
    change(edit booking)
  })
}

fn State.force_seats(edit self, count: Int) {
  for number in 0..count { @seats.insert("{number}", sample_seat()) }
  @edit_account("dee", it => it.held += count)
}

test "nobody spends what's held or isn't theirs" {
  expect broken_by("dee", state => state.force_seats(4)) == ""
  expect broken_by("dee", state => state.force_seats(5))
    == "nobody spends what's held or isn't theirs"
  expect broken_by("tom", state => state.force_seats(1)) == "a seat keeps its session's terms"
}

test "one credit is held for each unsettled seat" {
  rule = "one credit is held for each unsettled seat"
  expect broken_by("dee", state => state.edit_account("dee", it => it.held = each(0, 2))) == rule
  expect broken_by("dee", state => state.seats.insert("free", sample_seat())) == rule
}

test "a session and its seats keep their terms" {
  rule = "only its designer offers a game, and only the host may change"
  stolen = Session { terms: Terms { ..sample_terms(), designer: "tom" }, place: "Elsewhere" }
  expect broken_by("tom", state => state.sessions.insert("monday", stolen)) == rule
  expect broken_by("dee", state => {
    expect state.sessions.update("friday", it => it.terms.revision = 2)
  }) == rule

  expect broken_by("dee", state => state.edit_seat(it => it.terms.revision = 2))
    == "a seat keeps its session's terms"
}

fn State.force_booking(edit self, tester: Str, revision: Int = 1) {
  @edit_seat(it => it.booking = Booking { tester, deadline: Moment.epoch() + 169h })
  @assignments.put((tester, "game"), Assignment { revision, seat: "seat" })
}

test "a tester is assigned their seat's revision, and never another" {
  rule = "a tester is assigned their seat's revision, and never another"
  expect broken_by("tom", state => state.force_booking("tom")) == ""
  expect broken_by("tom", state => state.force_booking("tom", revision: 2)) == rule
  expect booked().broken_by("tom", state => state.assignments.remove(("tom", "game"))) == rule
}

test "only its tester takes or leaves a seat" {
  rule = "only its tester takes or leaves a seat"
  expect broken_by("dee", state => state.force_booking("tom")) == rule
  expect booked().broken_by("dee", state => state.edit_seat(it => it.booking = none)) == rule
  expect booked().broken_by("tom", state => state.edit_seat(it => it.booking = none)) == ""
}

test "no designer or host is their own tester" {
  member = each("dee", "hal")
  expect broken_by(member, state => state.force_booking(member))
    == "no designer or host is their own tester"
}

fn State.force_rejections(edit self, rejections: List<Rejection>) {
  @edit_booking(it => it.rejections = rejections)
}

// Gives Tom's seat these marks, and moves its credit to him if `pays`. If that rejects what he
// sent, it's put down to the moderator.
fn State.force_marks(edit self, attendance: Attendance, feedback: Feedback, pays: Bool = false) {
  if feedback_of(@seat("seat")) is :submitted(_) and feedback is :rejected(_, _) {
    @force_rejections([Rejection { moderator: "mod", version: 1 }])
  }

  @edit_booking(it => it = Booking { ..it, attendance, feedback })
  if pays { @pay(@seat("seat")) }
}

fn marked(attendance: Attendance, feedback: Feedback, pays: Bool = false) -> State {
  var state = booked()
  state.force_marks(attendance, feedback, pays)
  state
}

test "a credit is earned and spent only for a confirmed seat" {
  attended = marked(:confirmed, :submitted("Fun."))
  expect attended.broken_by(
    "mod",
    state => state.force_marks(:confirmed, :confirmed("Fun."), pays: true),
  ) == ""
  expect attended.broken_by("mod", state => state.edit_account("tom", it => it.earned += 1))
    == "a tester earns one credit per confirmed seat"
  expect attended.broken_by("mod", state => state.edit_account("dee", it => it.spent += 1))
    == "a designer spends one credit per confirmed seat"
}

test "a settled seat never changes" {
  paid = marked(:confirmed, :confirmed("Fun."), pays: true)
  expect paid.broken_by("mod", state => state.force_marks(:confirmed, :confirmed("Dull.")))
    == "a settled seat never changes"
}

test "each confirmation comes from the right person" {
  expect booked().broken_by_marks("hal", :confirmed, :missing) == ""
  expect booked()
      .broken_by(each("tom", "dee", "mod"), state => state.force_marks(:confirmed, :missing))
    == "only the host or a ruling confirms attendance"
  (member, confirmed) = (each("tom", "dee", "hal"), Feedback.confirmed("Fun."))
  expect booked().broken_by_marks(member, :unreported, confirmed) == writing_rule
  expect marked(:unreported, :submitted("Fun.")).broken_by_marks(member, :unreported, confirmed)
    == "only an outside moderator reviews feedback, once it's sent"
}

fn State.force_refund(edit self, refund: Refund) {
  @edit_seat(it => it.refund = refund)
  @edit_account("dee", it => it.held -= 1)
}

test "no seat is both paid and refunded" {
  expect booked().broken_by("dee", state => state.force_refund(:canceled)) == ""
  expect marked(:confirmed, :submitted("Fun.")).broken_by("mod", state => {
    state.force_marks(:confirmed, :confirmed("Fun."), pays: true)
    state.edit_seat(it => it.refund = :canceled)
  }) == "no seat is both paid and refunded"
}

test "only an outside moderator ends a dispute" {
  var disputed = booked()
  disputed.edit_seat(it => it = it.after(Actor { id: "tom" }, :dispute("I came."), it.terms.starts))
  expect disputed.broken_by("mod", state => {
    state.force_ruling(:designer)
    state.force_refund(:ruling)
  }) == ""

  expect disputed.broken_by(each("dee", "hal", ""), state => state.force_refund(:ruling))
    == "only an outside moderator ends a dispute"
}

test "a played seat is refunded only by a missed deadline or a ruling" {
  expect marked(:absent, :missing).broken_by("", state => state.force_refund(:no_show))
    == reason_rule

  var overdue = marked(:absent, :submitted("Fun."))
  overdue.set_deadline(Moment.epoch())
  expect overdue.broken_by("", state => state.force_refund(:no_show)) == ""
  overdue.force_marks(each(:unreported, :confirmed), :submitted("Fun."))
  expect overdue.broken_by("", state => state.force_refund(:no_show)) == reason_rule
}

fn State.set_deadline(edit self, deadline: Moment) { @edit_booking(it => it.deadline = deadline) }

test "a tester has a week for each move" {
  rule = "a tester has a week for each move"
  var state = booked()
  expect state.broken_by("dee", after => after.set_deadline(Moment.epoch() + 168h)) == rule
  state.set_deadline(Moment.epoch() + 167h)
  expect state.broken_by("hal", after => after.force_marks(:absent, :missing)) == rule

  // Losing their feedback mustn't leave them with an old deadline either.
  state.force_marks(:unreported, :submitted("Fun."))
  expect state.broken_by("mod", after => after.force_marks(:unreported, :missing)) == rule
}

// The first rule that's broken if the member gives Tom's seat these marks as the session starts.
fn State.broken_by_marks(self, member: Str, attendance: Attendance, feedback: Feedback) -> Text {
  @broken_at(starts, member, state => state.force_marks(attendance, feedback))
}

fn anyone() -> Text { each("tom", "dee", "hal", "mod", "") }

test "confirmed attendance is never taken back" {
  expect marked(:confirmed, :missing)
      .broken_by_marks(anyone(), each(:absent, :unreported), :missing)
    == "a confirmation is never taken back"
}

test "confirmed feedback is never taken back, or reworded" {
  feedback: Feedback =
    each(:missing, :submitted("Fun."), :rejected("Fun.", "Say more."), :confirmed("Dull."))
  expect marked(:unreported, :confirmed("Fun.")).broken_by_marks(anyone(), :unreported, feedback)
    == "a confirmation is never taken back"
}

test "only the host reports an absence, and nobody erases it" {
  rule = "only the host reports an absence, and nobody erases it"
  expect booked().broken_by_marks("hal", :absent, :missing) == ""
  expect marked(:absent, :missing).broken_by_marks("hal", :confirmed, :missing) == ""
  expect booked().broken_by_marks(each("tom", "dee", "mod", ""), :absent, :missing) == rule
  expect marked(:absent, :missing).broken_by_marks(anyone(), :unreported, :missing) == rule
}

// The first rule that's broken if the member gives Tom's seat this version of his feedback.
fn State.broken_by_version(self, member: Str, feedback: Feedback, version: Int) -> Text {
  @broken_at(starts, member, state => {
    state.force_marks(:unreported, feedback)
    state.edit_booking(it => it.feedback_version = version)
  })
}

test "feedback's version counts its rewrites" {
  (sent, rejection) = (Feedback.submitted("Fun."), Feedback.rejected("Fun.", "Say more."))
  (member, was, now, right_version) = each(
    ("tom", Feedback.missing, sent, 1),
    ("mod", sent, rejection, 1),
    ("tom", rejection, sent, 2),
    ("tom", rejection, Feedback.submitted("Dull."), 2),
  )
  version = each(0..=3)
  expect marked(:unreported, was).broken_by_version(member, now, version)
    == if version == right_version { "" } else { "feedback's version counts its rewrites" }
}

const writing_rule: Str = "only its tester writes feedback, and only while it's owed"

test "only its tester writes feedback" {
  (feedback, version) = each((Feedback.missing, 1), (Feedback.rejected("Meh.", "Say more."), 2))
  owing = marked(:unreported, feedback)
  expect owing.broken_by_version("tom", :submitted("Fun."), version) == ""
  expect owing.broken_by_marks(each("dee", "hal", "mod", ""), :unreported, :submitted("Fun."))
    == writing_rule
}

test "feedback that's waiting for review can't be replaced or erased" {
  sent = marked(:unreported, :submitted("Fun."))
  expect sent.broken_by_marks(anyone(), :unreported, each(:missing, :submitted("Dull.")))
    == writing_rule
}

test "a verdict is on the words that the tester sent" {
  verdict: Feedback = each(:confirmed("Fun."), :rejected("Fun.", "Say more."))
  expect marked(:unreported, :submitted("Fun.")).broken_by_marks("mod", :unreported, verdict) == ""
  other = marked(:unreported, each(:missing, :submitted("Dull.")))
  expect other.broken_by_marks("mod", :unreported, verdict) == writing_rule
}

test "only an outside moderator reviews feedback, once it's sent" {
  rule = "only an outside moderator reviews feedback, once it's sent"
  rejection = Feedback.rejected("Fun.", "Say more.")
  sent = marked(:unreported, :submitted("Fun."))
  expect sent.broken_by_marks(each("tom", "dee", "hal", ""), :unreported, rejection) == rule
  expect marked(:unreported, rejection).broken_by_marks("mod", :unreported, :confirmed("Fun."))
    == rule
}

test "a moderator can't review a seat that they have a part in" {
  sent = marked(:unreported, :submitted("Fun."))
  verdict: Feedback = each(:confirmed("Fun."), :rejected("Fun.", "Say more."))
  tx = change_as_admin(each("tom", "dee", "hal"), starts)
  expect sent.broken_in(tx, state => state.force_marks(:unreported, verdict))
    == "only an outside moderator reviews feedback, once it's sent"
}

test "only its tester or a ruling for them reopens feedback" {
  rejected = marked(:unreported, :rejected("Fun.", "Say more."))
  expect rejected.broken_by_version("tom", :submitted("Fun."), 2) == ""
  expect rejected.broken_by_marks(each("dee", "hal", "mod", ""), :unreported, :submitted("Fun."))
    == "only its tester or a ruling for them reopens feedback"
}

// It leaves the tester more than a week, as the end of a dispute has to.
fn State.force_dispute(edit self, dispute: Dispute?) {
  @edit_booking(it => it.dispute = dispute)
  @set_deadline(starts + 200h)
}

fn toms_dispute(winner: Party? = none) -> Dispute {
  ruling = winner.map(party => Ruling { winner: party, reason: "I asked around." })
  Dispute { raised_by: :tester, reason: "I came.", ruling }
}

fn State.force_ruling(edit self, winner: Party) { @force_dispute(toms_dispute(winner)) }

fn in_dispute(attendance: Attendance, feedback: Feedback) -> State {
  var state = marked(attendance, feedback)
  state.force_dispute(toms_dispute())
  state
}

test "only its tester or its designer disputes a seat, in their own name" {
  (member, raised_by) = (anyone(), each(Party.all))
  dispute = Dispute { raised_by, reason: "That's wrong." }
  is_own = (member, raised_by) is ("tom", :tester) | ("dee", :designer)
  expect booked().broken_at(starts, member, state => state.force_dispute(dispute))
    == if is_own { "" } else { "only its tester or its designer disputes a seat" }
}

test "a dispute can't arrive with its ruling" {
  expect booked().broken_at(starts, "tom", state => state.force_ruling(:tester))
    == "only its tester or its designer disputes a seat"
}

test "a dispute can't be dropped or rewritten" {
  other: Dispute? = each(
    none,
    Dispute { ..toms_dispute(), reason: "I didn't come." },
    Dispute { ..toms_dispute(), raised_by: :designer },
  )
  expect in_dispute(:absent, :missing).broken_at(starts, "mod", state => state.force_dispute(other))
    == "a dispute and its ruling stay on record"
}

test "a ruling can't be reversed or reopened" {
  var decided = in_dispute(:confirmed, :missing)
  decided.force_ruling(:tester)
  other = toms_dispute(each(none, :designer))
  expect decided.broken_at(starts, "mod", state => state.force_dispute(other))
    == "a dispute and its ruling stay on record"
}

fn State.force_disputes(edit self, earlier: Dispute?, latest: Dispute) {
  @edit_booking(it => it.earlier_dispute = earlier)
  @force_dispute(latest)
}

fn dees_dispute() -> Dispute { Dispute { raised_by: :designer, reason: "He left early." } }

// Tom has disputed his seat, and won.
fn upheld() -> State {
  var state = marked(:confirmed, :missing)
  state.force_ruling(:tester)
  state
}

test "each side disputes a seat once, and one at a time" {
  rule = "each side disputes a seat once, and one at a time"
  (won, open) = (toms_dispute(:tester), toms_dispute())
  expect upheld().broken_at(starts, "dee", state => state.force_disputes(won, dees_dispute())) == ""
  expect upheld().broken_at(starts, "tom", state => state.force_disputes(won, open)) == rule
  expect in_dispute(:absent, :missing)
      .broken_at(starts, "dee", state => state.force_disputes(open, dees_dispute()))
    == rule
}

test "nobody raises a second dispute in the other side's name" {
  expect upheld().broken_at(starts, each("tom", "hal", "mod", ""), state => {
    state.force_disputes(toms_dispute(:tester), dees_dispute())
  }) == "only its tester or its designer disputes a seat"
}

test "a second dispute keeps the first on record, and there's no third" {
  rule = "a dispute and its ruling stay on record"
  other: Dispute? = each(none, toms_dispute(), toms_dispute(:designer))
  var state = upheld()
  expect state.broken_at(starts, "dee", after => after.force_disputes(other, dees_dispute()))
    == rule

  second = Dispute { ..dees_dispute(), ruling: toms_dispute(:tester).ruling }
  state.force_disputes(toms_dispute(:tester), second)
  expect state.broken_at(starts, "mod", after => after.force_disputes(other, second)) == rule
  expect state.broken_at(starts, "tom", after => after.force_disputes(second, toms_dispute()))
    == rule
}

const ruling_rule: Str = "a disputed seat waits for its ruling, and then follows it"

test "a disputed seat is refunded if, and only if, the designer wins" {
  winner: Party? = each(none, :tester, :designer)
  is_refunded = each(true, false)
  broken = in_dispute(:confirmed, :missing).broken_at(starts, "mod", state => {
    state.force_dispute(toms_dispute(winner))
    if is_refunded { state.force_refund(:ruling) }
  })

  expect broken == if is_refunded == (winner == :designer) { "" } else { ruling_rule }
}

// The first rule that's broken if a moderator rules for Tom, and leaves his seat with these marks.
fn State.broken_by_upholding(self, attendance: Attendance, feedback: Feedback) -> Text {
  @broken_at(starts, "mod", state => {
    state.force_ruling(:tester)
    state.force_marks(attendance, feedback)
  })
}

test "a ruling for the tester confirms their attendance, and reopens their feedback" {
  rejection = Feedback.rejected("Fun.", "Say more.")
  disputed = in_dispute(:absent, rejection)
  expect disputed.broken_by_upholding(:confirmed, :submitted("Fun.")) == ""
  expect disputed.broken_by_upholding(:absent, :submitted("Fun.")) == ruling_rule
  expect disputed.broken_by_upholding(:confirmed, rejection) == ruling_rule
}

test "while a seat is disputed, its tester can send feedback, but nothing is judged" {
  expect in_dispute(:absent, :missing).broken_by_marks("tom", :absent, :submitted("Fun.")) == ""
  sent = Feedback.submitted("Fun.")
  disputed = in_dispute(:unreported, sent)
  expect disputed.broken_by_marks(each("hal", "mod"), :confirmed, sent) == ruling_rule
  expect disputed.broken_by_marks("hal", :absent, sent) == ruling_rule
  verdict: Feedback = each(:confirmed("Fun."), :rejected("Fun.", "Say more."))
  expect disputed.broken_by_marks("mod", :unreported, verdict) == ruling_rule
}

test "each rejection goes on record, for good" {
  rule = "each rejection goes on record, for good"
  (moderator, version) = (each("mod", "other"), each(1, 2))
  sent = marked(:unreported, :submitted("Fun."))
  broken = sent.broken_at(starts, "mod", state => {
    state.force_marks(:unreported, :rejected("Fun.", "Say more."))
    state.force_rejections([Rejection { moderator, version }])
  })

  expect broken == if moderator == "mod" and version == 1 { "" } else { rule }
  expect sent.broken_by("mod", state => state.force_rejections([Rejection { moderator, version }]))
    == rule

  var rejected = copy sent
  rejected.force_marks(:unreported, :rejected("Fun.", "Say more."))
  expect rejected.broken_by("mod", state => state.force_rejections([])) == rule
}

test "nobody rules on their own rejection, or judges that version again" {
  rule = "nobody rules on their own rejection, or judges that version again"
  (moderator, version) = (each("mod", "other"), each(1, 2))
  judgment: Text = each("confirm", "rule")
  var state = marked(:confirmed, :submitted("Fun."))
  state.edit_booking(it => it.feedback_version = 2)
  state.force_rejections([Rejection { moderator, version }])
  if judgment == "rule" { state.force_dispute(toms_dispute()) }
  is_barred = moderator == "mod" and (judgment == "rule" or version == 2)
  expect state.broken_at(starts, "mod", after => after.force_judgment(judgment))
    == if is_barred { rule } else { "" }
}

test "a seat is taken or left only before its session starts" {
  rule = "a seat is taken or left only before its session starts"
  (now, expected) = each((starts - 1ms, ""), (starts, rule))
  expect sample().broken_at(now, "tom", state => state.force_booking("tom")) == expected
  expect booked().broken_at(now, "tom", state => state.edit_seat(it => it.booking = none))
    == expected
}

test "nothing is recorded before a session starts" {
  rule = "nothing is recorded before a session starts"
  now = starts - 1ms
  expect booked()
      .broken_at(now, "hal", state => { state.force_marks(each(:confirmed, :absent), :missing) })
    == rule

  expect booked().broken_at(now, "tom", state => state.force_marks(:unreported, :submitted("Fun.")))
    == rule
  expect booked().broken_at(now, "tom", state => state.force_dispute(toms_dispute())) == rule
}

const reason_rule: Str = "the reason for a refund is true"

fn State.broken_by_refund(self, now: Moment, member: Str, refund: Refund) -> Text {
  @broken_at(now, member, state => state.force_refund(refund))
}

test "only a designer or a host cancels a seat, before it starts" {
  expect booked().broken_by_refund(starts - 1ms, each("dee", "hal"), :canceled) == ""
  expect booked().broken_by_refund(starts - 1ms, each("tom", "mod", ""), :canceled) == reason_rule
  expect sample().broken_by_refund(starts, "dee", :canceled) == reason_rule
}

test "the admin can't cancel a seat unless its designer or host is disabled" {
  tx = change_as_admin("admin", Moment.epoch())
  expect booked().broken_in(tx, state => state.force_refund(:canceled)) == reason_rule
}

fn State.mark_canceled(edit self, is_canceled: Bool) {
  expect @sessions.update("friday", it => it.is_canceled = is_canceled)
}

test "a session is canceled with all its seats, and for good" {
  rule = "a session is canceled with all its seats, and for good"
  var state = booked()
  expect state.broken_by("dee", after => after.mark_canceled(true)) == rule
  expect state.broken_by("dee", after => after.cancel_session(change_by("dee"), "friday")) == ""

  state.cancel_session(change_by("dee"), "friday")
  expect state.broken_by("dee", after => after.mark_canceled(false)) == rule
}

test "an empty seat is refunded as unfilled once its session starts" {
  expect sample().broken_by_refund(starts - 1ms, "", :unfilled) == reason_rule
  refund = each(Refund.all)
  expect sample().broken_by_refund(starts, "", refund)
    == if refund == :unfilled { "" } else { reason_rule }
}

test "an overdue seat's refund names what its tester missed" {
  (overdue, missed) = each(
    (marked(:absent, :submitted("Fun.")), Refund.no_show),
    (marked(:confirmed, :missing), Refund.no_feedback),
    (marked(:unreported, :rejected("Fun.", "Say more.")), Refund.no_feedback),
  )
  refund = each(Refund.all)
  expect overdue.broken_by_refund(starts + 168h, "dee", refund)
    == if refund == missed { "" } else { reason_rule }
}

test "a tester gets another seat for a game only if they left the last, or it was canceled" {
  last: Text = each("kept", "left", "canceled", "no show")
  var state = booked()
  state.offer_seat("second", sample_seat())
  match last {
    "left" => state.edit_seat(it => it.booking = none)
    "canceled" => state.force_refund(:canceled)
    "no show" => state.force_refund(:no_show)
    else => {}
  }

  broken = state.broken_by("tom", after => {
    booking = Booking { tester: "tom", deadline: starts + 168h }
    after.seats.put("second", Seat { ..sample_seat(), booking })
    after.assignments.put(("tom", "game"), Assignment { revision: 1, seat: "second" })
  })

  expect broken == if last is "left" | "canceled" { "" } else { "a tester has one seat for a game" }
}

test "nobody judges a game while they owe their first feedback on it" {
  own: Text = each("owed", "sent", "refunded", "another game")
  judgment: Text = each("confirm", "reject", "rule")
  var state = marked(:confirmed, :submitted("Fun."))
  if judgment == "rule" { state.force_dispute(toms_dispute()) }
  feedback: Feedback = if own == "sent" { :submitted("Long.") } else { :missing }
  var own_seat = Seat {
    ..sample_seat(),
    booking: Booking { tester: "mod", deadline: starts, feedback },
  }

  if own == "refunded" { own_seat.refund = :no_feedback }
  if own == "another game" { own_seat.terms.prototype = "other" }
  state.seats.insert("own", own_seat)

  rule = "nobody judges a game while they owe their first feedback on it"
  expect state.broken_at(starts, "mod", after => after.force_judgment(judgment))
    == if own == "owed" { rule } else { "" }
}

fn State.force_judgment(edit self, judgment: Str) {
  match judgment {
    "confirm" => @force_marks(:confirmed, :confirmed("Fun."), pays: true)
    "reject" => @force_marks(:confirmed, :rejected("Fun.", "Say more."))
    else => @force_ruling(:tester)
  }
}

test "a game's judges are on record, for good, and nobody else is" {
  rule = "only a game's judges are on record, and for good"
  judgment: Text = each("confirm", "reject", "rule")
  var state = marked(:confirmed, :submitted("Fun."))
  if judgment == "rule" { state.force_dispute(toms_dispute()) }
  expect state.broken_by("mod", after => after.judgments.remove(("mod", "game"))) == rule

  state.judgments.remove(("mod", "game"))
  expect state.broken_by("mod", after => after.record_judge("mod")) == rule
  expect state.broken_at(starts, "mod", after => after.force_judgment(judgment))
    == "whoever judges a game goes on record"

  (member, prototype) = (each("mod", "hal"), each("game", "other"))
  broken = state.broken_at(starts, "mod", after => {
    after.force_judgment(judgment)
    after.record_judge("mod")
    after.record_judge(member, prototype)
  })

  expect broken == if member == "mod" and prototype == "game" { "" } else { rule }
}

test "no earlier host or judge of a game takes a seat" {
  rule = "no earlier host or judge of a game takes a seat"
  var judged = sample()
  judged.record_judge("tom")
  expect judged.broken_by("tom", after => after.force_booking("tom")) == rule

  (hosts_at, is_canceled) = (each(starts - 1ms, starts, starts + 1ms), each(true, false))
  terms = Terms { ..sample_terms(), host: "tom", revision: 2, starts: hosts_at }
  var hosted = sample()
  hosted.sessions.insert("other", Session { terms, place: "The cafe", is_canceled })
  expect hosted.broken_by("tom", after => after.force_booking("tom"))
    == if is_canceled or hosts_at > starts { "" } else { rule }
}

test "only a welcomed member takes a seat or stores a rulebook" {
  rule = "only a welcomed member takes a seat or stores a rulebook"
  var state = sample()
  expect state.broken_by("sam", after => after.force_booking("sam")) == rule
  expect state.prototypes.update("game", it => it.designer = "sam")
  expect state.broken_by("sam", after => after.force_revision(3, "sam")) == rule
}

// An earlier version let Sam take the seat without a welcome.
test "a tester who was never welcomed can finish the seat that they have, and be paid" {
  var state = sample()
  state.force_booking("sam")
  steps = [
    ("sam", Action.submit_feedback("Fun.")),
    ("hal", Action.confirm_attendance),
    ("mod", Action.confirm_feedback(1)),
  ]
  for (member, action) in steps {
    tx = change_by(member, starts)
    expect state.broken_at(starts, member, after => after.act_on_seat(tx, "seat", action)) == ""
    state.act_on_seat(tx, "seat", action)
  }

  expect state.account("sam") == Account { name: "sam", earned: 1 }
  expect state.assignments.get(("sam", "game"))?.revision == 1
}

test "a tester or a designer who was never welcomed sees the place of only their own session" {
  var state = sample()
  (sam, terms) = (Actor { id: "sam" }, sample_terms())
  expect not access.may_see_place(state, sam, "friday", terms)
  expect access.may_see_place(state, sam, "monday", Terms { ..terms, designer: "sam" })
  state.force_booking("sam")
  expect access.may_see_place(state, sam, "friday", terms)
  expect not access.may_see_place(state, sam, "monday", terms)
}

test "a designer who was never welcomed can't revise the game that they have" {
  var state = sample()
  expect state.prototypes.update("game", it => it.designer = "sam")
  expect state.add_revision(change_by("sam"), "game", "Draw.") fails error.Error { status: 403, .. }
}

// ## Lines

fn State.force_spot(edit self, number: Int, member: Str) {
  @spots.put(("friday", number), Spot { member, terms: sample_terms() })
}

// Tom has the seat. Sam, who can't take it, is first in line, and then come Cat and Dan.
fn lined_up() -> State {
  var state = booked()
  for name in ["cat", "dan", "eve"] {
    state.open_account(name, name)
    state.welcome(change_by("mod"), name)
  }

  for ahead, name in ["sam", "cat", "dan"] { state.force_spot(ahead + 1, name) }
  state
}

test "a member joins a line themselves, once, and at the back" {
  rule = "a member joins a line themselves, once, and at the back"
  expect lined_up().broken_by("eve", state => state.force_spot(4, "eve")) == ""
  expect lined_up().broken_by("dee", state => state.force_spot(4, "eve")) == rule
  expect lined_up().broken_by("cat", state => state.force_spot(4, "cat")) == rule
  expect lined_up().broken_by("eve", state => state.force_spot(each(0, 3), "eve")) == rule
}

test "a seat goes to the first in line who could take it" {
  rule = "a seat goes to the first in line who could take it"
  var state = lined_up()
  expect state.broken_by("tom", after => after.force_booking("cat")) == ""
  expect state.broken_by("tom", after => after.force_booking("dan")) == rule
  expect state.broken_by("tom", after => after.edit_seat(it => it.booking = none)) == rule

  state.edit_seat(it => it.booking = none)
  expect state.broken_by("eve", after => after.force_booking("eve")) == rule
}

test "a seat changes hands only if its tester leaves it to someone in its line" {
  (member, next) = each(("tom", "eve"), ("cat", "cat"), ("dee", "cat"))
  expect lined_up().broken_by(member, state => state.force_booking(next))
    == "only its tester takes or leaves a seat"
}

test "nobody loses their spot without a reason" {
  rule = "nobody loses their spot without a reason"
  (member, number) = each(("sam", 1), ("cat", 2), ("dan", 3))
  key: SpotKey = ("friday", number)
  var state = lined_up()
  expect state.broken_by(member, after => after.spots.remove(key)) == ""
  expect state.broken_at(starts, "", after => after.spots.remove(key)) == ""
  expect state.broken_at(starts - 1ms, "", after => after.spots.remove(key)) == rule

  // Dan couldn't take the seat either, but the line doesn't get as far as him.
  state.record_judge("dan")
  broken = state.broken_by("tom", after => {
    after.force_booking("cat")
    after.spots.remove(key)
  })

  expect broken == if member == "dan" { rule } else { "" }
}

// ## The least number of testers

const decide_at: Moment = starts - 30m

// Tom is the session's only tester.
fn needing(testers: SeatCount) -> State {
  var state = booked()
  state.force_minimum(Minimum { testers, decide_at })
  state
}

fn State.force_minimum(edit self, minimum: Minimum?) {
  expect @sessions.update("friday", it => it.minimum = minimum)
}

test "a session is on only by meeting its minimum, and for good" {
  rule = "a session is on only by meeting its minimum, and for good"
  expect needing(1).broken_at(decide_at, "", state => state.go_ahead("friday")) == ""
  expect needing(1).broken_at(decide_at - 1ms, "", state => state.go_ahead("friday")) == rule
  expect needing(2).broken_at(decide_at, "", state => state.go_ahead("friday")) == rule

  var decided = needing(1)
  decided.go_ahead("friday")
  other: Minimum? = each(none, Minimum { testers: 1, decide_at })
  expect decided.broken_at(decide_at, "dee", state => state.force_minimum(other)) == rule
}

test "a seat is refunded as too_few only if its session is short at its decision" {
  expect needing(2).broken_at(each(decide_at, starts + 200h), "", state => {
    state.force_refund(:too_few)
    state.mark_canceled(true)
  }) == ""

  expect needing(2).broken_by_refund(decide_at - 1ms, "", :too_few) == reason_rule
  expect each(needing(1), booked()).broken_by_refund(decide_at, "", :too_few) == reason_rule
}

test "a seat that has been played isn't refunded as too_few, even if its session is short" {
  var state = needing(2)
  state.force_marks(each(:confirmed, :absent), each(:missing, :submitted("Fun.")))
  expect state.broken_at(each(starts, starts + 200h), "", after => {
    after.force_refund(:too_few)
    after.mark_canceled(true)
  }) == reason_rule
}

test "once a decision is due, no seat changes without it" {
  rule = "once a decision is due, no seat changes without it"
  state = needing(each(1, 2))
  (now, expected) = each((decide_at - 1ms, ""), (decide_at, rule))
  expect state.broken_at(now, "tom", after => after.edit_seat(it => it.booking = none)) == expected
  expect state.broken_by_marks("hal", :confirmed, :missing) == rule
  expect state.broken_by_refund(starts + 168h, "", :no_feedback) == rule
}

// A running server can't be made to keep its job waiting, so these call the State.
test "a short session refuses everything, even before the job has called it off" {
  var state = needing(2)
  expect state.cancel_session(change_by("dee", decide_at), "friday") fails error.Error {
    status: 409,
    ..,
  }

  (member, now, action) = each(
    ("tom", decide_at, Action.leave),
    ("tom", starts, Action.submit_feedback("Fun.")),
    ("tom", starts, Action.dispute("I came.")),
    ("hal", starts, Action.confirm_attendance),
  )
  expect state.act_on_seat(change_by(member, now), "seat", action) fails error.Error {
    status: 409,
    ..,
  }
}

test "a change of host at the very time of the decision goes by that decision" {
  tx = change_by("dee", decide_at)
  var short = needing(2), full = needing(1)
  expect short.change_host(tx, "friday", "sam") fails error.Error { status: 409, .. }
  expect full.broken_at(decide_at, "dee", after => after.change_host(tx, "friday", "sam")) == ""
  full.change_host(tx, "friday", "sam")
  expect full.session("friday").decision() == :on
}

test "a short session's seat that expires first is still refunded as too_few, and once" {
  var state = needing(2)
  tx = change_by("", starts + 168h)
  state.expire_seat(tx, "seat")
  state.decide_if_due(tx, "friday")
  expect state.seat("seat").refund == :too_few and state.account("dee").available() == 5
}

test "a tester who leaves at the very time of the decision still counts" {
  (now, decided) = each((decide_at - 1ms, Decision.off), (decide_at, Decision.on))
  var state = needing(1)
  state.leave_seat(change_by("tom", now), "seat")
  state.decide_if_due(change_by("", decide_at), "friday")
  expect state.session("friday").decision() == decided
}

// ## Hosts

fn State.force_session_host(edit self, host: Str) {
  expect @sessions.update("friday", it => it.terms.host = host)
}

fn State.force_host(edit self, host: Str) {
  @force_session_host(host)
  @edit_seat(it => it.terms.host = host)
}

const naming_rule: Str = "only its designer changes a session's host, and only before it starts"

test "only its designer changes a session's host" {
  member = each("dee", "hal", "sam", "tom", "mod", "")
  expect booked().broken_by(member, state => state.force_host("sam"))
    == if member == "dee" { "" } else { naming_rule }
}

test "a host is changed only while the session is still to come" {
  var canceled = booked()
  canceled.cancel_session(change_by("dee"), "friday")
  (state, now, expected) = each(
    (booked(), starts - 1ms, ""),
    (booked(), starts, naming_rule),
    (marked(:absent, :missing), starts - 1ms, naming_rule),
    (canceled, starts - 1ms, naming_rule),
    (needing(2), decide_at - 1ms, ""),
    (needing(2), decide_at, naming_rule),
  )
  expect state.broken_at(now, "dee", after => after.force_host("sam")) == expected
}

test "a session and its seats change hosts together" {
  expect booked().broken_by("dee", state => state.force_session_host("sam"))
    == "a replaced host keeps none of its seats"
  expect booked().broken_by("dee", state => state.edit_seat(it => it.terms.host = "sam"))
    == "a seat keeps its session's terms"
}

test "a session's tester can't be made its host" {
  expect booked().broken_by("dee", state => state.force_host("tom"))
    == "no designer or host is their own tester"
}

test "no tester is named to host their game before they've tested it" {
  rule = "no tester is named to host their game before they've tested it"
  (hosts_at, is_offer) = (each(starts - 1ms, starts, starts + 1ms), each(true, false))
  seat: Text = each("kept", "left", "canceled", "called off", "another game")
  var state = booked()
  match seat {
    "left" => state.edit_seat(it => it.booking = none)
    "canceled" => state.force_refund(:canceled)
    "called off" => state.force_refund(:too_few)
    "another game" => state.edit_seat(it => it.terms.prototype = "other")
    else => {}
  }

  terms = Terms { ..sample_terms(), revision: 2, starts: hosts_at }
  if not is_offer {
    state.sessions.insert("other", Session { terms, place: "The cafe" })
  }

  hosted = Session { terms: Terms { ..terms, host: "tom" }, place: "The cafe" }
  expect state.broken_by("dee", after => after.sessions.put("other", hosted))
    == if seat == "kept" and hosts_at <= starts { rule } else { "" }
}

// An earlier version let Tom be named.
test "a host who already has a later seat stays, and can be named again" {
  var state = booked()
  terms = Terms { ..sample_terms(), host: "tom", starts: starts - 10m }
  state.sessions.insert("other", Session {
    terms,
    place: "The cafe",
    minimum: Minimum { testers: 1, decide_at },
  })

  state.offer_seat("second", Seat {
    session: "other",
    terms,
    booking: Booking { tester: "hal", deadline: starts + 168h },
  })

  expect state.broken_by("dee", after => after.change_host(change_by("dee"), "other", "tom")) == ""
  expect state.broken_at(decide_at, "", after => after.go_ahead("other")) == ""
}

test "a spot in line gets its session's new host, and nothing else about it changes" {
  (spot, expected) = each(
    (Spot { member: "cat", terms: Terms { ..sample_terms(), host: "eve" } }, true),
    (Spot { member: "cat", terms: Terms { ..sample_terms(), host: "dan" } }, false),
    (Spot { member: "cat", terms: Terms { ..sample_terms(), host: "eve", revision: 2 } }, false),
    (Spot { member: "dee", terms: Terms { ..sample_terms(), host: "eve" } }, false),
  )
  broken = lined_up().broken_by("dee", state => {
    state.force_host("eve")
    state.spots.put(("friday", 2), spot)
  })

  expect broken
    == if expected { "" } else { "a member joins a line themselves, once, and at the back" }
}

test "a line's copies of the terms still match the session's after a change of host" {
  var state = lined_up()
  state.change_host(change_by("dee"), "friday", "eve")
  terms = Terms { ..sample_terms(), host: "eve" }
  expect state.line("friday").count(((_, spot)) => spot.terms == terms) == 3
}

// ## Limits that are too large for a scene

test "a designer can offer up to 2,000 sessions as they spend, counting those that were canceled" {
  (spent, quota) = each((0, 100), (189, 1_990), (191, 2_000))
  var state = sample(), tx = change_by("dee")
  state.edit_account("dee", it => it = Account { ..it, earned: 200, spent })
  session = Session { terms: sample_terms(), place: "The cafe" }
  for _ in 1..quota {
    id = state.offer_session(edit tx, session, 1)
    state.cancel_session(tx, id)
  }

  expect state.offer_session(edit tx, session, 1) fails error.Error { status: 409, .. }
  expect state.broken_by("dee", after => after.sessions.insert("one more", session))
    == "nobody offers more sessions than their spending allows"
}

test "a designer can store 500 revisions, across all of their games" {
  var state = sample(), tx = change_by("dee")
  other = state.add_prototype(edit tx, "Other", none, "Draw.")
  for _ in 3..500 { state.add_revision(tx, other, "Again.") }
  expect state.add_revision(tx, "game", "Again.") fails error.Error { status: 409, .. }
  expect state.add_prototype(edit tx, "Third", none, "Bid.") fails error.Error { status: 409, .. }
}
