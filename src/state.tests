// Helpers for the tests that work on a State, with no server. Those in rules/ break each rule on
// purpose. The routes never do, so nothing else would notice if a rule were weakened. Those in
// state/ cover what a scene can't reach: old data, late jobs and the largest quotas.

// ## Sample states

const starts: Moment = Moment.epoch() + 1h
const decide_at: Moment = starts - 30m

pub fn sample_terms() -> Terms {
  Terms { designer: "dee", host: "hal", prototype: "game", revision: 1, starts }
}

fn sample_seat() -> Seat { Seat { session: "friday", terms: sample_terms() } }

// Everyone but Sam has been welcomed. Dee's game has two revisions, and Hal hosts a session
// for the first, which has one seat. The moderator is on record as having judged the game.
pub fn sample() -> State {
  var state = State {}
  for name in ["dee", "hal", "tom", "sam"] { state.open_account(name, name) }
  for name in ["dee", "hal", "tom"] { state.welcome(change_by("mod"), name) }
  state.prototypes.insert("game", Prototype {
    designer: "dee",
    title: "Game",
    summary: none,
    latest_revision: 0,
  })

  for _ in 0..2 { state.add_revision(change_by("dee"), "game", "Roll.") }
  state.sessions.insert("friday", Session { terms: sample_terms(), place: "The cafe" })
  state.offer_seat("seat", sample_seat())
  state.record_judge("mod")
  state
}

// The same, after Tom has taken the seat.
fn booked() -> State {
  var state = sample()
  state.act_on_seat(change_by("tom"), "seat", :book)
  state
}

// An older build let Sam take the seat without a welcome.
pub fn booked_unwelcomed() -> State {
  var state = sample()
  state.force_booking("sam")
  state
}

// Tom's seat has this attendance and feedback.
fn marked(attendance: Attendance, feedback: Feedback, pays: Bool = false) -> State {
  var state = booked()
  state.force_marks(attendance, feedback, pays)
  state
}

fn toms_dispute(winner: Party? = none) -> Dispute {
  ruling = winner.map(party => Ruling { winner: party, reason: "I asked around." })
  Dispute { raised_by: :tester, reason: "I came.", ruling }
}

// Tom has the seat. Sam, who can't take it, is first in line, and then come Cat and Dan.
fn lined_up() -> State {
  var state = booked()
  for name in ["cat", "dan", "eve"] {
    state.open_account(name, name)
    state.welcome(change_by("mod"), name)
  }

  for ahead, name in ["sam", "cat", "dan"] { state.force_spot(ahead + 1, name) }
  state
}

// Tom is the session's only tester.
fn needing(testers: SeatCount) -> State {
  var state = booked()
  state.force_minimum(Minimum { testers, decide_at })
  state
}

// ## Asking the rules

// Only "mod" is a moderator.
fn change_by(member: Str, now: Moment = Moment.epoch()) -> Tx {
  role = if member == "mod" { access.moderator_role } else { 0 }
  saved_state.fake_tx(member, now, role)
}

fn change_as_admin(member: Str, now: Moment) -> Tx {
  saved_state.fake_tx(member, now, access.admin_role)
}

fn anyone() -> Text { each("tom", "dee", "hal", "mod", "") }

// Returns the name of the first rule that this edit breaks, or "".
fn broken_by(member: Str, make_edit: fn(edit State)) -> Text {
  sample().broken_by(member, make_edit)
}

// The edit is made an hour before the session starts.
fn State.broken_by(self, member: Str, make_edit: fn(edit State)) -> Text {
  @broken_at(Moment.epoch(), member, make_edit)
}

fn State.broken_at(self, now: Moment, member: Str, make_edit: fn(edit State)) -> Text {
  @broken_in(change_by(member, now), make_edit)
}

fn State.broken_in(self, take change: Tx, make_edit: fn(edit State)) -> Text {
  var after = copy self, tx = change
  make_edit(edit after)
  saved_state.run_rules(self, after, edit tx)
  if tx.broken_rule is some(rule) { "{rule.text()}" } else { "" }
}

// The first rule that's broken if the member gives Tom's seat these marks as the session starts.
fn State.broken_by_marks(self, member: Str, attendance: Attendance, feedback: Feedback) -> Text {
  @broken_at(starts, member, state => state.force_marks(attendance, feedback))
}

fn State.broken_by_refund(self, now: Moment, member: Str, refund: Refund) -> Text {
  @broken_at(now, member, state => state.force_refund(refund))
}

// ## Edits that skip the code's checks

fn State.record_judge(edit self, member: Str, prototype: Str = "game") {
  @judgments.put((member, prototype), Judgment { seat: "seat" })
}

fn State.force_revision(edit self, number: Int, owner: Str) {
  @revisions.put(("game", number), Private(owner, Revision { rulebook: "Draw." }))
}

fn State.edit_seat(edit self, change: fn(edit Seat)) { expect @seats.update("seat", change) }

fn State.edit_booking(edit self, change: fn(edit Booking)) {
  @edit_seat(seat => {
    edit booking = seat.booking else panic("the seat is booked")
    change(edit booking)
  })
}

fn State.force_booking(edit self, tester: Str, revision: Int = 1) {
  @edit_seat(it => it.booking = Booking { tester, deadline: Moment.epoch() + 169h })
  @assignments.put((tester, "game"), Assignment { revision, seat: "seat" })
}

fn State.force_rejections(edit self, rejections: List<Rejection>) {
  @edit_booking(it => it.rejections = rejections)
}

// Gives Tom's seat these marks, and moves its credit to him if `pays`. If that rejects what he
// sent, it's put down to the moderator.
fn State.force_marks(edit self, attendance: Attendance, feedback: Feedback, pays: Bool = false) {
  if feedback_of(@seat("seat")) is :submitted(_) and feedback is :rejected(_, _) {
    @force_rejections([Rejection { moderator: "mod", version: 1 }])
  }

  @edit_booking(it => it = Booking { ..it, attendance, feedback })
  if pays { @pay(@seat("seat")) }
}

fn State.force_refund(edit self, refund: Refund) {
  @edit_seat(it => it.refund = refund)
  @edit_account("dee", it => it.held -= 1)
}

fn State.set_deadline(edit self, deadline: Moment) { @edit_booking(it => it.deadline = deadline) }

// It leaves the tester more than a week, as the end of a dispute has to.
fn State.force_dispute(edit self, dispute: Dispute?) {
  @edit_booking(it => it.dispute = dispute)
  @set_deadline(starts + 200h)
}

fn State.force_ruling(edit self, winner: Party) { @force_dispute(toms_dispute(winner)) }

fn State.mark_canceled(edit self, is_canceled: Bool) {
  expect @sessions.update("friday", it => it.is_canceled = is_canceled)
}

fn State.force_spot(edit self, number: Int, member: Str) {
  @spots.put(("friday", number), Spot { member, terms: sample_terms() })
}

fn State.force_minimum(edit self, minimum: Minimum?) {
  expect @sessions.update("friday", it => it.minimum = minimum)
}

fn State.force_session_host(edit self, host: Str) {
  expect @sessions.update("friday", it => it.terms.host = host)
}

fn State.force_host(edit self, host: Str) {
  @force_session_host(host)
  @edit_seat(it => it.terms.host = host)
}
