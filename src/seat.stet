// The life of one seat: who may do what to it, and when. Nothing here reads the store or the clock.
import ./texts { Note, Report }

// How long a tester has for each move that's theirs.
pub const grace = 168h

// What a session is offered on. Only the host can change, and each of its seats has a copy.
pub data Terms { designer: Text, host: Text, prototype: Text, revision: Int, starts: Moment }

pub fn Terms.is_organizer(self, member: Str) -> Bool { member == @designer or member == @host }

pub type Attendance = unreported | confirmed | absent

pub type Feedback =
  | missing
  | submitted(Report)
  | confirmed(Report)
  | rejected(report: Report, reason: Note)

// Who rejected which version of the feedback.
pub data Rejection { moderator: Text, version: Int }

pub type Party = tester | designer
pub data Ruling { winner: Party, reason: Note }
pub data Dispute { raised_by: Party, reason: Note, ruling: Ruling? = none }

// The deadline only counts while the next move is the tester's. See `Seat.expiry`.
pub data Booking {
  tester: Text,
  deadline: Moment,
  attendance: Attendance = :unreported,
  feedback: Feedback = :missing,
  feedback_version: Int = 1,  // one more for each rewrite
  rejections: List<Rejection> = [],
  dispute: Dispute? = none,  // the latest
  earlier_dispute: Dispute? = none,
}

// The number of its latest dispute.
pub fn Booking.dispute_number(self) -> Int {
  if @earlier_dispute is none { 1 } else { 2 }
}

// Why a seat's credit went back to the designer.
pub type Refund = canceled | unfilled | no_show | no_feedback | ruling | too_few

// A seat is worth one credit, which is held from when it's offered until the seat is settled.
pub data Seat { session: Text, terms: Terms, booking: Booking? = none, refund: Refund? = none }

pub table Status | is_settled: Bool {
  open           | false
  taken          | false
  disputed       | false
  refunded       | true
  paid           | true
}

// The status isn't stored. A seat is paid by having both confirmations, so their order can't
// matter.
pub fn Seat.status(self) -> Status {
  if @refund is not none { return :refunded }
  booking = @booking else return :open
  if booking.attendance == :confirmed and booking.feedback is :confirmed(_) { return :paid }
  if booking.dispute is some(dispute) and dispute.ruling is none { :disputed } else { :taken }
}

pub data Expiry { at: Moment, refund: Refund }

// When the credit goes back to the designer if nothing more happens. A seat that's waiting only for
// its host or a moderator never expires.
pub fn Seat.expiry(self) -> Expiry? {
  if @status() is :paid | :refunded | :disputed { return none }
  booking = @booking else return Expiry { at: @terms.starts, refund: :unfilled }
  if booking.attendance == :absent { return Expiry { at: booking.deadline, refund: :no_show } }
  match booking.feedback {
    :missing | :rejected(_, _) => Expiry { at: booking.deadline, refund: :no_feedback }
    :submitted(_) | :confirmed(_) => none
  }
}

fn Seat.has_expired(self, now: Moment) -> Bool { @expiry() is some(expiry) and now >= expiry.at }

pub fn Seat.is_tester(self, member: Str) -> Bool { @booking?.tester == member }

// Whether they're its designer, its host or its tester.
pub fn Seat.involves(self, member: Str) -> Bool {
  @terms.is_organizer(member) or @is_tester(member)
}

// A session that's called off counts as canceled.
pub fn Seat.is_canceled(self) -> Bool { @refund == :canceled or @refund == :too_few }

pub data Actor { id: Text, is_moderator: Bool = false }

// What a moderator decides.
pub type Matter = feedback(version: Int) | dispute

// The matter that the seat is waiting on. A dispute comes before its feedback.
pub fn Seat.open_matter(self) -> Matter? {
  booking = try @booking
  match @status() {
    :disputed => :dispute
    :taken if booking.feedback is :submitted(_) => :feedback(booking.feedback_version)
    else => none
  }
}

// It takes a moderator with no part in the seat. One who has rejected its feedback can't judge that
// version again, or rule on any dispute. state/judging.stet adds the bar that depends on other
// seats.
pub fn Seat.may_be_judged_by(self, actor: Actor, matter: Matter) -> Bool {
  if not actor.is_moderator or @involves(actor.id) { return false }
  booking = @booking else return true
  match matter {
    :feedback(version) => not booking.rejections.has(Rejection { moderator: actor.id, version })
    :dispute => not booking.rejections.any(it => it.moderator == actor.id)
  }
}

// What can be done to a single seat. Canceling is done to a whole session (state/canceling.stet).
pub type Action =
  | book
  | leave
  | confirm_attendance
  | report_absence
  | submit_feedback(Report)
  | confirm_feedback(version: Int)
  | reject_feedback(version: Int, reason: Note)
  | dispute(Note)
  | decide(number: Int, ruling: Ruling)
  | expire

// Whether it takes a moderator.
pub fn Action.is_judgment(self) -> Bool {
  self is :confirm_feedback(_) | :reject_feedback(_, _) | :decide(_, _)
}

pub table Refusal   | status: u16 | message: Literal {
  own_session       | 403         | "You can't test your own game, or at a session that you host."
  not_tester        | 403         | "Only the seat's tester can do that."
  not_host          | 403         | "Only the session's host can do that."
  not_organizer     | 403         | "Only the session's designer or host can do that."
  not_party         | 403         | "Only the seat's tester or designer can dispute it."
  not_impartial     | 403         | "That takes a moderator with no part in the seat or its rejection."
  settled           | 409         | "The seat has been settled."
  started           | 409         | "The session has started."
  not_started       | 409         | "The session hasn't started."
  too_late          | 409         | "The seat's deadline has passed."
  not_due           | 409         | "The seat hasn't expired."
  not_open          | 409         | "That seat is taken."
  not_taken         | 409         | "Nobody has taken that seat."
  already_reported  | 409         | "The tester's attendance has been reported."
  already_submitted | 409         | "The feedback has been submitted."
  nothing_to_review | 409         | "No feedback is waiting for review."
  stale_feedback    | 409         | "Another version of the feedback is waiting for review."
  in_dispute        | 409         | "The seat is waiting for a moderator's ruling."
  already_disputed  | 409         | "Each side can dispute a seat once, and one at a time."
  not_disputed      | 409         | "The seat has no open dispute."
  stale_dispute     | 409         | "The seat's open dispute has another number."
}

spec fn Seat.is_under_way(self, now: Moment) -> Bool {
  @status() == :taken
    and now >= @terms.starts
    and (now < (@booking?.deadline else now) or @expiry() is none)
}

// Returns the seat as it is after the action, or fails with a Refusal.
pub fn Seat.after(self, actor: Actor, action: Action, now: Moment) -> Seat {
  // The rules in rules.stet would all hold if everything were refused. So this says that each step
  // toward a tester's pay is accepted, and so is their dispute if they haven't raised one.
  claim if @booking is some(booking) and @is_under_way(now) {
    match action {
      :confirm_attendance => if actor.id == @terms.host and booking.attendance != :confirmed {
        succeeds and result.booking == Booking { ..booking, attendance: :confirmed }
      }
      :submit_feedback(report) => if actor.id == booking.tester
          and booking.feedback is :missing | :rejected(_, _) {
        succeeds
          and result.booking?.feedback_version is some(feedback_version)
          and feedback_version
            == booking.feedback_version + (if booking.feedback is :missing { 0 } else { 1 })
          and result.booking
            == Booking { ..booking, feedback: :submitted(report), feedback_version }
      }
      :confirm_feedback(version) => if actor.is_moderator
          and actor.id != @terms.designer
          and actor.id != @terms.host
          and actor.id != booking.tester
          and version == booking.feedback_version
          and not booking.rejections.has(Rejection { moderator: actor.id, version })
          and booking.feedback is :submitted(report) {
        succeeds and result.booking == Booking { ..booking, feedback: :confirmed(report) }
      }
      :dispute(_) => if actor.id == booking.tester
          and booking.dispute?.raised_by != :tester
          and booking.earlier_dispute is none {
        succeeds and result.status() == :disputed and result.expiry() is none
      }
      else => true
    }
  }

  if @wrong_person(actor, action) is some(refusal) { fail refusal }
  if @wrong_time(action, now) is some(refusal) { fail refusal }
  var next = self
  match action {
    :book => {
      if @booking is not none { fail Refusal.not_open }
      next.booking = Booking { tester: actor.id, deadline: @terms.starts + grace }
    }
    :leave => next.booking = none
    :confirm_attendance => next.booked().report(:confirmed)
    :report_absence => {
      next.booked().report(:absent)
      next.booked().allow_time(now)
    }
    :submit_feedback(report) => next.booked().submit(report)
    :confirm_feedback(version) => next.booked().review(version, none)
    :reject_feedback(version, reason) => {
      next.booked().review(version, reason)
      next.booked().rejections.push(Rejection { moderator: actor.id, version })
      next.booked().allow_time(now)
    }
    :dispute(reason) => {
      raised_by: Party = if @is_tester(actor.id) { :tester } else { :designer }
      next.booked().open_dispute(Dispute { raised_by, reason })
    }
    :decide(number, ruling) => {
      next.booked().close_dispute(number, ruling)
      match ruling.winner {
        :tester => next.booked().uphold(now)
        :designer => next.refund = :ruling
      }
    }
    :expire => next.refund = @expiry()?.refund
  }

  next
}

fn Seat.wrong_person(self, actor: Actor, action: Action) -> Refusal? {
  (is_allowed, refusal) = match action {
    :book => (not @terms.is_organizer(actor.id), Refusal.own_session)
    :leave | :submit_feedback(_) => (@is_tester(actor.id), Refusal.not_tester)
    :confirm_attendance | :report_absence => (actor.id == @terms.host, Refusal.not_host)
    :dispute(_) => (@is_tester(actor.id) or actor.id == @terms.designer, Refusal.not_party)
    :confirm_feedback(version) | :reject_feedback(version, _) =>
      (@may_be_judged_by(actor, :feedback(version)), Refusal.not_impartial)
    :decide(_, _) => (@may_be_judged_by(actor, :dispute), Refusal.not_impartial)
    :expire => return none
  }

  if is_allowed { none } else { refusal }
}

fn Seat.wrong_time(self, action: Action, now: Moment) -> Refusal? {
  if @status().is_settled { return :settled }
  match action {
    :book | :leave => if @has_started(now) { :started } else { none }
    :submit_feedback(_) | :dispute(_) => @out_of_play(now)
    :confirm_attendance | :report_absence | :confirm_feedback(_) | :reject_feedback(_, _) => {
      if @status() == :disputed { :in_dispute } else { @out_of_play(now) }
    }
    :decide(_, _) => if @status() == :disputed { none } else { :not_disputed }
    :expire => if @has_expired(now) { none } else { :not_due }
  }
}

fn Seat.out_of_play(self, now: Moment) -> Refusal? {
  // The job that expires seats may be running late.
  if @has_expired(now) { return :too_late }
  if @has_started(now) { none } else { :not_started }
}

// Once anything is on record it stays started, even if the clock is set back.
fn Seat.has_started(self, now: Moment) -> Bool { now >= @terms.starts or @has_record() }

// A seat is only settled once its session has started or is canceled.
pub fn Seat.is_upcoming(self, now: Moment) -> Bool {
  not @has_started(now) and not @status().is_settled
}

pub fn Seat.has_record(self) -> Bool {
  booking = @booking else return false
  booking.attendance != :unreported
    or booking.feedback is not :missing
    or booking.dispute is not none
}

fn Seat.booked(self) -> edit Booking fails Refusal { @booking else fail Refusal.not_taken }

// A host may correct an absence, but can't take back a confirmation.
fn Booking.report(edit self, attendance: Attendance) {
  if @attendance == :confirmed or @attendance == attendance { fail Refusal.already_reported }
  @attendance = attendance
}

// Only rejected feedback can be replaced. Another moderator may still be reading the old text, so
// the new one gets a version of its own.
fn Booking.submit(edit self, report: Report) {
  if @feedback is :submitted(_) | :confirmed(_) { fail Refusal.already_submitted }
  if @feedback is :rejected(_, _) { @feedback_version += 1 }
  @feedback = :submitted(report)
}

fn Booking.review(edit self, version: Int, objection: Note?) {
  :submitted(report) = @feedback else fail Refusal.nothing_to_review
  if version != @feedback_version { fail Refusal.stale_feedback }
  @feedback = if objection is some(reason) { :rejected(report, reason) } else { :confirmed(report) }
}

// Each side gets one, so after two there are none left.
fn Booking.open_dispute(edit self, dispute: Dispute) {
  is_blocked =
    @dispute is some(last) and (last.ruling is none or last.raised_by == dispute.raised_by)
  if is_blocked or @earlier_dispute is not none { fail Refusal.already_disputed }
  @earlier_dispute = @dispute
  @dispute = dispute
}

// A moderator may still be reading the first dispute when the second is raised.
fn Booking.close_dispute(edit self, number: Int, ruling: Ruling) {
  if number != @dispute_number() { fail Refusal.stale_dispute }
  edit dispute = @dispute else panic("only a disputed seat can be decided")
  dispute.ruling = ruling
}

// A ruling doesn't confirm feedback, which may have arrived since the moderator looked. It sends
// rejected feedback back for review.
fn Booking.uphold(edit self, now: Moment) {
  @attendance = :confirmed
  if @feedback is :rejected(report, _) { @feedback = :submitted(report) }
  @allow_time(now)
}

// Gives the tester the whole grace period to answer something that went against them.
fn Booking.allow_time(edit self, now: Moment) { @deadline = max(@deadline, now + grace) }

// This is only here to be proved. Take any undisputed seat whose feedback is in, and whose host
// hasn't reported. The two confirmations are accepted in either order, however late they come. The
// first doesn't pay, the second does, and both orders end with the same seat.
pub fn either_order_pays(seat: Seat, moderator: Actor, first: Moment, second: Moment) -> Bool {
  require seat.refund is none
    and seat.booking is some(booking)
    and booking.dispute is none
    and booking.attendance == :unreported
    and booking.feedback is :submitted(_)
    and moderator.is_moderator
    and moderator.id != seat.terms.designer
    and moderator.id != seat.terms.host
    and moderator.id != booking.tester
    and not booking.rejections.has(Rejection {
      moderator: moderator.id,
      version: booking.feedback_version,
    })

  claim succeeds and result

  host = Actor { id: seat.terms.host }
  verdict = Action.confirm_feedback(seat.booked().feedback_version)
  attended = seat.after(host, :confirm_attendance, first)
  reviewed = seat.after(moderator, verdict, first)
  one_way = attended.after(moderator, verdict, second)
  other_way = reviewed.after(host, :confirm_attendance, second)
  attended.status() == :taken
    and reviewed.status() == :taken
    and one_way.status() == :paid
    and one_way == other_way
}

// This is only here to be proved too. A moderator reads some feedback, and two things happen to the
// seat before they confirm it. If that's accepted, what they've confirmed is what they read.
pub fn confirms_what_was_read(
  seat: Seat,
  meanwhile: [(Actor, Action); 2],
  moderator: Actor,
  now: Moment,
) -> Bool {
  claim if succeeds { result }

  Booking { feedback, feedback_version, .. } = seat.booked()
  :submitted(report) = feedback else return true
  [(first_actor, first), (second_actor, second)] = meanwhile
  later = seat.after(first_actor, first, now).after(second_actor, second, now)
  confirmed = later.after(moderator, :confirm_feedback(feedback_version), now)
  confirmed.booking?.feedback == :confirmed(report)
}
