// A seat as it's sent to someone who may see it. privacy.stet proves that these replies keep its
// feedback hidden, so put new logic here and not in a handler.
import error
import json { Json }
import server/saved_state { Tx }
import ./access
import ./paging { Listing, Wanted }
import ./seat {
  Action, Actor, Attendance, Booking, Dispute, Feedback, Party, Refund, Ruling, Seat, Status,
}
import ./state { State }

pub data SeatView {
  id: Text,
  session: Text,
  prototype: Text,
  revision: Int,
  starts: Moment,
  status: Status,
  refund: Refund?,
  expires: Moment?,
  booking: BookingView?,
}

pub SeatView is Json

pub data BookingView {
  tester: Text,
  attendance: Attendance,
  feedback: FeedbackView,
  dispute: DisputeView?,
  earlier_dispute: DisputeView?,
}

pub data DisputeView { number: Int, raised_by: Party, reason: Text, ruling: Ruling? }

pub type FeedbackStatus = missing | submitted | confirmed | rejected

pub data FeedbackView {
  status: FeedbackStatus,
  text: Text? = none,
  version: Int? = none,
  reason: Text? = none,
}

pub fn one(state: State, viewer: Actor, id: Str) -> SeatView {
  claim if succeeds { state.may_be_sent(viewer, result) }

  view(state, viewer, id, access.visible_seat(state, viewer, id))
}

pub fn at_session(state: State, viewer: Actor, session: Str, wanted: Wanted) -> Listing<SeatView> {
  claim if succeeds and state.testers_have_accounts() and state.seats_match(session) {
    every item in result.items { state.may_be_sent(viewer, item) }
  }

  access.check_oversees(viewer, error.found(state.sessions.get(session)).terms)
  seats = state.seats.all_with_key(it => it.session, session)
  prove if state.seats_match(session) {
    every id: Text {
      if state.seats.rows_with(it => it.session, session).get(id) is some(seat) {
        state.seats.row(id) == seat and (viewer.is_moderator or seat.terms.is_organizer(viewer.id))
      }
    }
  }

  Listing(seats.page(wanted.from, wanted.limit, (id, seat) => page_item(state, viewer, id, seat)))
}

// As its result is optional, a proof about a page needn't first show that `view` returns.
fn page_item(state: State, viewer: Actor, id: Str, seat: Seat) -> SeatView? {
  claim if result is some(shown)
      and state.seats.row(id) == seat
      and (viewer.is_moderator or seat.terms.is_organizer(viewer.id)) {
    state.may_be_sent(viewer, shown)
  }

  view(state, viewer, id, seat)
}

pub fn own(state: State, viewer: Actor, wanted: Wanted) -> Listing<SeatView> {
  claim if state.testers_have_accounts() {
    every item in result.items { state.may_be_sent(viewer, item) }
  }

  seats = state.seats.all_with_key(it => it.tester, viewer.id).reversed()
  Listing(seats.page(wanted.from, wanted.limit, (id, seat) => view(state, viewer, id, seat)))
}

// The seats that this moderator can decide, oldest session first.
pub fn to_judge(state: State, viewer: Actor, wanted: Wanted) -> Listing<SeatView> {
  claim if state.testers_have_accounts() {
    every item in result.items { state.may_be_sent(viewer, item) }
  }

  waiting = state.seats.all_by(it => it.needing_moderator)
  Listing(waiting.page(wanted.from, wanted.limit, (id, seat) => {
    if state.may_judge(viewer, seat) { view(state, viewer, id, seat) } else { none }
  }))
}

pub fn after_action(edit state: State, tx: Tx, id: Str, action: Action) -> SeatView {
  _ = access.visible_seat(state, access.actor(tx), id)
  state.act_on_seat(tx, id, action)
  view(state, access.actor(tx), id, state.seat(id))
}

// A leaver isn't told who got their seat.
pub fn after_leaving(edit state: State, tx: Tx, id: Str) -> SeatView {
  claim if succeeds { result.booking is none }

  _ = access.visible_seat(state, access.actor(tx), id)
  state.leave_seat(tx, id)
  SeatView { ..view(state, access.actor(tx), id, state.seat(id)), booking: none }
}

pub fn view(state: State, viewer: Actor, id: Str, seat: Seat) -> SeatView {
  SeatView {
    id,
    session: seat.session,
    prototype: seat.terms.prototype,
    revision: seat.terms.revision,
    starts: seat.terms.starts,
    status: seat.status(),
    refund: seat.refund,
    expires: seat.expiry()?.at,
    booking: seat.booking.map(booking => {
      booking_view(state, booking, shows_feedback: access.may_read_feedback(state, viewer, seat))
    }),
  }
}

fn booking_view(state: State, booking: Booking, shows_feedback: Bool) -> BookingView {
  feedback = feedback_view(booking.feedback, booking.feedback_version)
  BookingView {
    tester: state.account(booking.tester).name,
    attendance: booking.attendance,
    feedback: if shows_feedback { feedback } else { FeedbackView { status: feedback.status } },
    dispute: booking.dispute.map(dispute => dispute_view(dispute, booking.dispute_number())),
    earlier_dispute: booking.earlier_dispute.map(dispute => dispute_view(dispute, 1)),
  }
}

fn dispute_view(dispute: Dispute, number: Int) -> DisputeView {
  DisputeView {
    number,
    raised_by: dispute.raised_by,
    reason: dispute.reason,
    ruling: dispute.ruling,
  }
}

fn feedback_view(feedback: Feedback, version: Int) -> FeedbackView {
  match feedback {
    :missing => FeedbackView { status: :missing }
    :submitted(text) => FeedbackView { status: :submitted, text, version }
    :confirmed(text) => FeedbackView { status: :confirmed, text, version }
    :rejected(text, reason) => FeedbackView { status: :rejected, text, version, reason }
  }
}
