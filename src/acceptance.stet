// Which requests have to be accepted. The rules in rules.stet would all hold if everything were
// refused, so the claims in state/ use these to say that a valid request goes through. Like the
// rules, they take their limits from README.md and not from the code.
part of state

spec fn State.is_valid_offer(self, tx: Tx, session: Session, seats: Int) -> Bool {
  terms = session.terms
  @prototypes.row(terms.prototype)?.designer == tx.user_id
    and @revisions.row((terms.prototype, terms.revision)) is not none
    and @accounts.row(terms.host) is not none
    and not @is_later_tester(terms.host, terms)
    and tx.now < terms.starts
    and terms.starts < Moment.from_seconds(253_401_696_000)  // 25 December 9999
    and @sessions.rows_with(it => it.designer, terms.designer).size()
      < sessions_allowed(@accounts.row(terms.designer))
    and seats <= @credits_free(terms.designer)
    and (session.minimum is not some(least)
      or (least.testers <= seats and tx.now < least.decide_at and least.decide_at < terms.starts))
}

spec fn State.credits_free(self, member: Str) -> Int {
  account = @accounts.row(member) else return 0
  (account.granted + account.earned) - (account.spent + account.held)
}

spec fn State.open_seats_added(self, before: State, session: Str, terms: Terms) -> Int? {
  @seats.sum_change(before.seats, seat => if seat == Seat { session, terms } { 1 } else { 0 })
}

spec fn State.is_valid_booking(self, tx: Tx, session: Str) -> Bool {
  terms = @sessions.row(session)?.terms else return false
  @may_test(tx.user_id, terms)
    and tx.now < terms.starts
    and not @is_short(tx, session)
    and any id: Text { @seats.row(id) == Seat { session, terms } }
}

spec fn State.may_test(self, member: Str, terms: Terms) -> Bool {
  member != terms.designer
    and member != terms.host
    and has_first_credits(@accounts.row(member))
    and @seats.rows_with(it => it.owing_feedback, member).size() < 10
    and @is_blind_to(member, terms)
    and not @is_earlier_host(member, terms)
    and @judgments.row((member, terms.prototype)) is none
}

spec fn State.is_open_seat(self, id: Str, session: Str) -> Bool {
  @seats.row(id) is some(seat) and seat == Seat { session, terms: seat.terms }
}

// The spot is in the seat's line, and its member could take the seat.
spec fn State.is_candidate(self, tx: Tx, seat: Seat, key: SpotKey) -> Bool {
  member = @spots.row(key)?.member else return false
  key.0 == seat.session
    and tx.members.get(member)?.disabled != true
    and @may_test(member, seat.terms)
}

// The seat is as if the first candidate had taken it, or is open if there's none.
spec fn State.is_passed_on(self, tx: Tx, was: Seat, now: Seat) -> Bool {
  if now != Seat { ..was, booking: now.booking } { return false }
  booking = now.booking else return every key: SpotKey { not @is_candidate(tx, was, key) }
  booking == Booking { tester: booking.tester, deadline: was.terms.starts + 168h }
    and any key: SpotKey {
      @is_candidate(tx, was, key)
        and @spots.row(key)?.member == booking.tester
        and every other: SpotKey {
          if @is_candidate(tx, was, other) { key.1 <= other.1 }
        }
    }
}

// They've never had a seat for the game, or it was for this revision and they never played it.
spec fn State.is_blind_to(self, tester: Str, terms: Terms) -> Bool {
  earlier = @assignments.row((tester, terms.prototype)) else return true
  earlier.revision == terms.revision
    and @seats.row(earlier.seat) is some(seat)
    and (seat.booking?.tester != tester or was_canceled(seat))
}

spec fn State.is_earlier_host(self, member: Str, terms: Terms) -> Bool {
  any id: Text {
    @sessions.row(id) is some(session)
      and not session.is_canceled
      and session.terms.host == member
      and session.terms.prototype == terms.prototype
      and session.terms.starts <= terms.starts
  }
}

spec fn State.is_later_tester(self, member: Str, terms: Terms) -> Bool {
  any id: Text {
    @seats.row(id) is some(seat)
      and not was_canceled(seat)
      and seat.booking?.tester == member
      and seat.terms.prototype == terms.prototype
      and seat.terms.starts >= terms.starts
  }
}

// The rule "a seat keeps its session's terms" keeps this true.
pub spec fn State.seats_match(self, session: Str) -> Bool {
  every id: Text {
    if @seats.row(id) is some(seat) and seat.session == session {
      @sessions.row(session)?.terms == seat.terms
    }
  }
}

spec fn State.is_valid_cancellation(self, tx: Tx, session: Str) -> Bool {
  @sessions.row(session) is not none and not @is_short(tx, session) and every id: Text {
    if @seats.row(id) is some(seat) and seat.session == session {
      (tx.user_id == seat.terms.designer or tx.user_id == seat.terms.host or may_step_in(tx, seat))
        and is_before_play(tx, seat)
        and not is_settled(seat)
    }
  }
}

// The session is marked canceled, and its seats have this refund. No seat has changed otherwise.
spec fn State.has_closed(self, before: State, id: Str, refund: Refund) -> Bool {
  @sessions.row(id)?.is_canceled == true and every key: Text {
    if before.seats.row(key) is some(seat) and seat.session == id {
      @seats.row(key) == Seat { ..seat, refund }
    } else {
      @seats.row(key) == before.seats.row(key)
    }
  }
}

spec fn State.is_valid_host_change(self, tx: Tx, id: Str, host: Str) -> Bool {
  session = @sessions.row(id) else return false
  session.terms.designer == tx.user_id
    and @accounts.row(host) is not none
    and (host == session.terms.host or not @is_later_tester(host, session.terms))
    and tx.now < session.terms.starts
    and not session.is_canceled
    and not @is_short(tx, id)
    and every key: Text {
      if @seats.row(key) is some(seat) and seat.session == id {
        is_before_play(tx, seat) and not is_settled(seat) and seat.booking?.tester != host
      }
    }
}

// Whether only this session's host has changed. The rules say when its decision may be saved too.
spec fn State.keeps_all_but_host(self, before: State, id: Str) -> Bool {
  was = before.sessions.row(id) else return false
  now = @sessions.row(id) else return false
  host = now.terms.host
  @sessions.differs_only_at(before.sessions, id)
    and now == Session { ..was, terms: Terms { ..was.terms, host }, minimum: now.minimum }
    and @seats_differ_in_host(before, id, host)
    and every key: SpotKey { @spots.row(key)?.member == before.spots.row(key)?.member }
}

// Each seat is as it was, or is at this session and has only been given this host.
spec fn State.seats_differ_in_host(self, before: State, id: Str, host: Text) -> Bool {
  every key: Text {
    @seats.row(key) == before.seats.row(key)
      or (before.seats.row(key) is some(seat)
        and seat.session == id
        and @seats.row(key) == Seat { ..seat, terms: Terms { ..seat.terms, host } })
  }
}

// They hold a seat for the game, and have sent no feedback for it.
spec fn State.is_still_testing(self, member: Str, prototype: Str) -> Bool {
  any id: Text {
    @seats.row(id) is some(seat)
      and seat.booking?.tester == member
      and awaits_first_feedback(seat, prototype)
  }
}

// Whether the seat is ready for this action, from this caller, at this time.
spec fn State.is_valid_action(self, tx: Tx, seat: Seat, action: Action) -> Bool {
  is_tester = seat.booking?.tester == tx.user_id
  is_host = seat.terms.host == tx.user_id
  is_designer = seat.terms.designer == tx.user_id
  is_impartial =
    is_outside_moderator(tx, seat) and not @is_still_testing(tx.user_id, seat.terms.prototype)
  is_in_play =
    seat.booking is not none and not is_before_play(tx, seat) and not has_lapsed(tx, seat)
  may_be_marked = is_in_play and not is_disputed(seat)
  if @is_short(tx, seat.session) { return false }
  not is_settled(seat) and match action {
    :book => false  // `is_valid_booking` covers this.
    :leave => is_tester and is_before_play(tx, seat)
    :confirm_attendance => is_host and may_be_marked and attendance_of(seat) != :confirmed
    :report_absence => is_host and may_be_marked and attendance_of(seat) == :unreported
    :submit_feedback(_) =>
      is_tester and is_in_play and feedback_of(seat) is :missing | :rejected(_, _)
    :confirm_feedback(version) | :reject_feedback(version, _) => {
      is_impartial
        and may_be_marked
        and feedback_of(seat) is :submitted(_)
        and seat.booking?.feedback_version == version
        and not has_rejected_current(tx.user_id, seat)
    }
    :dispute(_) => {
      (is_tester or is_designer)
        and may_be_marked
        and has_dispute_left(seat, if is_tester { :tester } else { :designer })
    }
    :decide(number, _) => {
      is_impartial
        and is_disputed(seat)
        and not has_rejected_any(tx.user_id, seat)
        and number == if earlier_dispute_of(seat) is none { 1 } else { 2 }
    }
    :expire => has_lapsed(tx, seat)
  }
}

// The rule "each side disputes a seat once" means that if it has had two, one was theirs.
spec fn has_dispute_left(seat: Seat, party: Party) -> Bool {
  dispute_of(seat)?.raised_by != party and earlier_dispute_of(seat) is none
}

// Nobody took the seat, or its tester missed their deadline.
spec fn has_lapsed(tx: Tx, seat: Seat) -> Bool {
  booking = seat.booking else return tx.now >= seat.terms.starts
  tx.now >= booking.deadline and is_testers_move(booking) and not is_disputed(seat)
}

// Whether the saved seat shows what was asked for. The rules say what else follows from that, such
// as where its credit goes.
spec fn shows_action(tx: Tx, seat: Seat, action: Action) -> Bool {
  match action {
    :book => seat.booking?.tester == tx.user_id
    :leave => seat.booking is none and seat.refund is none
    :confirm_attendance => attendance_of(seat) == :confirmed
    :report_absence => attendance_of(seat) == :absent
    :submit_feedback(report) => feedback_of(seat) == :submitted(report)
    :confirm_feedback(_) => has_good_feedback(seat)
    :reject_feedback(_, reason) => feedback_of(seat) is :rejected(_, given) and given == reason
    :dispute(reason) => is_disputed(seat) and dispute_of(seat)?.reason == reason
    :decide(_, ruling) => dispute_of(seat)?.ruling == ruling
    :expire => seat.refund is not none
  }
}

// Whether the action did no more than was asked. The rules only say who may change each part of a
// seat, and that its deadline isn't too soon.
spec fn keeps_the_rest(tx: Tx, was: Seat?, now: Seat?, action: Action) -> Bool {
  earlier = was?.booking?.deadline
  deadline: Moment? = match action {
    :book => was.map(seat => seat.terms.starts + 168h)
    :leave => none
    :report_absence | :reject_feedback(_, _) | :decide(_, Ruling { winner: :tester, .. }) =>
      earlier.map(at => max(at, tx.now + 168h))
    else => earlier
  }

  now?.booking?.deadline == deadline
    and (attendance_of(now) == attendance_of(was)
      or action is :confirm_attendance | :report_absence | :decide(_, _))
    and (feedback_of(now) == feedback_of(was)
      or action is :submit_feedback(_)
        | :confirm_feedback(_)
        | :reject_feedback(_, _)
        | :decide(_, _))
    and (dispute_of(now) == dispute_of(was) or action is :dispute(_) | :decide(_, _))
    and (now?.refund is none or action is :decide(_, _) | :expire)
}
