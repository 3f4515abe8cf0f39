// Finding a session, and offering one.
part of state

// The start of the year 10000. RFC 3339 stops there, so a client couldn't read a later time.
const end_of_calendar = Moment.from_seconds(253_402_300_800)

pub fn State.session(self, id: Str) -> Session {
  @sessions.get(id) else panic("a session is never removed")
}

// A session that's short at its decision is off, even before that's saved.
fn State.is_closed(self, tx: Tx, id: Str) -> Bool {
  session = @session(id)
  session.is_canceled or @due_decision(tx, id) == :off or tx.now >= session.terms.starts
}

fn session_closed() -> error.Error {
  error.conflict("The session has started or is canceled.", code: "closed")
}

// Holds one of the designer's credits for each seat, and returns the session's id.
pub fn State.offer_session(edit self, edit tx: Tx, session: Session, seats: SeatCount) -> Text {
  spec designer = session.terms.designer
  spec free = (old self).credits_free(designer)
  claim succeeds == (old self).is_valid_offer(old tx, session, seats)
  claim if succeeds {
    @sessions.row(result) == session
      and @credits_free(designer) == free - seats
      and @open_seats_added(old self, result, session.terms) == seats
  }

  check_minimum(tx, session, seats)
  @check_terms(tx, session.terms)
  id = tx.new_id()
  @sessions.insert(id, session)
  for offered in 0..seats {
    invariant @credits_free(designer) == free - offered and (offered == 0 or offered <= free)
    invariant @open_seats_added(old self, id, session.terms) == offered
    invariant not @is_later_tester(session.terms.host, session.terms)

    @offer_seat(tx.new_id(), Seat { session: id, terms: session.terms })
  }

  id
}

fn State.check_terms(self, tx: Tx, terms: Terms) {
  _ = access.own_prototype(self, tx, terms.prototype)
  error.check(@revisions.has((terms.prototype, terms.revision)), "There's no such revision.")
  @check_host(terms.host)
  error.check(terms.starts > tx.now, "The session has to start in the future.")
  error.check(terms.starts + grace < end_of_calendar, "The session is too far in the future.")
  quota = @account(terms.designer).session_quota()
  if @sessions.count_by(it => it.designer, terms.designer) >= quota {
    fail error.conflict("You may offer {quota} sessions in all.", code: "over_quota")
  }

  @check_not_later_tester(terms.host, terms)
}

fn State.offer_seat(edit self, id: Str, seat: Seat) {
  if @account(seat.terms.designer).available() < 1 {
    fail error.conflict("Each seat takes a credit that isn't held.", code: "not_enough_credits")
  }

  @edit_account(seat.terms.designer, account => account.held += 1)
  @seats.insert(id, seat)
}
