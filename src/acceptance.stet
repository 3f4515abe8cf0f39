// Which requests have to be accepted. The rules in rules.stet would all hold if everything were
// refused, so the claims in state.stet use these to say that a valid request goes through. Like the
// rules, they take their limits from README.md and not from the code.
part of state

spec fn State.is_valid_offer(self, tx: Tx, terms: Terms, seats: Int) -> Bool {
  @prototypes.row(terms.prototype)?.designer == tx.user_id
    and @revisions.row((terms.prototype, terms.revision)) is not none
    and @accounts.row(terms.host) is not none
    and tx.now < terms.starts
    and @sessions.rows_with(it => it.designer, terms.designer).size() < 2_000
    and seats <= @credits_free(terms.designer)
}

spec fn State.credits_free(self, member: Str) -> Int {
  account = @accounts.row(member) else return 0
  (account.granted + account.earned) - (account.spent + account.held)
}

spec fn State.open_seats_added(self, before: State, session: Str, terms: Terms) -> Int? {
  @seats.sum_change(before.seats, seat => if seat == Seat { session, terms } { 1 } else { 0 })
}

spec fn State.is_valid_booking(self, tx: Tx, session: Str) -> Bool {
  terms = @sessions.row(session)?.terms else return false
  tx.user_id != terms.designer
    and tx.user_id != terms.host
    and tx.now < terms.starts
    and @seats.rows_with(it => it.owing_feedback, tx.user_id).size() < 10
    and @is_blind_to(tx.user_id, terms)
    and any id: Text { @seats.row(id) == Seat { session, terms } }
}

// They've never had a seat for the game, or it was for this revision and they never played it.
spec fn State.is_blind_to(self, tester: Str, terms: Terms) -> Bool {
  earlier = @assignments.row((tester, terms.prototype)) else return true
  earlier.revision == terms.revision
    and @seats.row(earlier.seat) is some(seat)
    and (seat.booking?.tester != tester or seat.refund == :canceled)
}

// The rule "a seat keeps its session's terms" keeps this true.
spec fn State.seats_match(self, session: Str) -> Bool {
  every id: Text {
    if @seats.row(id) is some(seat) and seat.session == session {
      @sessions.row(session)?.terms == seat.terms
    }
  }
}
