// Taking a seat, and every later action on it. seat.stet decides what a seat allows by itself, and
// this adds what depends on other rows.
part of state

// Taking a seat is free, so without this one member could take a seat at every game.
const max_seats_owing_feedback = 10

pub fn State.seat(self, id: Str) -> Seat { @seats.get(id) else panic("a seat is never removed") }

fn State.seat_ids(self, session: Str) -> List<Text> {
  claim every id: Text { result.has(id) == (@seats.row(id)?.session == session) }

  @seats.all_with_key(it => it.session, session).keys()
}

fn State.seats_at(self, session: Str) -> List<Seat> {
  @seats.all_with_key(it => it.session, session).values()
}

fn State.open_seat(self, session: Str) -> Text? {
  claim if result is some(id) {
    @is_open_seat(id, session)
  } else {
    every id: Text { not @is_open_seat(id, session) }
  }

  ids = @seat_ids(session)
  ids.first_where(id => @seat(id).status() == :open)
}

// Seats go to whoever asks first. Returns the id of the one that they got.
pub fn State.take_seat(edit self, tx: Tx, session: Str) -> Text {
  claim if (old self).seats_match(session) { succeeds == (old self).is_valid_booking(tx, session) }

  claim if succeeds {
    @seats.differs_only_at(old @seats, result)
      and @seats.row(result) is some(seat)
      and seat.session == session
      and seat.booking?.tester == tx.user_id
      and @assignments.row((tx.user_id, seat.terms.prototype))?.revision == seat.terms.revision
  }

  if not @sessions.has(session) { fail error.not_found() }

  // Booking checks this again, but the quota is the one refusal that comes before `no_open_seat`.
  @check_room_for_seat(tx.user_id)
  open_seat = if @due_decision(tx, session) == :off { none } else { @open_seat(session) }
  id = open_seat else fail error.conflict("The session has no open seat.", code: "no_open_seat")
  @act_on_seat(tx, id, :book)
  @end_spots(tx.user_id, @seat(id).terms.prototype)
  id
}

// After an outage, a seat can come due while its session is still to be called off.
pub fn State.expire_seat(edit self, tx: Tx, id: Str) {
  session = @seat(id).session
  if @due_decision(tx, session) == :off { return @call_off(session) }
  @act_on_seat(tx, id, :expire)
}

pub fn State.act_on_seat(edit self, tx: Tx, id: Str, action: Action) {
  claim if action is not :book and (old @seats).row(id) is some(earlier) {
    succeeds == (old self).is_valid_action(tx, earlier, action)
  }

  claim if succeeds {
    @seats.row(id) is some(saved) and shows_action(tx, saved, action)
  }

  claim @seats.differs_only_at(old @seats, id)
  claim if succeeds {
    keeps_the_rest(tx, (old @seats).row(id), @seats.row(id), action)
  }

  seat = @check_action(tx, id, action)
  if action is :book { @check_may_test(tx.user_id, seat.terms) }
  @carry_out(tx, id, action, seat)
}

// Returns the seat as the action would leave it, or fails with a refusal.
fn State.check_action(self, tx: Tx, id: Str, action: Action) -> Seat {
  seat = @seat_after(id, access.actor(tx), action, tx.now)
  @check_not_short(tx, seat.session)
  if action.is_judgment() { @check_owes_no_feedback(tx.user_id, seat.terms.prototype) }
  seat
}

fn State.carry_out(edit self, tx: Tx, id: Str, action: Action, seat: Seat) {
  claim @seats.row(id) == seat and @seats.differs_only_at(old @seats, id)
  claim every member: Text {
    @accounts.row(member)?.name == (old @accounts).row(member)?.name
  }

  @go_ahead_if_due(tx, seat.session)
  if action is :book { @assign(tx.user_id, id, seat.terms) }
  if action.is_judgment() {
    @judgments.put((tx.user_id, seat.terms.prototype), Judgment { seat: id })
  }

  @save_seat(id, seat)
}

fn State.seat_after(self, id: Str, actor: Actor, action: Action, now: Moment) -> Seat {
  @seat(id).after(actor, action, now) catch refusal { fail refused(refusal) }
}

// Every action on a seat is saved here.
fn State.save_seat(edit self, id: Str, seat: Seat) {
  @seats.put(id, seat)

  // A settled seat refuses every action, so if this one is settled, it has only just been.
  match seat.status() {
    :paid => @pay(seat)
    :refunded => @edit_account(seat.terms.designer, account => account.held -= 1)
    :open | :taken | :disputed => {}
  }
}

fn refused(refusal: Refusal) -> error.Error {
  error.new(refusal.status, "{refusal.message}", code: "{refusal}")
}

// Fails with the refusal that they'd get for an open seat on these terms. Lines ask this too.
fn State.check_may_test(self, member: Str, terms: Terms) {
  claim succeeds == @may_test(member, terms)

  @check_room_for_seat(member)
  if terms.is_organizer(member) { fail refused(:own_session) }
  @check_welcomed(member)
  @check_blind(member, terms)
}

fn State.check_room_for_seat(self, member: Str) {
  if @seats.count_by(it => it.owing_feedback, member) >= max_seats_owing_feedback {
    fail error.conflict("Send feedback for a seat that you have, or leave one.", code: "over_quota")
  }
}
