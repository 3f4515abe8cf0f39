// Steps toward the proofs in privacy.stet. Two whole runs of an action are too much for one search,
// so these say how one run ends, and then that the words change nothing that it depends on.
part of state

// ## One run

type SeatReply = Outcome<seat_views.SeatView, error.Error>

// The seat as the action would leave it, or the refusal that comes before anything is changed.
fn State.tried(self, tx: Tx, id: Str, action: Action) -> Outcome<Seat, error.Error> {
  _ = access.visible_seat(self, access.actor(tx), id) catch refusal { return :refused(refusal) }
  :replied(@check_action(tx, id, action) catch refusal { return :refused(refusal) })
}

fn State.reply_to(edit self, tx: Tx, id: Str, action: Action) -> SeatReply {
  spec checked = (old self).tried(tx, id, action)
  claim (old self).tried(tx, id, action) returns _
  claim if checked is :refused(refusal) { result is :refused(sent) and identical(sent, refusal) }
  claim if checked is :replied(seat) and action is not :book {
    @seats.row(id) == seat and result is :replied(_)
  }

  claim if result is :replied(sent) {
    @seats.row(id) is some(seat)
      and seat_views.view(self, access.actor(tx), id, seat) returns _
      and sent == seat_views.view(self, access.actor(tx), id, seat)
  }

  claim @seats.differs_only_at(old @seats, id)
  claim every member: Text {
    @accounts.row(member)?.name == (old @accounts).row(member)?.name
  }

  :replied(seat_views.after_action(edit self, tx, id, action) catch e { return :refused(e) })
}

fn State.booking_refusal(self, tx: Tx, id: Str) -> error.Error? {
  match @tried(tx, id, :book) {
    :refused(refusal) => return refusal
    :replied(seat) => @check_may_test(tx.user_id, seat.terms) catch refusal { return refusal }
  }

  none
}

// Returns the refusal that was to be expected, and the real reply.
fn State.reply_to_booker(edit self, tx: Tx, id: Str) -> (error.Error?, SeatReply) {
  claim match result.0 {
    some(refusal) => result.1 is :refused(sent) and identical(sent, refusal)
    none => result.1 is :replied(_)
  }

  refusal = @booking_refusal(tx, id)
  (refusal, @reply_to(tx, id, :book))
}

spec fn State.has_candidate(self, tx: Tx, id: Str) -> Bool {
  @seats.row(id) is some(seat) and any key: SpotKey { @is_candidate(tx, seat, key) }
}

// All that a leaver learns about the line is whether anyone in it took the seat.
fn State.reply_to_leaver(edit self, tx: Tx, id: Str) -> SeatReply {
  spec checked = (old self).tried(tx, id, :leave)
  spec is_refilled = (old self).has_candidate(tx, id)
  claim (old self).tried(tx, id, :leave) returns _
  claim match checked {
    :refused(refusal) => result is :refused(sent) and identical(sent, refusal)
    :replied(Seat { session, terms, .. }) => result is :replied(sent)
      and sent == seat_views.SeatView {
        id,
        session,
        prototype: terms.prototype,
        revision: terms.revision,
        starts: terms.starts,
        status: if is_refilled { :taken } else { :open },
        refund: none,
        expires: if is_refilled { terms.starts + 168h } else { terms.starts },
        booking: none,
      }
  }

  :replied(seat_views.after_leaving(edit self, tx, id) catch e { return :refused(e) })
}

// ## Two runs

spec fn State.is_reworded(self, other: State, id: Str, words: Words) -> Bool {
  @seats.row(id) is some(seat)
    and other.seats.row(id) == reworded(seat, words)
    and other.seats.differs_only_at(@seats, id)
    and identical(other, State { ..self, seats: other.seats })
}

// Whether they're the same but for their words.
spec fn is_alike(seat: Seat, other: Seat, words: Words) -> Bool {
  opaque
  reworded(seat, words) == reworded(other, words)
}

spec fn State.differs_in_words(self, other: State, id: Str, words: Words) -> Bool {
  @seats.row(id) is some(seat)
    and other.seats.row(id) is some(other_seat)
    and is_alike(seat, other_seat, words)
    and every key: Text { key == id or @seats.row(key) == other.seats.row(key) }
}

spec fn ends_alike<E>(one: Outcome<Seat, E>, other: Outcome<Seat, E>, words: Words) -> Bool {
  match (one, other) {
    (:replied(seat), :replied(other_seat)) => {
      is_alike(seat, other_seat, words)
        and seat.session == other_seat.session
        and seat.terms == other_seat.terms
    }
    else => identical(one, other)
  }
}

proof fn counts_alike(state: State, other: State, id: Str, words: Words) {
  require state.is_reworded(other, id, words)
  claim every session: Text {
    other.seats.count_by(it => it.taken, session) == state.seats.count_by(it => it.taken, session)
  }

  claim every member: Text {
    other.seats.count_by(it => it.owing_feedback, member)
      == state.seats.count_by(it => it.owing_feedback, member)
  }

  claim every key: (Text, Text) {
    other.seats.count_by(it => it.owing_for_game, key)
      == state.seats.count_by(it => it.owing_for_game, key)
  }
}

fn acted(seat: Seat, actor: Actor, action: Action, now: Moment) -> Outcome<Seat, Refusal> {
  :replied(seat.after(actor, action, now) catch refusal { return :refused(refusal) })
}

proof fn acts_alike(seat: Seat, words: Words, actor: Actor, action: Action, now: Moment) {
  claim if acted(seat, actor, action, now) returns one
      and acted(reworded(seat, words), actor, action, now) returns another {
    ends_alike(one, another, words)
  }
}

proof fn checks_alike(
  state: State,
  other: State,
  id: Str,
  words: Words,
  tx: Tx,
  asked: Str,
  action: Action,
) {
  require state.is_reworded(other, id, words)
  claim if state.tried(tx, asked, action) returns one
      and other.tried(tx, asked, action) returns another {
    if asked == id { ends_alike(one, another, words) } else { identical(one, another) }
  }

  counts_alike(state, other, id, words)
  if state.seats.row(id) is some(seat) { acts_alike(seat, words, access.actor(tx), action, tx.now) }
}

proof fn lines_alike(state: State, other: State, id: Str, words: Words, tx: Tx, asked: Str) {
  require state.is_reworded(other, id, words)
  claim state.has_candidate(tx, asked) == other.has_candidate(tx, asked)

  counts_alike(state, other, id, words)
  prove every member: Text {
    every terms: Terms {
      state.may_test(member, terms) == other.may_test(member, terms)
    }
  }
}

proof fn views_alike(state: State, other: State, id: Str, words: Words, viewer: Actor, asked: Str) {
  require state.differs_in_words(other, id, words)
  require every member: Text {
    state.accounts.row(member)?.name == other.accounts.row(member)?.name
  }

  require state.seats.row(id) is some(hidden) and not state.is_reader(viewer, hidden)
  claim if state.seats.row(asked) is some(seat) and other.seats.row(asked) is some(other_seat) {
    if seat_views.view(state, viewer, asked, seat) returns shown
        and seat_views.view(other, viewer, asked, other_seat) returns other_shown {
      shown == other_shown
    }
  }

  prove every game: Text {
    state.is_still_testing(viewer.id, game) == other.is_still_testing(viewer.id, game)
  }
}
