// Proves that a seat's feedback makes no difference to what's sent to someone who may not read it.
// Nothing calls this code. Each proof runs the real code twice, with different words.
part of state

// The people who may read a seat's feedback, as README.md has them. This doesn't call
// `access.may_read_feedback`, or a slip there would change the proofs too.
spec fn State.is_reader(self, member: Actor, seat: Seat) -> Bool {
  if seat.booking?.tester == member.id { return true }
  if member.id == seat.terms.designer {
    return has_both_confirmations(seat) and seat.refund is none
  }

  member.is_moderator
    and member.id != seat.terms.host
    and not @is_still_testing(member.id, seat.terms.prototype)
}

// The viewer has a part in that seat or is a moderator, and gets its words only if they're a
// reader.
pub spec fn State.may_be_sent(self, viewer: Actor, shown: seat_views.SeatView) -> Bool {
  // A proof about a page only passes this on from its items, and is slow if it looks inside.
  opaque
  seat = @seats.row(shown.id) else return false
  has_part = viewer.id == seat.terms.designer
    or viewer.id == seat.terms.host
    or seat.booking?.tester == viewer.id
  has_words = shown.booking?.feedback.text is not none or shown.booking?.feedback.reason is not none
  (has_part or viewer.is_moderator) and (@is_reader(viewer, seat) or not has_words)
}

// The people who may know where a session is, as README.md has them.
pub spec fn State.may_know_place(self, member: Actor, session: Str, terms: Terms) -> Bool {
  has_first_credits(@accounts.row(member.id))
    or member.is_moderator
    or member.id == terms.designer
    or member.id == terms.host
    or any id: Text {
      @seats.row(id) is some(seat) and seat.session == session and seat.booking?.tester == member.id
    }
}

// Signing up opens an account, and showing a seat panics if its tester has none.
pub spec fn State.testers_have_accounts(self) -> Bool {
  every id: Text {
    if @seats.row(id)?.booking is some(booking) { @accounts.row(booking.tester) is not none }
  }
}

// What's kept from everyone else: the tester's words, and why they were rejected.
pub data Words { report: Report, reason: Note }

fn reworded(seat: Seat, words: Words) -> Seat {
  booking = seat.booking else return seat
  feedback: Feedback = match booking.feedback {
    :missing => :missing
    :submitted(_) => :submitted(words.report)
    :confirmed(_) => :confirmed(words.report)
    :rejected(_, _) => :rejected(words.report, words.reason)
  }

  Seat { ..seat, booking: Booking { ..booking, feedback } }
}

// A refusal could give the words away too, so it's compared like a reply.
type Outcome<T, E> = replied(T) | refused(E)

fn outcome<T, E>(reply: fn() -> T fails E) -> Outcome<T, E> {
  :replied(reply() catch failure { return :refused(failure) })
}

// Every reply that has a seat in it is made from this view. It has the feedback's version wherever
// it has the text, and nowhere else.
pub fn only_readers_see_words(
  state: State,
  viewer: Actor,
  id: Str,
  seat: Seat,
  words: Words,
) -> ProofOnly<Bool> fails nothing {
  claim result

  shown = seat_views.view(state, viewer, id, seat)
  hides_words = shown == seat_views.view(state, viewer, id, reworded(seat, words))
  (text, version) = (shown.booking?.feedback.text, shown.booking?.feedback.version)
  proof_only(
    if state.is_reader(viewer, seat) and report_of(seat) is not none {
      text == report_of(seat) and version == seat.booking?.feedback_version
    } else {
      hides_words and text is none and version is none
    }
  )
}

// Asking for any seat, whether it's the reworded one or another.
pub fn words_change_no_read(
  edit state: State,
  viewer: Actor,
  asked: Str,
  id: Str,
  words: Words,
) -> ProofOnly<Bool> fails nothing {
  claim result

  seat = state.seats.get(id) else return proof_only(true)
  spec is_reader = state.is_reader(viewer, seat)
  before = outcome(() => seat_views.one(state, viewer, asked))
  state.seats.put(id, reworded(seat, words))
  after = outcome(() => seat_views.one(state, viewer, asked))
  proof_only(is_reader or identical(before, after))
}

// Trying any action on any seat.
pub fn words_change_no_action(
  edit state: State,
  tx: Tx,
  asked: Str,
  action: Action,
  id: Str,
  words: Words,
) -> ProofOnly<Bool> fails nothing {
  claim result

  if action is :book {
    return words_change_no_booking(edit state, tx, asked, id, words)
  }

  seat = state.seats.get(id) else return proof_only(true)
  caller = Actor { id: tx.user_id, is_moderator: tx.role >= access.moderator_role }
  spec was_reader = state.is_reader(caller, seat)
  var other = copy state

  // allow(lost-edit): the copy is the second run's own data
  other.seats.put(id, reworded(seat, words))
  proof checks_alike(state, other, id, words, tx, asked, action)
  reply = state.reply_to(tx, asked, action)
  other_reply = other.reply_to(tx, asked, action)

  // A designer who hosts can pay for the feedback with this very action.
  spec is_reader = state.seats.row(id) is some(later) and state.is_reader(caller, later)
  prove if reply is :refused(_) or other_reply is :refused(_) { identical(reply, other_reply) }
  prove if reply is :replied(_) { state.differs_in_words(other, id, words) }
  prove if reply is :replied(_) and not is_reader { identical(reply, other_reply) } by {
    views_alike(state, other, id, words, caller, asked)
  }

  proof_only(was_reader or identical(reply, other_reply) or is_reader)
}

// Booking also reads tables on disk, which a lemma can't, so it has a proof of its own.
pub fn words_change_no_booking(
  edit state: State,
  tx: Tx,
  asked: Str,
  id: Str,
  words: Words,
) -> ProofOnly<Bool> fails nothing {
  claim result

  seat = state.seats.get(id) else return proof_only(true)
  var other = copy state

  // allow(lost-edit): the copy is the second run's own data
  other.seats.put(id, reworded(seat, words))
  proof checks_alike(state, other, id, words, tx, asked, :book)
  proof counts_alike(state, other, id, words)
  (refusal, reply) = state.reply_to_booker(tx, asked)
  (other_refusal, other_reply) = other.reply_to_booker(tx, asked)
  prove identical(refusal, other_refusal)
  prove if reply is :refused(_) or other_reply is :refused(_) { identical(reply, other_reply) }
  proof_only(identical(reply, other_reply))
}

// Trying to leave any seat, which may pass it to someone in its line.
pub fn words_change_no_leaving(
  edit state: State,
  tx: Tx,
  asked: Str,
  id: Str,
  words: Words,
) -> ProofOnly<Bool> fails nothing {
  claim result

  seat = state.seats.get(id) else return proof_only(true)
  var other = copy state

  // allow(lost-edit): the copy is the second run's own data
  other.seats.put(id, reworded(seat, words))
  proof checks_alike(state, other, id, words, tx, asked, :leave)
  proof lines_alike(state, other, id, words, tx, asked)
  reply = state.reply_to_leaver(tx, asked)
  other_reply = other.reply_to_leaver(tx, asked)
  proof_only(identical(reply, other_reply))
}

// Whoever acts, the words decide nothing, and aren't copied to another part of the seat. So it's
// refused alike, or the two seats still differ only in their words.
pub fn words_stay_in_feedback(
  seat: Seat,
  actor: Actor,
  action: Action,
  now: Moment,
  words: Words,
) -> Bool fails nothing {
  claim result

  outcome(() => reworded(seat.after(actor, action, now), words))
    == outcome(() => reworded(reworded(seat, words).after(actor, action, now), words))
}

// Nor do they decide whether its session can be canceled or called off, or which refusal is given.
pub fn words_change_no_canceling(tx: Tx, seat: Seat, words: Words) -> Bool {
  claim result

  other = reworded(seat, words)
  cancel_refusal(tx, seat) == cancel_refusal(tx, other) and is_unused(seat) == is_unused(other)
}
