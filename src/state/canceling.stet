// Canceling a session, and calling off one that's short of testers. Both refund all of its seats.
part of state

pub fn State.cancel_session(edit self, tx: Tx, id: Str) {
  claim succeeds == (old self).is_valid_cancellation(tx, id)
  claim if succeeds { @has_closed(old self, id, :canceled) }

  if not @sessions.has(id) { fail error.not_found() }
  @check_not_short(tx, id)
  for seat in @seats_at(id) {
    if cancel_refusal(tx, seat) is some(refusal) { fail refused(refusal) }
  }

  @go_ahead_if_due(tx, id)
  @close_session(id, :canceled)
}

// A session's seats share its terms and its start, so the first seat gives the answer. The others
// matter only if the clock has been set back, when one of them may show that it has started.
fn cancel_refusal(tx: Tx, seat: Seat) -> Refusal? {
  if not may_cancel(tx, seat.terms) { return :not_organizer }
  if seat.is_upcoming(tx.now) { return none }

  // An empty seat is refunded at the start, which shouldn't change why it's too late.
  if seat.status().is_settled and seat.refund != :unfilled { :settled } else { :started }
}

// Its designer or host may, and so may the admin while either of them is disabled.
fn may_cancel(tx: Tx, terms: Terms) -> Bool {
  terms.is_organizer(tx.user_id)
    or (tx.role >= access.admin_role
      and (access.is_disabled(tx, terms.designer) or access.is_disabled(tx, terms.host)))
}

// Nobody asks for this. After an outage it can come later than the start, so it goes by whether a
// seat has been used, and not by the clock.
fn State.call_off(edit self, id: Str) {
  claim if succeeds { @has_closed(old self, id, :too_few) }

  if not @seats_at(id).all(is_unused) { fail refused(:started) }
  @close_session(id, :too_few)
}

fn is_unused(seat: Seat) -> Bool { not seat.has_record() and not seat.status().is_settled }

fn State.close_session(edit self, id: Str, refund: Refund) {
  require refund is :canceled | :too_few
  claim @has_closed(old self, id, refund)

  session = @session(id)
  ids = @seat_ids(id)
  for done, key in ids {
    // No seat comes twice, so the rules see just one step for each.
    invariant every at in done..ids.size { @seats.row(ids[at]) == (old @seats).row(ids[at]) }
    invariant every at in 0..done {
      (old @seats).row(ids[at]) is some(seat) and @seats.row(ids[at]) == Seat { ..seat, refund }
    }

    invariant every other: Text {
      (old @seats).row(other)?.session == id or @seats.row(other) == (old @seats).row(other)
    }

    @save_seat(key, Seat { ..@seat(key), refund })
  }

  @sessions.put(id, Session { ..session, is_canceled: true })
  @empty_line(id)
}
