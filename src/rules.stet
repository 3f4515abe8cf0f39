// The rules that every change to the stored data has to follow, whichever route or job makes it.
// Each subject has a file in rules/. Every rule is checked as a change is saved, and all but two,
// `in_turn` and `keeps_spot` in rules/lines.stet, are proved as well.
part of state

pub State is saved_state.Stored {
  keeps_members = true

  // A change that breaks several rules is reported under the first.
  fn rules(before: State, after: State, edit tx: Tx) {
    // A new table won't compile until it's listed here, as a reminder that it needs rules.
    State {
      accounts: _,
      prototypes: _,
      revisions: _,
      sessions: _,
      seats: _,
      assignments: _,
      judgments: _,
      spots: _,
    } = after

    account_rules(before, after, edit tx)
    rulebook_rules(before, after, edit tx)
    session_rules(before, after, edit tx)
    host_rules(before, after, edit tx)
    seat_rules(before, after, edit tx)
    confirmation_rules(before, after, edit tx)
    dispute_rules(before, after, edit tx)
    judging_rules(before, after, edit tx)
    refund_rules(before, after, edit tx)
    blindness_rules(before, after, edit tx)
    line_rules(before, after, edit tx)
    decision_rules(before, after, edit tx)

    // Those functions' `proved require` lines reach the routes and jobs only if this one has such a
    // line too. Without it, the prover would ask that the rules hold of any two states.
    proved require true
  }
}

// The rules have their own words for things, so that a slip elsewhere can't change them too. These
// are the ones that several subjects share.

fn has_first_credits(account: Account?) -> Bool { (account?.granted else 0) > 0 }

fn match_but_for_host(one: Terms, other: Terms) -> Bool { one == Terms { ..other, host: one.host } }

// Whether a copy of a session's terms is unchanged, or has only been given that session's host.
fn follows_session(after: State, session: Str, was: Terms, now: Terms) -> Bool {
  match_but_for_host(now, was)
    and (now.host == was.host or after.sessions.get(session)?.terms.host == now.host)
}

fn attendance_of(seat: Seat?) -> Attendance { seat?.booking?.attendance else :unreported }

fn feedback_of(seat: Seat?) -> Feedback { seat?.booking?.feedback else :missing }

fn has_attended(seat: Seat?) -> Bool { seat?.booking?.attendance is some(:confirmed) }

fn has_good_feedback(seat: Seat?) -> Bool { seat?.booking?.feedback is some(:confirmed(_)) }

fn has_both_confirmations(seat: Seat) -> Bool { has_attended(seat) and has_good_feedback(seat) }

fn is_settled(seat: Seat) -> Bool { has_both_confirmations(seat) or seat.refund is not none }

fn was_canceled(seat: Seat) -> Bool { seat.refund is some(:canceled | :too_few) }

fn is_disputed(seat: Seat?) -> Bool {
  seat?.booking?.dispute is some(dispute) and dispute.ruling is none
}

fn dispute_of(seat: Seat?) -> Dispute? { seat?.booking?.dispute }

fn earlier_dispute_of(seat: Seat?) -> Dispute? { seat?.booking?.earlier_dispute }

fn winner_of(seat: Seat?) -> Party? { dispute_of(seat)?.ruling?.winner }

fn has_record(seat: Seat?) -> Bool {
  attendance_of(seat) != :unreported
    or feedback_of(seat) is not :missing
    or dispute_of(seat) is not none
}

// The clock may have been set back, so a seat with anything on record counts as played.
fn is_before_play(tx: Tx, seat: Seat?) -> Bool {
  seat is some(offered) and tx.now < offered.terms.starts and not has_record(seat)
}

fn is_testers_move(booking: Booking) -> Bool {
  booking.attendance == :absent or booking.feedback is :missing | :rejected(_, _)
}

fn is_outside_moderator(tx: Tx, seat: Seat) -> Bool {
  tx.role >= access.moderator_role
    and tx.user_id != seat.terms.designer
    and tx.user_id != seat.terms.host
    and seat.booking?.tester != tx.user_id
}

// Who takes the seat in this change, if anyone does.
fn newly_seated(was: Seat?, now: Seat?) -> Text? {
  if now?.booking?.tester == was?.booking?.tester { none } else { now?.booking?.tester }
}

// The booking as it was, unless the seat changes hands.
fn kept_booking(was: Seat?, now: Seat?) -> Booking? {
  if now?.booking?.tester == was?.booking?.tester { was?.booking } else { none }
}
