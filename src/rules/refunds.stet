// The rules about when a seat's credit goes back to its designer.
part of state

fn refund_rules(before: State, after: State, edit tx: Tx) {
  State { seats, .. } = after

  one_outcome = seats.all_changes(before.seats, (_, _, now) => {
    seat = now else return true
    seat.refund is none or not has_both_confirmations(seat)
  })

  kept_one_outcome = tx.keeps_rule("no seat is both paid and refunded", one_outcome)
  proved require kept_one_outcome

  true_reason = seats.all_changes(before.seats, (_, was, now) => {
    refund = now?.refund else return true
    seat = was else return false
    is_overdue = seat.booking is some(booking) and tx.now >= booking.deadline
    match refund {
      :canceled => {
        is_before_play(tx, seat)
          and (tx.user_id == seat.terms.designer
            or tx.user_id == seat.terms.host
            or may_step_in(tx, seat))
      }
      :too_few => before.is_short(tx, seat.session) and not has_record(seat)
      :unfilled => seat.booking is none and tx.now >= seat.terms.starts
      :no_show => is_overdue and attendance_of(seat) == :absent
      :no_feedback => is_overdue and feedback_of(seat) is :missing | :rejected(_, _)
      :ruling => is_disputed(seat) and winner_of(now) == :designer
    }
  })

  kept_true_reason = tx.keeps_rule("the reason for a refund is true", true_reason)
  proved require kept_true_reason
}

// The caller is the admin, and the seat's designer or host is disabled.
fn may_step_in(tx: Tx, seat: Seat) -> Bool {
  tx.role >= access.admin_role
    and (tx.members.get(seat.terms.designer)?.disabled == true
      or tx.members.get(seat.terms.host)?.disabled == true)
}
