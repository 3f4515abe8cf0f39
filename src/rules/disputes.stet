// The rules about disputes and their rulings.
part of state

fn dispute_rules(before: State, after: State, edit tx: Tx) {
  State { seats, .. } = after

  outsider_decides = seats.all_changes(before.seats, (_, was, now) => {
    seat = now else return true
    not is_disputed(was)
      or (is_disputed(seat) and not is_settled(seat))
      or is_outside_moderator(tx, seat)
  })

  kept_outsider_decides =
    tx.keeps_rule("only an outside moderator ends a dispute", outsider_decides)
  proved require kept_outsider_decides

  party_disputes = seats.all_changes(before.seats, (_, was, now) => {
    dispute = dispute_of(now) else return true
    raiser = match dispute.raised_by {
      :tester => was?.booking?.tester
      :designer => was?.terms.designer
    }

    not has_new_dispute(was, now) or (raiser == tx.user_id and dispute.ruling is none)
  })

  kept_party_disputes =
    tx.keeps_rule("only its tester or its designer disputes a seat", party_disputes)
  proved require kept_party_disputes

  dispute_stays = seats.all_changes(before.seats, (_, was, now) => {
    if has_new_dispute(was, now) {
      return earlier_dispute_of(was) is none and earlier_dispute_of(now) == dispute_of(was)
    }

    earlier = dispute_of(was) else return true
    dispute_of(now) is some(dispute)
      and dispute.raised_by == earlier.raised_by
      and dispute.reason == earlier.reason
      and (earlier.ruling is none or dispute.ruling == earlier.ruling)
      and earlier_dispute_of(now) == earlier_dispute_of(was)
  })

  kept_dispute_stays = tx.keeps_rule("a dispute and its ruling stay on record", dispute_stays)
  proved require kept_dispute_stays

  one_each = seats.all_changes(before.seats, (_, was, now) => {
    not has_new_dispute(was, now)
      or (not is_disputed(was) and dispute_of(now)?.raised_by != dispute_of(was)?.raised_by)
  })

  kept_one_each = tx.keeps_rule("each side disputes a seat once, and one at a time", one_each)
  proved require kept_one_each

  follows_ruling = seats.all_changes(before.seats, (_, was, now) => {
    if not is_disputed(was) { return true }
    is_unreviewed = feedback_of(now) == feedback_of(was) or feedback_of(now) is :submitted(_)
    is_unreviewed and match winner_of(now) {
      none => now?.refund is none and attendance_of(now) == attendance_of(was)
      some(:tester) => {
        now?.refund is none and has_attended(now) and feedback_of(now) is not :rejected(_, _)
      }
      some(:designer) => now?.refund == :ruling and attendance_of(now) == attendance_of(was)
    }
  })

  kept_follows_ruling =
    tx.keeps_rule("a disputed seat waits for its ruling, and then follows it", follows_ruling)
  proved require kept_follows_ruling
}

fn disputes_so_far(seat: Seat?) -> Int {
  (if dispute_of(seat) is none { 0 } else { 1 })
    + (if earlier_dispute_of(seat) is none { 0 } else { 1 })
}

fn has_new_dispute(was: Seat?, now: Seat?) -> Bool { disputes_so_far(now) > disputes_so_far(was) }
