// The rules about what bars a moderator from judging a seat, and the record that shows it.
part of state

fn judging_rules(before: State, after: State, edit tx: Tx) {
  State { seats, judgments, .. } = after

  rejections_recorded = seats.all_changes(before.seats, (_, was, now) => {
    earlier = kept_booking(was, now) else return true
    if earlier.feedback is :rejected(_, _) or feedback_of(now) is not :rejected(_, _) {
      return now?.booking?.rejections == earlier.rejections
    }

    rejection = Rejection { moderator: tx.user_id, version: earlier.feedback_version }
    now?.booking?.rejections == earlier.rejections + [rejection]
  })

  kept_rejections_recorded =
    tx.keeps_rule("each rejection goes on record, for good", rejections_recorded)
  proved require kept_rejections_recorded

  second_opinion = seats.all_changes(before.seats, (_, was, now) => {
    seat = was else return true
    if not is_judged(was, now) { return true }
    if is_disputed(seat) {
      not has_rejected_any(tx.user_id, seat)
    } else {
      not has_rejected_current(tx.user_id, seat)
    }
  })

  kept_second_opinion = tx.keeps_rule(
    "nobody rules on their own rejection, or judges that version again",
    second_opinion,
  )
  proved require kept_second_opinion

  writes_first = seats.all_changes(before.seats, (_, was, now) => {
    seat = now else return true
    if not is_judged(was, now) { return true }
    own_seats = before.seats.all_with_key(it => it.tester, tx.user_id).values()
    own_seats.all(own => not awaits_first_feedback(own, seat.terms.prototype))
  })

  kept_writes_first =
    tx.keeps_rule("nobody judges a game while they owe their first feedback on it", writes_first)
  proved require kept_writes_first

  judges_recorded = seats.all_changes(before.seats, (_, was, now) => {
    seat = now else return true
    not is_judged(was, now) or judgments.has((tx.user_id, seat.terms.prototype))
  })

  kept_judges_recorded = tx.keeps_rule("whoever judges a game goes on record", judges_recorded)
  proved require kept_judges_recorded

  only_judges = judgments.all_changes(before.judgments, ((member, prototype), _, now) => {
    id = now?.seat else return false
    member == tx.user_id
      and seats.get(id)?.terms.prototype == prototype
      and is_judged(before.seats.get(id), seats.get(id))
  })

  kept_only_judges = tx.keeps_rule("only a game's judges are on record, and for good", only_judges)
  proved require kept_only_judges
}

// Whether this change confirms or rejects the seat's feedback, or rules on its dispute.
fn is_judged(was: Seat?, now: Seat?) -> Bool {
  (winner_of(now) is not none and winner_of(now) != winner_of(was))
    or (feedback_of(now) != feedback_of(was)
      and feedback_of(now) is :confirmed(_) | :rejected(_, _))
}

fn has_rejected_any(member: Str, seat: Seat) -> Bool {
  booking = seat.booking else return false
  booking.rejections.any(rejection => rejection.moderator == member)
}

fn has_rejected_current(member: Str, seat: Seat) -> Bool {
  booking = seat.booking else return false
  booking.rejections.has(Rejection { moderator: member, version: booking.feedback_version })
}

fn awaits_first_feedback(seat: Seat, prototype: Str) -> Bool {
  seat.terms.prototype == prototype and feedback_of(seat) is :missing and not is_settled(seat)
}
