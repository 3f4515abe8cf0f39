// The rules about a seat's attendance and feedback.
part of state

fn confirmation_rules(before: State, after: State, edit tx: Tx) {
  State { seats, .. } = after

  stays_confirmed = seats.all_changes(before.seats, (_, was, now) => {
    (not has_attended(was) or has_attended(now))
      and (not has_good_feedback(was) or feedback_of(now) == feedback_of(was))
  })

  kept_stays_confirmed = tx.keeps_rule("a confirmation is never taken back", stays_confirmed)
  proved require kept_stays_confirmed

  host_confirms = seats.all_changes(before.seats, (_, was, now) => {
    seat = now else return true
    has_attended(was)
      or not has_attended(seat)
      or tx.user_id == seat.terms.host
      or (is_disputed(was) and is_outside_moderator(tx, seat))
  })

  kept_host_confirms = tx.keeps_rule("only the host or a ruling confirms attendance", host_confirms)
  proved require kept_host_confirms

  host_marks_absent = seats.all_changes(before.seats, (_, was, now) => {
    attendance_of(now) == attendance_of(was)
      or has_attended(now)
      or (attendance_of(now) == :absent and now?.terms.host == tx.user_id)
  })

  kept_host_marks_absent =
    tx.keeps_rule("only the host reports an absence, and nobody erases it", host_marks_absent)
  proved require kept_host_marks_absent

  // A moderator's verdict is on the words that the tester sent, so it can't change them.
  tester_writes = seats.all_changes(before.seats, (_, was, now) => {
    report_of(now) == report_of(was)
      or (was?.booking?.tester == tx.user_id
        and feedback_of(was) is :missing | :rejected(_, _)
        and feedback_of(now) is :submitted(_))
  })

  kept_tester_writes =
    tx.keeps_rule("only its tester writes feedback, and only while it's owed", tester_writes)
  proved require kept_tester_writes

  // With the rule above, this means that a version of a seat's feedback has only ever one text.
  counts_rewrites = seats.all_changes(before.seats, (_, was, now) => {
    booking = now?.booking else return true
    earlier = kept_booking(was, now) else return booking.feedback_version == 1
    is_rewrite = earlier.tester == tx.user_id
      and earlier.feedback is :rejected(_, _)
      and booking.feedback is :submitted(_)
    booking.feedback_version == earlier.feedback_version + (if is_rewrite { 1 } else { 0 })
  })

  kept_counts_rewrites = tx.keeps_rule("feedback's version counts its rewrites", counts_rewrites)
  proved require kept_counts_rewrites

  outsider_reviews = seats.all_changes(before.seats, (_, was, now) => {
    seat = now else return true
    feedback_of(now) == feedback_of(was)
      or feedback_of(now) is :missing | :submitted(_)
      or (feedback_of(was) is :submitted(_) and is_outside_moderator(tx, seat))
  })

  kept_outsider_reviews =
    tx.keeps_rule("only an outside moderator reviews feedback, once it's sent", outsider_reviews)
  proved require kept_outsider_reviews

  stays_rejected = seats.all_changes(before.seats, (_, was, now) => {
    feedback_of(was) is not :rejected(_, _)
      or feedback_of(now) is :rejected(_, _)
      or was?.booking?.tester == tx.user_id
      or (is_disputed(was) and winner_of(now) == :tester)
  })

  kept_stays_rejected =
    tx.keeps_rule("only its tester or a ruling for them reopens feedback", stays_rejected)
  proved require kept_stays_rejected

  played_first = seats.all_changes(before.seats, (_, was, now) => {
    not has_record(now) or has_record(was) or (was is some(seat) and tx.now >= seat.terms.starts)
  })

  kept_played_first = tx.keeps_rule("nothing is recorded before a session starts", played_first)
  proved require kept_played_first
}

fn report_of(seat: Seat?) -> Report? {
  match feedback_of(seat) {
    :missing => none
    :submitted(report) | :confirmed(report) | :rejected(report, _) => report
  }
}
