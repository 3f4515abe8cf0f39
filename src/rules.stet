// The rules that every change to the stored data has to follow, whichever route or job makes it.
// Each is proved, and is also checked as a change is saved.
part of state

pub State is saved_state.Stored {
  keeps_members = true

  fn rules(before: State, after: State, edit tx: Tx) {
    // A new table won't compile until it's listed here.
    State { accounts, prototypes, revisions, sessions, seats, assignments, judgments, places } =
      after

    // ## Credits

    accounts_stay = accounts.all_changes(before.accounts, (_, _, account) => account is not none)
    kept_accounts_stay = tx.keeps_rule("an account is never closed", accounts_stay)
    proved require kept_accounts_stay

    welcomed_once = accounts.all_changes(before.accounts, (_, was, now) => {
      (old_grant, new_grant) = (was?.granted else 0, now?.granted else 0)
      new_grant == old_grant
        or (old_grant == 0 and new_grant == 5 and tx.role >= access.moderator_role)
    })

    kept_welcomed_once = tx.keeps_rule("only a moderator grants credits, and once", welcomed_once)
    proved require kept_welcomed_once

    no_overdraft = accounts.all_changes(before.accounts, (_, was, now) => {
      unspent(now) >= 0 or unspent(now) >= unspent(was)
    })

    kept_no_overdraft = tx.keeps_rule("nobody spends what's held or isn't theirs", no_overdraft)
    proved require kept_no_overdraft

    held_adds_up = seats.totals_match(
      before.seats,
      key: seat => seat.terms.designer,
      amount: seat => if is_settled(seat) { 0 } else { 1 },
      totals: accounts,
      totals_before: before.accounts,
      total: account => account.held,
    )
    kept_held_adds_up = tx.keeps_rule("one credit is held for each unsettled seat", held_adds_up)
    proved require kept_held_adds_up

    earned_adds_up = seats.totals_match(
      before.seats,
      key: seat => seat.booking?.tester else "",
      amount: seat => if has_both_confirmations(seat) { 1 } else { 0 },
      totals: accounts,
      totals_before: before.accounts,
      total: account => account.earned,
    )
    kept_earned_adds_up =
      tx.keeps_rule("a tester earns one credit per confirmed seat", earned_adds_up)
    proved require kept_earned_adds_up

    spent_adds_up = seats.totals_match(
      before.seats,
      key: seat => seat.terms.designer,
      amount: seat => if has_both_confirmations(seat) { 1 } else { 0 },
      totals: accounts,
      totals_before: before.accounts,
      total: account => account.spent,
    )
    kept_spent_adds_up =
      tx.keeps_rule("a designer spends one credit per confirmed seat", spent_adds_up)
    proved require kept_spent_adds_up

    // ## Rulebooks

    own_prototypes = prototypes.all_changes(before.prototypes, (_, was, now) => {
      now?.designer == tx.user_id and (was is none or was?.designer == tx.user_id)
    })

    kept_own_prototypes = tx.keeps_rule("a prototype stays its designer's", own_prototypes)
    proved require kept_own_prototypes

    only_added = revisions.all_changes(before.revisions, ((prototype, _), was, now) => {
      was is none and now?.owner == tx.user_id and prototypes.get(prototype)?.designer == tx.user_id
    })

    kept_only_added =
      tx.keeps_rule("only its designer adds a revision, and it never changes", only_added)
    proved require kept_only_added

    one_revision = assignments.all_changes(before.assignments, ((tester, prototype), was, now) => {
      now is some(assignment)
        and (was is none or was?.revision == assignment.revision)
        and seats.get(assignment.seat) is some(seat)
        and seat.booking?.tester == tester
        and seat.terms.prototype == prototype
        and seat.terms.revision == assignment.revision
    })

    kept_one_revision =
      tx.keeps_rule("a tester is assigned their seat's revision, and never another", one_revision)
    proved require kept_one_revision

    // A tester can only take the seat that their assignment names, so it's enough to limit when
    // that may move to another.
    one_seat = assignments.all_changes(before.assignments, ((tester, _), was, _) => {
      earlier = was else return true
      last_seat = before.seats.get(earlier.seat) else return true
      last_seat.booking?.tester != tester or was_canceled(last_seat)
    })

    kept_one_seat = tx.keeps_rule("a tester has one seat for a game", one_seat)
    proved require kept_one_seat

    // ## Sessions

    own_sessions = sessions.all_changes(before.sessions, (_, was, now) => {
      now is some(session)
        and if was is some(earlier) {
          match_but_for_host(session.terms, earlier.terms)
        } else {
          session.terms.designer == tx.user_id
            and prototypes.get(session.terms.prototype)?.designer == tx.user_id
        }
    })

    kept_own_sessions =
      tx.keeps_rule("only its designer offers a game, and only the host may change", own_sessions)
    proved require kept_own_sessions

    within_quota = sessions.all_changes(before.sessions, (_, was, _) => {
      was is not none
        or sessions.count_by(it => it.designer, tx.user_id)
          <= sessions_allowed(before.accounts.get(tx.user_id))
    })

    kept_within_quota =
      tx.keeps_rule("nobody offers more sessions than their spending allows", within_quota)
    proved require kept_within_quota

    canceled_whole = sessions.all_changes(before.sessions, (id, was, now) => {
      if was?.is_canceled == true { return now?.is_canceled == true }
      now?.is_canceled != true
        or seats.all_with_key(it => it.session, id).values().all(seat => was_canceled(seat))
    })

    kept_canceled_whole =
      tx.keeps_rule("a session is canceled with all its seats, and for good", canceled_whole)
    proved require kept_canceled_whole

    seats_keep_terms = seats.all_changes(before.seats, (_, was, now) => {
      now is some(seat)
        and if was is some(earlier) {
          seat.session == earlier.session
            and follows_session(after, seat.session, earlier.terms, seat.terms)
        } else {
          seat.terms.designer == tx.user_id and sessions.get(seat.session)?.terms == seat.terms
        }
    })

    kept_seats_keep_terms = tx.keeps_rule("a seat keeps its session's terms", seats_keep_terms)
    proved require kept_seats_keep_terms

    // ## Hosts

    designer_names_host = sessions.all_changes(before.sessions, (id, was, now) => {
      earlier = was else return true
      now?.terms.host == earlier.terms.host
        or (tx.user_id == earlier.terms.designer
          and tx.now < earlier.terms.starts
          and not earlier.is_canceled
          and not before.is_short(tx, id))
    })

    named_before_play = seats.all_changes(before.seats, (_, was, now) => {
      was is none or now?.terms.host == was?.terms.host or is_before_play(tx, was)
    })

    kept_designer_names_host = tx.keeps_rule(
      "only its designer changes a session's host, and only before it starts",
      designer_names_host and named_before_play,
    )
    proved require kept_designer_names_host

    // The rules below ask a seat who its host is.
    host_replaced = sessions.all_changes(before.sessions, (id, was, now) => {
      host = now?.terms.host
      was is none
        or was?.terms.host == host
        or seats.all_with_key(it => it.session, id).values().all(seat => seat.terms.host == host)
    })

    kept_host_replaced = tx.keeps_rule("a replaced host keeps none of its seats", host_replaced)
    proved require kept_host_replaced

    // ## Seats

    own_bookings = seats.all_changes(before.seats, (id, was, now) => {
      (old_tester, new_tester) = (was?.booking?.tester, now?.booking?.tester)
      if old_tester == new_tester { return true }
      seat = now else return false
      tester = new_tester else return old_tester == tx.user_id
      has_asked = if old_tester is none {
        tester == tx.user_id
      } else {
        old_tester == tx.user_id and before.waits_at(tester, seat.session)
      }

      has_asked and assignments.get((tester, seat.terms.prototype))?.seat == id
    })

    kept_own_bookings = tx.keeps_rule("only its tester takes or leaves a seat", own_bookings)
    proved require kept_own_bookings

    only_strangers = seats.all_changes(before.seats, (_, was, now) => {
      seat = now else return true
      tester = seat.booking?.tester else return true
      if was?.booking?.tester == tester {
        was?.terms.host == seat.terms.host or tester != seat.terms.host
      } else {
        tester != seat.terms.designer and tester != seat.terms.host
      }
    })

    kept_only_strangers = tx.keeps_rule("no designer or host is their own tester", only_strangers)
    proved require kept_only_strangers

    stays_settled = seats.all_old_rows(before.seats, seat => not is_settled(seat))
    kept_stays_settled = tx.keeps_rule("a settled seat never changes", stays_settled)
    proved require kept_stays_settled

    one_outcome = seats.all_changes(before.seats, (_, _, now) => {
      seat = now else return true
      seat.refund is none or not has_both_confirmations(seat)
    })

    kept_one_outcome = tx.keeps_rule("no seat is both paid and refunded", one_outcome)
    proved require kept_one_outcome

    host_confirms = seats.all_changes(before.seats, (_, was, now) => {
      seat = now else return true
      has_attended(was)
        or not has_attended(seat)
        or tx.user_id == seat.terms.host
        or (is_disputed(was) and is_outside_moderator(tx, seat))
    })

    kept_host_confirms =
      tx.keeps_rule("only the host or a ruling confirms attendance", host_confirms)
    proved require kept_host_confirms

    outsider_decides = seats.all_changes(before.seats, (_, was, now) => {
      seat = now else return true
      not is_disputed(was)
        or (is_disputed(seat) and not is_settled(seat))
        or is_outside_moderator(tx, seat)
    })

    kept_outsider_decides =
      tx.keeps_rule("only an outside moderator ends a dispute", outsider_decides)
    proved require kept_outsider_decides

    // ## A tester's protection

    time_to_answer = seats.all_changes(before.seats, (_, was, now) => {
      seat = now else return true
      booking = seat.booking else return true
      earlier = kept_booking(was, now) else return booking.deadline >= seat.terms.starts + 168h
      is_setback = (booking.attendance == :absent and earlier.attendance != :absent)
        or (booking.feedback is :rejected(_, _) and earlier.feedback is not :rejected(_, _))
        or (is_testers_move(booking) and not is_testers_move(earlier))
        or (is_disputed(was) and not is_disputed(seat) and not is_settled(seat))
      booking.deadline >= earlier.deadline and (not is_setback or booking.deadline >= tx.now + 168h)
    })

    kept_time_to_answer = tx.keeps_rule("a tester has a week for each move", time_to_answer)
    proved require kept_time_to_answer

    // ## Attendance and feedback

    stays_confirmed = seats.all_changes(before.seats, (_, was, now) => {
      (not has_attended(was) or has_attended(now))
        and (not has_good_feedback(was) or feedback_of(now) == feedback_of(was))
    })

    kept_stays_confirmed = tx.keeps_rule("a confirmation is never taken back", stays_confirmed)
    proved require kept_stays_confirmed

    host_marks_absent = seats.all_changes(before.seats, (_, was, now) => {
      attendance_of(now) == attendance_of(was)
        or has_attended(now)
        or (attendance_of(now) == :absent and now?.terms.host == tx.user_id)
    })

    kept_host_marks_absent =
      tx.keeps_rule("only the host reports an absence, and nobody erases it", host_marks_absent)
    proved require kept_host_marks_absent

    // A moderator's verdict is on the words that the tester sent, so it can't change them.
    tester_writes = seats.all_changes(before.seats, (_, was, now) => {
      report_of(now) == report_of(was)
        or (was?.booking?.tester == tx.user_id
          and feedback_of(was) is :missing | :rejected(_, _)
          and feedback_of(now) is :submitted(_))
    })

    kept_tester_writes =
      tx.keeps_rule("only its tester writes feedback, and only while it's owed", tester_writes)
    proved require kept_tester_writes

    // With the rule above, this means that a version of a seat's feedback has only ever one text.
    counts_rewrites = seats.all_changes(before.seats, (_, was, now) => {
      booking = now?.booking else return true
      earlier = kept_booking(was, now) else return booking.feedback_version == 1
      is_rewrite = earlier.tester == tx.user_id
        and earlier.feedback is :rejected(_, _)
        and booking.feedback is :submitted(_)
      booking.feedback_version == earlier.feedback_version + (if is_rewrite { 1 } else { 0 })
    })

    kept_counts_rewrites = tx.keeps_rule("feedback's version counts its rewrites", counts_rewrites)
    proved require kept_counts_rewrites

    outsider_reviews = seats.all_changes(before.seats, (_, was, now) => {
      seat = now else return true
      feedback_of(now) == feedback_of(was)
        or feedback_of(now) is :missing | :submitted(_)
        or (feedback_of(was) is :submitted(_) and is_outside_moderator(tx, seat))
    })

    kept_outsider_reviews =
      tx.keeps_rule("only an outside moderator reviews feedback, once it's sent", outsider_reviews)
    proved require kept_outsider_reviews

    stays_rejected = seats.all_changes(before.seats, (_, was, now) => {
      feedback_of(was) is not :rejected(_, _)
        or feedback_of(now) is :rejected(_, _)
        or was?.booking?.tester == tx.user_id
        or (is_disputed(was) and winner_of(now) == :tester)
    })

    kept_stays_rejected =
      tx.keeps_rule("only its tester or a ruling for them reopens feedback", stays_rejected)
    proved require kept_stays_rejected

    // ## Disputes

    party_disputes = seats.all_changes(before.seats, (_, was, now) => {
      dispute = dispute_of(now) else return true
      raiser = match dispute.raised_by {
        :tester => was?.booking?.tester
        :designer => was?.terms.designer
      }

      not has_new_dispute(was, now) or (raiser == tx.user_id and dispute.ruling is none)
    })

    kept_party_disputes =
      tx.keeps_rule("only its tester or its designer disputes a seat", party_disputes)
    proved require kept_party_disputes

    dispute_stays = seats.all_changes(before.seats, (_, was, now) => {
      if has_new_dispute(was, now) {
        return earlier_dispute_of(was) is none and earlier_dispute_of(now) == dispute_of(was)
      }

      earlier = dispute_of(was) else return true
      dispute_of(now) is some(dispute)
        and dispute.raised_by == earlier.raised_by
        and dispute.reason == earlier.reason
        and (earlier.ruling is none or dispute.ruling == earlier.ruling)
        and earlier_dispute_of(now) == earlier_dispute_of(was)
    })

    kept_dispute_stays = tx.keeps_rule("a dispute and its ruling stay on record", dispute_stays)
    proved require kept_dispute_stays

    one_each = seats.all_changes(before.seats, (_, was, now) => {
      not has_new_dispute(was, now)
        or (not is_disputed(was) and dispute_of(now)?.raised_by != dispute_of(was)?.raised_by)
    })

    kept_one_each = tx.keeps_rule("each side disputes a seat once, and one at a time", one_each)
    proved require kept_one_each

    follows_ruling = seats.all_changes(before.seats, (_, was, now) => {
      if not is_disputed(was) { return true }
      is_unreviewed = feedback_of(now) == feedback_of(was) or feedback_of(now) is :submitted(_)
      is_unreviewed and match winner_of(now) {
        none => now?.refund is none and attendance_of(now) == attendance_of(was)
        some(:tester) => {
          now?.refund is none and has_attended(now) and feedback_of(now) is not :rejected(_, _)
        }
        some(:designer) => now?.refund == :ruling and attendance_of(now) == attendance_of(was)
      }
    })

    kept_follows_ruling =
      tx.keeps_rule("a disputed seat waits for its ruling, and then follows it", follows_ruling)
    proved require kept_follows_ruling

    // ## Rejections

    rejections_recorded = seats.all_changes(before.seats, (_, was, now) => {
      earlier = kept_booking(was, now) else return true
      if earlier.feedback is :rejected(_, _) or feedback_of(now) is not :rejected(_, _) {
        return now?.booking?.rejections == earlier.rejections
      }

      rejection = Rejection { moderator: tx.user_id, version: earlier.feedback_version }
      now?.booking?.rejections == earlier.rejections + [rejection]
    })

    kept_rejections_recorded =
      tx.keeps_rule("each rejection goes on record, for good", rejections_recorded)
    proved require kept_rejections_recorded

    second_opinion = seats.all_changes(before.seats, (_, was, now) => {
      seat = was else return true
      if not is_judged(was, now) { return true }
      if is_disputed(seat) {
        not has_rejected_any(tx.user_id, seat)
      } else {
        not has_rejected_current(tx.user_id, seat)
      }
    })

    kept_second_opinion = tx.keeps_rule(
      "nobody rules on their own rejection, or judges that version again",
      second_opinion,
    )
    proved require kept_second_opinion

    // ## The start of a session

    seated_in_time = seats.all_changes(before.seats, (_, was, now) => {
      was?.booking?.tester == now?.booking?.tester or is_before_play(tx, was)
    })

    kept_seated_in_time =
      tx.keeps_rule("a seat is taken or left only before its session starts", seated_in_time)
    proved require kept_seated_in_time

    played_first = seats.all_changes(before.seats, (_, was, now) => {
      not has_record(now) or has_record(was) or (was is some(seat) and tx.now >= seat.terms.starts)
    })

    kept_played_first = tx.keeps_rule("nothing is recorded before a session starts", played_first)
    proved require kept_played_first

    // ## Refunds

    true_reason = seats.all_changes(before.seats, (_, was, now) => {
      refund = now?.refund else return true
      seat = was else return false
      is_overdue = seat.booking is some(booking) and tx.now >= booking.deadline
      match refund {
        :canceled => {
          is_before_play(tx, seat)
            and (tx.user_id == seat.terms.designer
              or tx.user_id == seat.terms.host
              or may_step_in(tx, seat))
        }
        :too_few => before.is_short(tx, seat.session) and not has_record(seat)
        :unfilled => seat.booking is none and tx.now >= seat.terms.starts
        :no_show => is_overdue and attendance_of(seat) == :absent
        :no_feedback => is_overdue and feedback_of(seat) is :missing | :rejected(_, _)
        :ruling => is_disputed(seat) and winner_of(now) == :designer
      }
    })

    kept_true_reason = tx.keeps_rule("the reason for a refund is true", true_reason)
    proved require kept_true_reason

    // ## Blindness

    writes_first = seats.all_changes(before.seats, (_, was, now) => {
      seat = now else return true
      if not is_judged(was, now) { return true }
      own_seats = before.seats.all_with_key(it => it.tester, tx.user_id).values()
      own_seats.all(own => not awaits_first_feedback(own, seat.terms.prototype))
    })

    kept_writes_first =
      tx.keeps_rule("nobody judges a game while they owe their first feedback on it", writes_first)
    proved require kept_writes_first

    judges_recorded = seats.all_changes(before.seats, (_, was, now) => {
      seat = now else return true
      not is_judged(was, now) or judgments.has((tx.user_id, seat.terms.prototype))
    })

    kept_judges_recorded = tx.keeps_rule("whoever judges a game goes on record", judges_recorded)
    proved require kept_judges_recorded

    only_judges = judgments.all_changes(before.judgments, ((member, prototype), _, now) => {
      id = now?.seat else return false
      member == tx.user_id
        and seats.get(id)?.terms.prototype == prototype
        and is_judged(before.seats.get(id), seats.get(id))
    })

    kept_only_judges =
      tx.keeps_rule("only a game's judges are on record, and for good", only_judges)
    proved require kept_only_judges

    no_insiders = seats.all_changes(before.seats, (_, was, now) => {
      Terms { prototype, starts, .. } = now?.terms else return true
      tester = newly_seated(was, now) else return true
      hosted = before.sessions.all_with_key(it => it.hosting, (tester, prototype)).values()
      hosted.all(session => session.terms.starts > starts)
        and not before.judgments.has((tester, prototype))
    })

    kept_no_insiders = tx.keeps_rule("no earlier host or judge of a game takes a seat", no_insiders)
    proved require kept_no_insiders

    // This is the rule above in the other order. It reads the seats as they are after the change,
    // so that one change can't do both.
    no_seated_hosts = sessions.all_changes(before.sessions, (_, was, now) => {
      Terms { host, prototype, starts, .. } = now?.terms else return true
      if was?.terms.host == host { return true }
      held = seats.all_with_key(it => it.testing, (host, prototype)).values()
      held.all(seat => seat.terms.starts < starts)
    })

    kept_no_seated_hosts = tx.keeps_rule(
      "no tester is named to host their game before they've tested it",
      no_seated_hosts,
    )
    proved require kept_no_seated_hosts

    // ## Strangers

    testers_welcomed = seats.all_changes(before.seats, (_, was, now) => {
      tester = newly_seated(was, now) else return true
      has_first_credits(before.accounts.get(tester))
    })

    designers_welcomed = revisions.all_changes(before.revisions, (_, _, _) => {
      has_first_credits(before.accounts.get(tx.user_id))
    })

    kept_welcomed_first = tx.keeps_rule(
      "only a welcomed member takes a seat or stores a rulebook",
      testers_welcomed and designers_welcomed,
    )
    proved require kept_welcomed_first

    // ## Lines

    joins_at_back = places.all_changes(before.places, ((session, number), was, now) => {
      place = now else return true
      if was is some(earlier) {
        return place.member == earlier.member
          and follows_session(after, session, earlier.terms, place.terms)
      }

      ahead = before.places.all().under(session).to_list()
      place.member == tx.user_id
        and sessions.get(session)?.terms == place.terms
        and ahead.all(((key, other)) => key.1 < number and other.member != place.member)
    })

    kept_joins_at_back =
      tx.keeps_rule("a member joins a line themselves, once, and at the back", joins_at_back)
    proved require kept_joins_at_back

    in_turn = seats.all_changes(before.seats, (_, was, now) => {
      seat = now else return true
      if was is none or was?.booking?.tester == seat.booking?.tester { return true }
      line = before.places.all().under(seat.session).values()
      next = line.first_where(place => before.could_take(tx, place.member, seat.terms))
      if was?.booking is none { next is none } else { seat.booking?.tester == next?.member }
    })

    tx.guard_rule("a seat goes to the first in line who could take it", in_turn)

    keeps_place = places.all_changes(before.places, ((session, number), was, now) => {
      Place { member, terms } = was else return true
      now?.member == member
        or member == tx.user_id
        or tx.now >= terms.starts
        or sessions.get(session)?.is_canceled == true
        or gets_seat(before, after, member, terms.prototype)
        or (not before.could_take(tx, member, terms)
          and reaches_place(before, after, session, number))
    })

    tx.guard_rule("nobody loses their place without a reason", keeps_place)

    // ## The least number of testers

    decided_once = sessions.all_changes(before.sessions, (id, was, now) => {
      if was is none { return now?.minimum?.was_met != true }
      now?.minimum == was?.minimum
        or (was?.minimum is some(earlier)
          and now?.minimum == Minimum { ..earlier, was_met: true }
          and before.awaits_decision(tx, id)
          and not before.is_short(tx, id))
    })

    kept_decided_once =
      tx.keeps_rule("a session is on only by meeting its minimum, and for good", decided_once)
    proved require kept_decided_once

    decided_first = seats.all_changes(before.seats, (_, was, now) => {
      id = was?.session else return true
      if not before.awaits_decision(tx, id) { return true }
      if before.is_short(tx, id) {
        now?.refund == :too_few and sessions.get(id)?.is_canceled == true
      } else {
        sessions.get(id)?.minimum?.was_met == true
      }
    })

    kept_decided_first =
      tx.keeps_rule("once a decision is due, no seat changes without it", decided_first)
    proved require kept_decided_first
  }
}

// The rules have their own words for these, so that a slip elsewhere can't change them too.

fn unspent(account: Account?) -> Int {
  Account { granted, earned, spent, held, .. } = account else return 0
  (granted + earned) - (spent + held)
}

fn has_first_credits(account: Account?) -> Bool { (account?.granted else 0) > 0 }

fn sessions_allowed(account: Account?) -> Int { 100 + 10 * min(account?.spent else 0, 190) }

fn match_but_for_host(one: Terms, other: Terms) -> Bool { one == Terms { ..other, host: one.host } }

// Whether a copy of a session's terms is unchanged, or has only been given that session's host.
fn follows_session(after: State, session: Str, was: Terms, now: Terms) -> Bool {
  match_but_for_host(now, was)
    and (now.host == was.host or after.sessions.get(session)?.terms.host == now.host)
}

fn attendance_of(seat: Seat?) -> Attendance { seat?.booking?.attendance else :unreported }

fn feedback_of(seat: Seat?) -> Feedback { seat?.booking?.feedback else :missing }

fn report_of(seat: Seat?) -> Report? {
  match feedback_of(seat) {
    :missing => none
    :submitted(report) | :confirmed(report) | :rejected(report, _) => report
  }
}

fn has_attended(seat: Seat?) -> Bool { seat?.booking?.attendance is some(:confirmed) }

fn has_good_feedback(seat: Seat?) -> Bool { seat?.booking?.feedback is some(:confirmed(_)) }

fn has_both_confirmations(seat: Seat) -> Bool { has_attended(seat) and has_good_feedback(seat) }

fn is_settled(seat: Seat) -> Bool { has_both_confirmations(seat) or seat.refund is not none }

fn was_canceled(seat: Seat) -> Bool { seat.refund is some(:canceled | :too_few) }

fn is_disputed(seat: Seat?) -> Bool {
  seat?.booking?.dispute is some(dispute) and dispute.ruling is none
}

fn dispute_of(seat: Seat?) -> Dispute? { seat?.booking?.dispute }

fn earlier_dispute_of(seat: Seat?) -> Dispute? { seat?.booking?.earlier_dispute }

fn disputes_so_far(seat: Seat?) -> Int {
  (if dispute_of(seat) is none { 0 } else { 1 })
    + (if earlier_dispute_of(seat) is none { 0 } else { 1 })
}

fn has_new_dispute(was: Seat?, now: Seat?) -> Bool { disputes_so_far(now) > disputes_so_far(was) }

fn winner_of(seat: Seat?) -> Party? { dispute_of(seat)?.ruling?.winner }

fn has_record(seat: Seat?) -> Bool {
  attendance_of(seat) != :unreported
    or feedback_of(seat) is not :missing
    or dispute_of(seat) is not none
}

// The clock may have been set back, so a seat with anything on record counts as played.
fn is_before_play(tx: Tx, seat: Seat?) -> Bool {
  seat is some(offered) and tx.now < offered.terms.starts and not has_record(seat)
}

fn is_testers_move(booking: Booking) -> Bool {
  booking.attendance == :absent or booking.feedback is :missing | :rejected(_, _)
}

fn is_outside_moderator(tx: Tx, seat: Seat) -> Bool {
  tx.role >= access.moderator_role
    and tx.user_id != seat.terms.designer
    and tx.user_id != seat.terms.host
    and seat.booking?.tester != tx.user_id
}

// The caller is the admin, and the seat's designer or host is disabled.
fn may_step_in(tx: Tx, seat: Seat) -> Bool {
  tx.role >= access.admin_role
    and (tx.members.get(seat.terms.designer)?.disabled == true
      or tx.members.get(seat.terms.host)?.disabled == true)
}

// Whether this change confirms or rejects the seat's feedback, or rules on its dispute.
fn is_judged(was: Seat?, now: Seat?) -> Bool {
  (winner_of(now) is not none and winner_of(now) != winner_of(was))
    or (feedback_of(now) != feedback_of(was)
      and feedback_of(now) is :confirmed(_) | :rejected(_, _))
}

fn has_rejected_any(member: Str, seat: Seat) -> Bool {
  booking = seat.booking else return false
  booking.rejections.any(rejection => rejection.moderator == member)
}

fn has_rejected_current(member: Str, seat: Seat) -> Bool {
  booking = seat.booking else return false
  booking.rejections.has(Rejection { moderator: member, version: booking.feedback_version })
}

fn awaits_first_feedback(seat: Seat, prototype: Str) -> Bool {
  seat.terms.prototype == prototype and feedback_of(seat) is :missing and not is_settled(seat)
}

// Who takes the seat in this change, if anyone does.
fn newly_seated(was: Seat?, now: Seat?) -> Text? {
  if now?.booking?.tester == was?.booking?.tester { none } else { now?.booking?.tester }
}

// The booking as it was, unless the seat changes hands.
fn kept_booking(was: Seat?, now: Seat?) -> Booking? {
  if now?.booking?.tester == was?.booking?.tester { was?.booking } else { none }
}

fn State.waits_at(self, member: Str, session: Str) -> Bool {
  @places.all().under(session).values().any(place => place.member == member)
}

// Whether they could sign in and take an open seat on these terms.
fn State.could_take(self, tx: Tx, member: Str, terms: Terms) -> Bool {
  hosted = @sessions.all_with_key(it => it.hosting, (member, terms.prototype)).values()
  tx.members.get(member)?.disabled != true
    and member != terms.designer
    and member != terms.host
    and has_first_credits(@accounts.get(member))
    and @seats.count_by(it => it.owing_feedback, member) < 10
    and hosted.all(session => session.terms.starts > terms.starts)
    and not @judgments.has((member, terms.prototype))
    and @is_new_to(member, terms)
}

fn State.is_new_to(self, member: Str, terms: Terms) -> Bool {
  earlier = @assignments.get((member, terms.prototype)) else return true
  earlier.revision == terms.revision
    and @seats.get(earlier.seat) is some(seat)
    and (seat.booking?.tester != member or was_canceled(seat))
}

fn gets_seat(before: State, after: State, member: Str, prototype: Str) -> Bool {
  id = after.assignments.get((member, prototype))?.seat else return false
  newly_seated(before.seats.get(id), after.seats.get(id)) == member
}

// Whether a seat at the session is left in this change, and goes to nobody ahead of that place.
fn reaches_place(before: State, after: State, session: Str, number: Int) -> Bool {
  line = before.places.all().under(session).to_list()
  before.seats.all_with_key(it => it.session, session).keys().any(id => {
    (old_tester, new_tester) =
      (before.seats.get(id)?.booking?.tester, after.seats.get(id)?.booking?.tester)
    old_tester is not none
      and new_tester != old_tester
      and line.all(((key, place)) => key.1 >= number or new_tester != place.member)
  })
}

// Its time has come, and no decision has been saved.
fn State.awaits_decision(self, tx: Tx, id: Str) -> Bool {
  session = @sessions.get(id) else return false
  minimum = session.minimum else return false
  tx.now >= minimum.decide_at and not minimum.was_met and not session.is_canceled
}

fn State.is_short(self, tx: Tx, id: Str) -> Bool {
  needed = @sessions.get(id)?.minimum?.testers else return false
  @awaits_decision(tx, id) and @seats.count_by(it => it.taken, id) < needed
}
