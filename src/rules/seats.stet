// The rules about who holds a seat, and for how long.
part of state

fn seat_rules(before: State, after: State, edit tx: Tx) {
  State { seats, assignments, .. } = after

  own_bookings = seats.all_changes(before.seats, (id, was, now) => {
    (old_tester, new_tester) = (was?.booking?.tester, now?.booking?.tester)
    if old_tester == new_tester { return true }
    seat = now else return false
    tester = new_tester else return old_tester == tx.user_id
    has_asked = if old_tester is none {
      tester == tx.user_id
    } else {
      old_tester == tx.user_id and before.waits_at(tester, seat.session)
    }

    has_asked and assignments.get((tester, seat.terms.prototype))?.seat == id
  })

  kept_own_bookings = tx.keeps_rule("only its tester takes or leaves a seat", own_bookings)
  proved require kept_own_bookings

  only_strangers = seats.all_changes(before.seats, (_, was, now) => {
    seat = now else return true
    tester = seat.booking?.tester else return true
    if was?.booking?.tester == tester {
      was?.terms.host == seat.terms.host or tester != seat.terms.host
    } else {
      tester != seat.terms.designer and tester != seat.terms.host
    }
  })

  kept_only_strangers = tx.keeps_rule("no designer or host is their own tester", only_strangers)
  proved require kept_only_strangers

  seated_in_time = seats.all_changes(before.seats, (_, was, now) => {
    was?.booking?.tester == now?.booking?.tester or is_before_play(tx, was)
  })

  kept_seated_in_time =
    tx.keeps_rule("a seat is taken or left only before its session starts", seated_in_time)
  proved require kept_seated_in_time

  stays_settled = seats.all_old_rows(before.seats, seat => not is_settled(seat))
  kept_stays_settled = tx.keeps_rule("a settled seat never changes", stays_settled)
  proved require kept_stays_settled

  time_to_answer = seats.all_changes(before.seats, (_, was, now) => {
    seat = now else return true
    booking = seat.booking else return true
    earlier = kept_booking(was, now) else return booking.deadline >= seat.terms.starts + 168h
    is_setback = (booking.attendance == :absent and earlier.attendance != :absent)
      or (booking.feedback is :rejected(_, _) and earlier.feedback is not :rejected(_, _))
      or (is_testers_move(booking) and not is_testers_move(earlier))
      or (is_disputed(was) and not is_disputed(seat) and not is_settled(seat))
    booking.deadline >= earlier.deadline and (not is_setback or booking.deadline >= tx.now + 168h)
  })

  kept_time_to_answer = tx.keeps_rule("a tester has a week for each move", time_to_answer)
  proved require kept_time_to_answer
}

fn State.waits_at(self, member: Str, session: Str) -> Bool {
  @spots.all().under(session).values().any(spot => spot.member == member)
}
