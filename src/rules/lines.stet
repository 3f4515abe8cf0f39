// The rules about waiting lists. Those that use `guard_rule` are checked, but not proved.
part of state

fn line_rules(before: State, after: State, edit tx: Tx) {
  State { sessions, seats, spots, .. } = after

  joins_at_back = spots.all_changes(before.spots, ((session, number), was, now) => {
    spot = now else return true
    if was is some(earlier) {
      return spot.member == earlier.member
        and follows_session(after, session, earlier.terms, spot.terms)
    }

    ahead = before.spots.all().under(session).to_list()
    spot.member == tx.user_id
      and sessions.get(session)?.terms == spot.terms
      and ahead.all(((key, other)) => key.1 < number and other.member != spot.member)
  })

  kept_joins_at_back =
    tx.keeps_rule("a member joins a line themselves, once, and at the back", joins_at_back)
  proved require kept_joins_at_back

  in_turn = seats.all_changes(before.seats, (_, was, now) => {
    seat = now else return true
    if was is none or was?.booking?.tester == seat.booking?.tester { return true }
    line = before.spots.all().under(seat.session).values()
    next = line.first_where(spot => before.could_take(tx, spot.member, seat.terms))
    if was?.booking is none { next is none } else { seat.booking?.tester == next?.member }
  })

  tx.guard_rule("a seat goes to the first in line who could take it", in_turn)

  keeps_spot = spots.all_changes(before.spots, ((session, number), was, now) => {
    Spot { member, terms } = was else return true
    now?.member == member
      or member == tx.user_id
      or tx.now >= terms.starts
      or sessions.get(session)?.is_canceled == true
      or gets_seat(before, after, member, terms.prototype)
      or (not before.could_take(tx, member, terms) and reaches_spot(before, after, session, number))
  })

  tx.guard_rule("nobody loses their spot without a reason", keeps_spot)
}

// Whether they could sign in and take an open seat on these terms.
fn State.could_take(self, tx: Tx, member: Str, terms: Terms) -> Bool {
  hosted = @sessions.all_with_key(it => it.hosting, (member, terms.prototype)).values()
  tx.members.get(member)?.disabled != true
    and member != terms.designer
    and member != terms.host
    and has_first_credits(@accounts.get(member))
    and @seats.count_by(it => it.owing_feedback, member) < 10
    and hosted.all(session => session.terms.starts > terms.starts)
    and not @judgments.has((member, terms.prototype))
    and @is_new_to(member, terms)
}

fn State.is_new_to(self, member: Str, terms: Terms) -> Bool {
  earlier = @assignments.get((member, terms.prototype)) else return true
  earlier.revision == terms.revision
    and @seats.get(earlier.seat) is some(seat)
    and (seat.booking?.tester != member or was_canceled(seat))
}

fn gets_seat(before: State, after: State, member: Str, prototype: Str) -> Bool {
  id = after.assignments.get((member, prototype))?.seat else return false
  newly_seated(before.seats.get(id), after.seats.get(id)) == member
}

// Whether a seat at the session is left in this change, and goes to nobody ahead of that spot.
fn reaches_spot(before: State, after: State, session: Str, number: Int) -> Bool {
  line = before.spots.all().under(session).to_list()
  before.seats.all_with_key(it => it.session, session).keys().any(id => {
    (old_tester, new_tester) =
      (before.seats.get(id)?.booking?.tester, after.seats.get(id)?.booking?.tester)
    old_tester is not none
      and new_tester != old_tester
      and line.all(((key, spot)) => key.1 >= number or new_tester != spot.member)
  })
}
