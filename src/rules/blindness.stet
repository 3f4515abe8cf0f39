// The rules about keeping those who know a game from testing it.
part of state

fn blindness_rules(before: State, after: State, edit tx: Tx) {
  State { sessions, seats, assignments, .. } = after

  // A tester can only take the seat that their assignment names, so it's enough to limit when
  // that may move to another.
  one_seat = assignments.all_changes(before.assignments, ((tester, _), was, _) => {
    earlier = was else return true
    last_seat = before.seats.get(earlier.seat) else return true
    last_seat.booking?.tester != tester or was_canceled(last_seat)
  })

  kept_one_seat = tx.keeps_rule("a tester has one seat for a game", one_seat)
  proved require kept_one_seat

  no_insiders = seats.all_changes(before.seats, (_, was, now) => {
    Terms { prototype, starts, .. } = now?.terms else return true
    tester = newly_seated(was, now) else return true
    hosted = before.sessions.all_with_key(it => it.hosting, (tester, prototype)).values()
    hosted.all(session => session.terms.starts > starts)
      and not before.judgments.has((tester, prototype))
  })

  kept_no_insiders = tx.keeps_rule("no earlier host or judge of a game takes a seat", no_insiders)
  proved require kept_no_insiders

  // This is the rule above in the other order. It reads the seats as they are after the change,
  // so that one change can't do both.
  no_seated_hosts = sessions.all_changes(before.sessions, (_, was, now) => {
    Terms { host, prototype, starts, .. } = now?.terms else return true
    if was?.terms.host == host { return true }
    held = seats.all_with_key(it => it.testing, (host, prototype)).values()
    held.all(seat => seat.terms.starts < starts)
  })

  kept_no_seated_hosts =
    tx.keeps_rule("no tester is named to host their game before they've tested it", no_seated_hosts)
  proved require kept_no_seated_hosts
}
