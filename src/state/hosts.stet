// Who hosts a session.
part of state

fn State.check_host(self, host: Str) {
  error.check(@accounts.has(host), "The host has to be a member's id.")
}

// The session's seats and its line have copies of its terms, so those get the new host too.
pub fn State.change_host(edit self, tx: Tx, id: Str, host: Str) {
  claim succeeds == (old self).is_valid_host_change(tx, id, host)
  claim if (old @sessions).row(id)?.terms.host == host { identical(self, old self) }
  claim identical(@accounts, old @accounts)
  claim if succeeds {
    @sessions.row(id)?.terms.host == host and @keeps_all_but_host(old self, id)
  }

  // Nobody else is left with a say as host over any of its seats.
  claim if succeeds and (old self).seats_match(id) {
    every key: Text {
      if @seats.row(key) is some(seat) and seat.session == id { seat.terms.host == host }
    }
  }

  @check_host_change(tx, id, host)
  if @session(id).terms.host == host { return }
  @check_not_later_tester(host, @session(id).terms)
  @go_ahead_if_due(tx, id)

  session = @session(id)
  @sessions.put(id, Session { ..session, terms: Terms { ..session.terms, host } })
  ids = @seat_ids(id)
  for done, key in ids {
    invariant every at in done..ids.size { @seats.row(ids[at]) == (old @seats).row(ids[at]) }
    invariant every at in 0..done { @seats.row(ids[at])?.terms.host == host }
    invariant @seats_differ_in_host(old self, id, host)

    seat = @seat(key)
    @seats.put(key, Seat { ..seat, terms: Terms { ..seat.terms, host } })
  }

  for (key, spot) in @line(id) {
    @spots.put(key, Spot { ..spot, terms: Terms { ..spot.terms, host } })
  }
}

fn State.check_host_change(self, tx: Tx, id: Str, host: Str) {
  if error.found(@sessions.get(id)).terms.designer != tx.user_id {
    fail error.forbidden("Only the session's designer can change its host.")
  }

  @check_host(host)

  // If the clock has been set back, only the seats show that the session has started.
  seats = @seats_at(id)
  if @is_closed(tx, id) or not seats.all(seat => seat.is_upcoming(tx.now)) { fail session_closed() }

  // A tester who hosted could confirm their own attendance.
  if seats.any(seat => seat.is_tester(host)) {
    fail error.conflict("They'd have to leave their seat first.", code: "host_is_seated")
  }
}
