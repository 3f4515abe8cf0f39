// Keeping those who already know a game from testing it.
part of state

// A playtest is only blind once, so a tester has one seat for a game, and at one revision.
fn State.check_blind(self, tester: Str, terms: Terms) {
  if @hosts_by_then(tester, terms) or @judgments.has((tester, terms.prototype)) {
    fail error.conflict("You'd know this game from hosting or judging it.", code: "not_blind")
  }

  if @assignments.get((tester, terms.prototype)) is some(earlier) {
    last_seat = @seat(earlier.seat)
    if last_seat.is_tester(tester) and not last_seat.is_canceled() {
      fail error.conflict("You've already had a seat for this game.", code: "already_seated")
    }

    if earlier.revision != terms.revision {
      fail error.conflict("You were assigned another revision of this game.", code: "not_blind")
    }
  }
}

fn State.assign(edit self, tester: Str, seat: Str, terms: Terms) {
  @assignments.put((tester, terms.prototype), Assignment { revision: terms.revision, seat })
}

// Whoever hosts a game learns it, so they can't go on to a blind test of it. Either may be arranged
// first, so this is asked of a new tester, and `check_not_later_tester` of a new host.
fn State.hosts_by_then(self, member: Str, terms: Terms) -> Bool {
  claim result == @is_earlier_host(member, terms)

  hosted = @sessions.all_with_key(it => it.hosting, (member, terms.prototype)).values()
  hosted.any(session => session.terms.starts <= terms.starts)
}

fn State.check_not_later_tester(self, host: Str, terms: Terms) {
  claim succeeds == not @is_later_tester(host, terms)

  held = @seats.all_with_key(it => it.testing, (host, terms.prototype)).values()
  if held.any(seat => seat.terms.starts >= terms.starts) {
    fail error.conflict("They have a seat to test this game then or later.", code: "not_blind")
  }
}
