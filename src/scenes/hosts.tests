// Changing a session's host. Ned is the new one.
import tasks
import server/scenarios { TestClient, day, move_clock, power_loss, start }
import ./helpers {
  Club, add_prototype, admit, attend, balance, cancel, confirm, decision, host_of, id_of, items,
  leave, line_length, line_up, log_in, name_host, name_host_by_id, offer, offer_on, pass, refusal,
  revise, rulebook, spots, submit, take_seat, with_club,
}

with scenarios

fn times_listed(member: TestClient, session: Str) -> Int {
  items(member.get("/me/sessions")).count(listed => listed.text_at("id") == session)
}

test "a new host takes over a full session, which keeps its seats, its line and its credits" {
  with_club(club => {
    Club { admin, dee, hal, tom, tia, game } = club
    (cat, eve, ned) = (admit(admin, "cat"), admit(admin, "eve"), admit(admin, "ned"))
    session = club.session(2)
    seats = [tom, tia].map(tester => take_seat(tester, session).text_at("id"))
    line_up([cat, eve], session)
    shown = dee.get("/sessions/{session}").body
    seated = dee.get("/sessions/{session}/seats").body

    named = name_host(dee, session, ned)
    expect named.status() == 200 and named.body == shown.replace(`"host":"hal"`, `"host":"ned"`)
    expect named.text_at("host") == "ned" and named.text_at("id") == session
    expect named.int_at("open_seats") == 0 and named.int_at("waiting") == 2
    expect balance(dee) == (3, 2) and dee.get("/sessions/{session}/seats").body == seated
    expect spots(cat) == [(session, 1)] and spots(eve) == [(session, 2)]

    power_loss()
    start([])
    expect [dee, ned, hal].map(member => times_listed(member, session)) == [1, 1, 0]
    expect ned.get("/sessions/{session}/seats").body == seated
    expect hal.get("/sessions/{session}/seats").status() == 403
    expect cancel(hal, session).status() == 403
    expect hal.get("/seats/{seats[0]}").status() == 404
    expect rulebook(ned, game, 1).status() == 404

    expect leave(tia, seats[1]).status() == 200
    expect cat.get("/me/seats").text_at("items.0.id") == seats[1]
    pass(1h)
    expect attend(hal, seats[0]).status() == 404
    expect refusal(attend(dee, seats[0])) == "403 not_host"
    for at, tester in [tom, cat] {
      expect attend(ned, seats[at]).status() == 200 and submit(tester, seats[at]).status() == 200
      expect confirm(admin, seats[at]).status() == 200
      expect tester.get("/me").int_at("earned") == 1
    }

    expect dee.get("/me").int_at("spent") == 2
  })
}

test "only the designer names a host, who has to be a member" {
  with_club(club => {
    Club { admin, dee, hal, .. } = club
    (ned, session) = (admit(admin, "ned"), club.session(1))
    shown = dee.get("/sessions/{session}").body
    for other in [hal, ned, admin] {
      for host in [ned, hal] { expect name_host(other, session, host).status() == 403 }
    }

    for body in ["", "\{}", `{"host":null}`, `{"host":""}`, `{"host":"nobody"}`, `{"host":"ned"}`] {
      expect dee.post("/sessions/{session}/host", body).status() == 400
    }

    expect name_host(dee, "unknown", ned).status() == 404
    expect host_of(dee, session) == "hal"

    again = name_host(dee, session, hal)
    expect again.status() == 200 and again.body == shown
  })
}

test "a session that's canceled or has started keeps its host" {
  with_club(club => {
    Club { admin, dee, hal, tom, .. } = club
    (ned, canceled, started) = (admit(admin, "ned"), club.session(1), club.session(1))
    expect take_seat(tom, started).status() == 201 and cancel(dee, canceled).status() == 200
    for host in [ned, hal] {
      expect refusal(name_host(dee, canceled, host)) == "409 closed"
    }

    move_clock(1h)
    for host in [ned, hal] {
      expect refusal(name_host(dee, started, host)) == "409 closed"
    }

    expect host_of(dee, canceled) == "hal" and host_of(dee, started) == "hal"
  })
}

test "a tester can't be named as their session's host until they've left their seat" {
  with_club(club => {
    Club { dee, tom, .. } = club
    session = club.session(2)
    seat = take_seat(tom, session).text_at("id")
    expect refusal(name_host(dee, session, tom)) == "409 host_is_seated"
    expect host_of(dee, session) == "hal"
    expect leave(tom, seat).status() == 200 and name_host(dee, session, tom).status() == 200
    expect refusal(take_seat(tom, session)) == "403 own_session"
  })
}

test "a session that has started keeps its host, even if the clock is then set back" {
  is_played = each(true, false)
  with_club(club => {
    Club { dee, hal, tom, .. } = club
    session = club.session(1)
    if is_played {
      seat = take_seat(tom, session).text_at("id")
      move_clock(1h)
      expect attend(hal, seat, false).status() == 200
    } else {
      pass(1h)  // Its empty seat is refunded.
    }

    move_clock(-1h)
    expect refusal(name_host(dee, session, dee)) == "409 closed"
  })
}

test "the old host can test the game again, and the new one can't" {
  with_club(club => {
    Club { admin, dee, hal, game, .. } = club
    ned = admit(admin, "ned")
    tenth = offer(dee, game, 1, id_of(hal), starts_in: day * 9).text_at("id")
    twentieth = offer(dee, game, 2, starts_in: day * 19).text_at("id")
    expect refusal(take_seat(hal, twentieth)) == "409 not_blind"
    expect name_host(dee, tenth, ned).status() == 200
    expect take_seat(hal, twentieth).status() == 201
    expect refusal(take_seat(ned, twentieth)) == "409 not_blind"
    expect refusal(take_seat(ned, tenth)) == "403 own_session"
  })
}

test "a tester can't be named to host their game before they've tested it, on any revision" {
  revision = each(1, 2)
  with_club(club => {
    Club { dee, hal, game, .. } = club
    expect revise(dee, game, "Newer.").status() == 201
    tenth = offer_on(10, dee, game, hal).text_at("id")
    twentieth = offer_on(20, dee, game, dee, revision).text_at("id")
    expect name_host(dee, tenth, dee).status() == 200
    seat = take_seat(hal, twentieth).text_at("id")

    expect refusal(name_host(dee, tenth, hal)) == "409 not_blind" and host_of(dee, tenth) == "dee"
    for date in [15, 20] {
      expect refusal(offer_on(date, dee, game, hal)) == "409 not_blind"
    }

    expect balance(dee) == (3, 2) and hal.get("/seats/{seat}").text_at("status") == "taken"
    expect offer_on(25, dee, game, hal).status() == 201
    expect offer_on(10, dee, add_prototype(dee), hal).status() == 201
    expect refusal(name_host(dee, twentieth, hal)) == "409 host_is_seated"

    expect leave(hal, seat).status() == 200 and name_host(dee, tenth, hal).status() == 200
  })
}

test "a canceled seat or a spot in line doesn't keep a member from hosting" {
  with_club(club => {
    Club { dee, hal, tom, tia, game, .. } = club
    (canceled, full) =
      (offer_on(20, dee, game, dee).text_at("id"), offer_on(20, dee, game, dee).text_at("id"))
    short = club.session_needing(2, seats: 2)
    expect take_seat(tom, canceled).status() == 201 and cancel(dee, canceled).status() == 200
    expect take_seat(tia, short).status() == 201
    pass(30m)
    seat = take_seat(admit(club.admin, "cat"), full).text_at("id")
    line_up([hal], full)

    sooner = offer(dee, game, 1, id_of(tom), starts_in: 10m).text_at("id")
    for host in [tia, tom, hal] { expect name_host(dee, sooner, host).status() == 200 }
    expect leave(log_in("cat"), seat).text_at("status") == "open"
  })
}

test "a member who is named to host as they take a later seat gets one or the other" {
  set_time_limit(5m)
  with_club(club => {
    Club { dee, tom, game, .. } = club
    (session, host) = (club.session(1), id_of(tom))
    later = offer_on(20, dee, game, dee).text_at("id")
    (named, booked) = simulate(only: [], () => {
      tasks.all(() => name_host_by_id(dee, session, host), () => take_seat(tom, later))
    })

    expect (named.status(), booked.status()) is (200, 409) | (409, 201)
  })
}

test "a designer can hand their session on, and take it back" {
  with_club(club => {
    Club { admin, dee, hal, tom, game, .. } = club
    (ned, session) = (admit(admin, "ned"), offer(dee, game, 1).text_at("id"))
    seat = take_seat(tom, session).text_at("id")
    for host in [hal, ned, dee] {
      expect name_host(dee, session, host).text_at("host") == host.name
      expect times_listed(dee, session) == 1
    }

    expect times_listed(hal, session) == 0 and times_listed(ned, session) == 0
    pass(1h)
    expect attend(dee, seat).text_at("booking.attendance") == "confirmed"
  })
}

test "a new host changes nothing about a session's decision" {
  with_club(club => {
    Club { admin, dee, hal, tom, tia, .. } = club
    (cat, ned) = (admit(admin, "cat"), admit(admin, "ned"))
    (full, short) = (club.session_needing(2, seats: 2), club.session_needing(2, seats: 2))
    for tester in [tom, tia] { expect take_seat(tester, full).status() == 201 }
    expect take_seat(cat, short).status() == 201
    for session in [full, short] {
      expect name_host(dee, session, ned).text_at("decision") == "pending"
    }

    pass(30m)
    expect decision(dee, full) == "on" and name_host(dee, full, hal).text_at("decision") == "on"
    expect decision(dee, short) == "off" and refusal(name_host(dee, short, hal)) == "409 closed"
    expect club.refunds(short) == ["too_few", "too_few"]
  })
}

test "a change of host isn't an offer, and the new host can cancel" {
  set_time_limit(5m)
  with_club(club => {
    Club { admin, dee, game, .. } = club
    for _ in 0..99 {
      expect cancel(dee, offer(dee, game, 1).text_at("id")).status() == 200
    }

    (ned, session) = (admit(admin, "ned"), club.session(2))
    expect refusal(offer(dee, game, 1)) == "409 over_quota"
    expect name_host(dee, session, ned).status() == 200 and cancel(ned, session).status() == 200
    expect club.refunds(session) == ["canceled", "canceled"]
    expect balance(dee) == (5, 0)
  })
}

test "a host who was in the line keeps their spot, and is passed over only while they host" {
  is_replaced = each(true, false)
  with_club(club => {
    Club { admin, dee, hal, tom, tia, .. } = club
    (ned, session) = (admit(admin, "ned"), club.session(1))
    seat = take_seat(tom, session).text_at("id")
    line_up([ned, tia], session)
    expect name_host(dee, session, ned).status() == 200 and spots(ned) == [(session, 1)]
    if is_replaced { expect name_host(dee, session, hal).status() == 200 }

    expect leave(tom, seat).status() == 200 and spots(ned).is_empty()
    expect (dee.get("/seats/{seat}").text_at("booking.tester"), line_length(dee, session))
      == if is_replaced { ("ned", 1) } else { ("tia", 0) }
  })
}

test "the old host can wait for a seat at that session, and has no say over it" {
  with_club(club => {
    Club { dee, hal, tom, .. } = club
    session = club.session(1)
    seat = take_seat(tom, session).text_at("id")
    expect name_host(dee, session, dee).status() == 200
    line_up([hal], session)
    expect leave(tom, seat).text_at("status") == "taken"
    expect refusal(cancel(hal, session)) == "403 not_organizer"
    pass(1h)
    expect refusal(attend(hal, seat)) == "403 not_host"
  })
}

test "a moderator can judge a session's seats once they're replaced, and not once they're named" {
  with_club(club => {
    Club { dee, hal, tom, tia, .. } = club
    for moderator in [hal, tia] { club.appoint(moderator) }
    session = club.session(1)
    seat = take_seat(tom, session).text_at("id")
    expect name_host(dee, session, tia).status() == 200
    pass(1h)
    expect submit(tom, seat).status() == 200
    expect not tia.get("/seats/{seat}").contains("got lost")
    expect refusal(confirm(tia, seat)) == "403 not_impartial"
    expect refusal(attend(hal, seat)) == "403 not_host" and confirm(hal, seat).status() == 200
  })
}

test "a member who is named as they take a seat gets one or the other" {
  set_time_limit(5m)
  with_club(club => {
    Club { dee, tom, .. } = club
    (session, host) = (club.session(1), id_of(tom))
    (named, booked) = simulate(only: [], () => {
      tasks.all(() => name_host_by_id(dee, session, host), () => take_seat(tom, session))
    })

    expect (named.status(), booked.status(), host_of(dee, session)) is (200, 403, "tom")
      | (409, 201, "hal")
  })
}

test "a host who cancels as they're replaced is either first or refused" {
  set_time_limit(5m)
  with_club(club => {
    Club { dee, hal, tia, .. } = club
    (session, host) = (club.session(2), id_of(tia))
    (named, canceled) = simulate(only: [], () => {
      tasks.all(() => name_host_by_id(dee, session, host), () => cancel(hal, session))
    })

    expect (named.status(), canceled.status(), balance(dee)) is (200, 403, (3, 2))
      | (409, 200, (5, 0))
  })
}
