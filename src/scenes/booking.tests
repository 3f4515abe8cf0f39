import tasks
import server/scenarios { move_clock, wait }
import ./helpers {
  Club, add_prototype, admit, balance, cancel, join_line, leave, offer, refusal, revise, rulebook,
  sign_up, submit, take_seat, with_club,
}

with scenarios

test "a tester sees only their revision, even after a newer one is uploaded" {
  with_club(club => {
    Club { dee, hal, tom, tia, game, .. } = club
    session = club.session(2)
    expect rulebook(tom, game, 1).status() == 404
    expect take_seat(tom, session).int_at("revision") == 1
    expect revise(dee, game, "Newer.").status() == 201

    // The session stays tied to its revision, even for someone who comes later.
    expect take_seat(tia, session).int_at("revision") == 1
    for tester in [tom, tia] {
      expect rulebook(tester, game, 1).text_at("rulebook") == "dee's rules"
      expect rulebook(tester, game, 2).status() == 404
    }

    expect rulebook(hal, game, 1).status() == 404
  })
}

test "leaving frees the seat, but isn't a way to read another revision" {
  with_club(club => {
    Club { dee, tom, game, .. } = club
    expect revise(dee, game, "Newer.").status() == 201
    (older, newer) = (club.session(1), club.session(1, revision: 2))
    seat = take_seat(tom, newer).text_at("id")
    expect leave(tom, seat).text_at("status") == "open"
    expect refusal(take_seat(tom, older)) == "409 not_blind"
    expect rulebook(tom, game, 1).status() == 404
    expect take_seat(tom, newer).status() == 201
  })
}

test "nobody tests their own game, or has two seats for one game" {
  with_club(club => {
    Club { dee, hal, tom, .. } = club
    (first, second) = (club.session(2), club.session(1))
    for organizer in [dee, hal] {
      expect refusal(take_seat(organizer, first)) == "403 own_session"
    }

    expect take_seat(tom, first).status() == 201
    for session in [first, second] {
      expect refusal(take_seat(tom, session)) == "409 already_seated"
    }

    expect tom.get("/sessions/{first}").int_at("open_seats") == 1
  })
}

test "when two testers want the last seat, one gets it" {
  with_club(club => {
    (session, testers) = (club.session(1), [club.tom, club.tia])
    statuses = simulate(only: [], () => {
      tasks.map_index(2, i => take_seat(testers[i], session).status())
    })

    expect statuses.sorted() == [201, 409]
  })
}

test "a seat is hidden from other testers, and can't be left once the session starts" {
  with_club(club => {
    Club { hal, tom, tia, .. } = club
    session = club.session(2)
    seat = take_seat(tom, session).text_at("id")
    expect tom.get("/me/seats").text_at("items.0.id") == seat
    expect hal.get("/sessions/{session}/seats").text_at("items.0.booking.tester") == "tom"
    expect tia.get("/sessions/{session}/seats").status() == 403
    expect tia.get("/seats/{seat}").status() == 404
    expect leave(tia, seat).status() == 404
    expect refusal(leave(hal, seat)) == "403 not_tester"

    wait(1h)
    expect refusal(leave(tom, seat)) == "409 started"
    expect take_seat(tia, session).status() == 409
  })
}

// Tom takes a seat for ten games. Returns those seats, and the session of an eleventh, which is
// still to come when the others have started.
fn Club.owe_ten(self) -> (List<Text>, Text) {
  var seats = List<Text>()
  for designer in [@dee, @hal] {
    for _ in 0..5 {
      session = offer(designer, add_prototype(designer), 1).text_at("id")
      seats.push(take_seat(@tom, session).text_at("id"))
    }
  }

  (seats, offer(@tia, add_prototype(@tia), 1, starts_in: 24h).text_at("id"))
}

test "a tester can owe feedback on ten seats at most" {
  way_out: Text = each("leave", "cancel", "submit")
  with_club(club => {
    Club { dee, tom, .. } = club
    (seats, eleventh) = club.owe_ten()
    expect refusal(take_seat(tom, eleventh)) == "409 over_quota"
    freed = match way_out {
      "leave" => leave(tom, seats[0])
      "cancel" => cancel(dee, tom.get("/seats/{seats[0]}").text_at("session"))
      else => {
        move_clock(1h)
        submit(tom, seats[0])
      }
    }

    expect freed.status() == 200
    expect take_seat(tom, eleventh).status() == 201
  })
}

test "a tester's quota comes before a full session, and their other refusals come after it" {
  with_club(club => {
    Club { admin, tom, tia, .. } = club
    (_, session) = club.owe_ten()
    askers = [tom, sign_up("sam"), tia]
    own_refusals: List<Text> = ["409 over_quota", "403 not_welcomed", "403 own_session"]
    expect askers.map(asker => refusal(take_seat(asker, session))) == own_refusals

    expect take_seat(admit(admin, "uma"), session).status() == 201
    expect askers.map(asker => refusal(take_seat(asker, session)))
      == ["409 over_quota", "409 no_open_seat", "409 no_open_seat"]
    expect askers.map(asker => refusal(join_line(asker, session))) == own_refusals
  })
}

test "a tester who asks for two sessions of a game at once gets one seat" {
  with_club(club => {
    sessions = [club.session(1), club.session(1)]
    statuses = simulate(only: [], () => {
      tasks.map_index(2, i => take_seat(club.tom, sessions[i]).status())
    })

    expect statuses.sorted() == [201, 409]
  })
}

test "a booking that races a cancellation leaves no seat standing" {
  with_club(club => {
    Club { dee, tom, .. } = club
    session = club.session(2)
    statuses = simulate(only: [], () => {
      tasks.map_index(
        2,
        i => (if i == 0 { cancel(dee, session) } else { take_seat(tom, session) }).status(),
      )
    })

    seats = tom.get("/me/seats")
    expect statuses == [200, if seats.int_at("items.size") == 1 { 201 } else { 409 }]
    if statuses[1] == 201 { expect seats.text_at("items.0.refund") == "canceled" }
    expect balance(dee) == (5, 0)
  })
}
