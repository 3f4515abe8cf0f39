import tasks
import server/scenarios { wait }
import ./helpers {
  Club, add_prototype, leave, offer, refusal, revise, rulebook, take_seat, welcome, with_club,
}

with scenarios

test "a tester sees only their revision, even after a newer one is uploaded" {
  with_club(club => {
    Club { dee, hal, tom, tia, game, .. } = club
    session = club.session(2)
    expect rulebook(tom, game, 1).status() == 404
    expect take_seat(tom, session).int_at("revision") == 1
    expect revise(dee, game, "Newer.").status() == 201

    // The session stays tied to its revision, even for someone who comes later.
    expect take_seat(tia, session).int_at("revision") == 1
    for tester in [tom, tia] {
      expect rulebook(tester, game, 1).text_at("rulebook") == "dee's rules"
      expect rulebook(tester, game, 2).status() == 404
    }

    expect rulebook(hal, game, 1).status() == 404
  })
}

test "leaving frees the seat, but isn't a way to read another revision" {
  with_club(club => {
    Club { dee, tom, game, .. } = club
    expect revise(dee, game, "Newer.").status() == 201
    (older, newer) = (club.session(1), club.session(1, revision: 2))
    seat = take_seat(tom, newer).text_at("id")
    expect leave(tom, seat).text_at("status") == "open"
    expect refusal(take_seat(tom, older)) == "409 not_blind"
    expect rulebook(tom, game, 1).status() == 404
    expect take_seat(tom, newer).status() == 201
  })
}

test "nobody tests their own game, or has two seats for one game" {
  with_club(club => {
    Club { dee, hal, tom, .. } = club
    (first, second) = (club.session(2), club.session(1))
    for organizer in [dee, hal] {
      expect refusal(take_seat(organizer, first)) == "403 own_session"
    }

    expect take_seat(tom, first).status() == 201
    for session in [first, second] {
      expect refusal(take_seat(tom, session)) == "409 already_seated"
    }

    expect tom.get("/sessions/{first}").int_at("open_seats") == 1
  })
}

test "when two testers want the last seat, one gets it" {
  with_club(club => {
    (session, testers) = (club.session(1), [club.tom, club.tia])
    statuses = simulate(only: [], () => {
      tasks.map_index(2, i => take_seat(testers[i], session).status())
    })

    expect statuses.sorted() == [201, 409]
  })
}

test "a seat is hidden from other testers, and can't be left once the session starts" {
  with_club(club => {
    Club { hal, tom, tia, .. } = club
    session = club.session(2)
    seat = take_seat(tom, session).text_at("id")
    expect tom.get("/me/seats").text_at("items.0.id") == seat
    expect hal.get("/sessions/{session}/seats").text_at("items.0.booking.tester") == "tom"
    expect tia.get("/sessions/{session}/seats").status() == 403
    expect tia.get("/seats/{seat}").status() == 404
    expect leave(tia, seat).status() == 404
    expect refusal(leave(hal, seat)) == "403 not_tester"

    wait(1h)
    expect refusal(leave(tom, seat)) == "409 started"
    expect take_seat(tia, session).status() == 409
  })
}

test "a tester can owe feedback on ten seats at most" {
  with_club(club => {
    var sessions = List<Text>()
    for designer in [club.dee, club.hal, club.tia] {
      _ = welcome(club.admin, designer)
      for _ in 0..4 {
        sessions.push(offer(designer, add_prototype(designer), 1).text_at("id"))
      }
    }

    seats = sessions[..10].map(session => take_seat(club.tom, session).text_at("id"))
    expect refusal(take_seat(club.tom, sessions[10])) == "409 over_quota"
    expect leave(club.tom, seats[0]).status() == 200
    expect take_seat(club.tom, sessions[10]).status() == 201
  })
}
