import tasks
import server/scenarios { move_clock, wait }
import ./helpers {
  Club, add_prototype, admit, balance, cancel, id_of, join_line, leave, leave_line, line_length,
  line_up, offer, refusal, revise, rulebook, sign_up, spots, take_seat, with_club,
}

with scenarios

test "a line keeps its order, holds no credit and shows no rulebook" {
  with_club(club => {
    Club { admin, dee, tom, game, .. } = club
    session = club.session(1)
    expect take_seat(tom, session).status() == 201
    waiters = ["cat", "dan", "eve"].map(name => admit(admin, name))
    line_up(waiters, session)
    for waiter in waiters { expect rulebook(waiter, game, 1).status() == 404 }
    expect balance(dee) == (4, 1) and line_length(tom, session) == 3

    expect leave_line(waiters[0], session).status() == 204
    expect leave_line(waiters[0], session).status() == 404
    expect join_line(waiters[0], session).int_at("position") == 3
    expect waiters.map(spots) == [[(session, 3)], [(session, 1)], [(session, 2)]]
  })
}

test "nobody is shown who else waits" {
  with_club(club => {
    Club { admin, dee, hal, tom, tia, .. } = club
    (session, cat) = (club.session(1), admit(admin, "caterina"))
    expect take_seat(tom, session).status() == 201
    line_up([cat, tia], session)
    paths = ["/sessions/{session}", "/sessions/{session}/seats", "/me/sessions", "/me/waiting"]
    for viewer in [admin, dee, hal, tom, tia] {
      for path in paths {
        shown = viewer.get(path)
        expect not shown.contains("caterina") and not shown.contains(id_of(cat))
      }
    }

    expect spots(tom) == [] and spots(tia) == [(session, 2)]
  })
}

test "a line is for a full session, and for 20 members who could take its seat" {
  with_club(club => {
    Club { admin, dee, hal, tom, tia, game } = club
    (session, cat) = (club.session(1), admit(admin, "cat"))
    expect join_line(cat, "nothing").status() == 404
    expect refusal(join_line(cat, session)) == "409 seat_open"

    expect take_seat(tom, session).status() == 201
    for organizer in [dee, hal] {
      expect refusal(join_line(organizer, session)) == "403 own_session"
    }

    expect refusal(join_line(sign_up("sam"), session)) == "403 not_welcomed"
    expect refusal(join_line(tom, session)) == "409 already_seated"
    expect revise(dee, game, "Newer.").status() == 201
    expect leave(tia, take_seat(tia, club.session(1, revision: 2)).text_at("id")).status() == 200
    expect refusal(join_line(tia, session)) == "409 not_blind"

    line_up([cat], session)
    expect refusal(join_line(cat, session)) == "409 already_waiting"
    for position in 2..=20 {
      expect join_line(admit(admin, "waiter-{position}"), session).int_at("position") == position
    }

    expect refusal(join_line(admit(admin, "last"), session)) == "409 over_quota"
  })
}

test "a member can wait in ten lines, and a line empties when its session starts or is canceled" {
  with_club(club => {
    Club { admin, dee, hal, tom, tia, .. } = club
    (cat, dan) = (admit(admin, "cat"), admit(admin, "dan"))
    (designers, testers) = ([dee, hal, dan], [tom, tia])

    // Each starts an hour before the last.
    sessions = List.filled_by(13, at => {
      designer = designers[at % 3]
      offer(designer, add_prototype(designer), 1, starts_in: 20h - at * 1h).text_at("id")
    })

    for at, session in sessions { expect take_seat(testers[at % 2], session).status() == 201 }
    for session in sessions[3..] { line_up([cat], session) }
    expect refusal(join_line(cat, sessions[0])) == "409 over_quota"

    (canceled, started) = (sessions[3], sessions[12])
    expect cancel(dee, canceled).int_at("waiting") == 0
    move_clock(8h)
    expect spots(cat) == sessions[4..12].reversed().map(session => (session, 1))
    for session in [canceled, started] {
      expect line_length(cat, session) == 0 and leave_line(cat, session).status() == 404
      expect refusal(join_line(dan, session)) == "409 closed"
    }

    expect sessions[..3].map(session => join_line(cat, session).status()) == [201, 201, 409]

    // The spot is gone for good.
    wait(5s)
    move_clock(-8h)
    expect line_length(cat, started) == 0
  })
}

test "taking a seat ends a member's spots for that game, and no others" {
  with_club(club => {
    Club { admin, dee, tom, tia, .. } = club
    (full, other_game) = (club.session(1), offer(dee, add_prototype(dee), 1).text_at("id"))
    cat = admit(admin, "cat")
    for session in [full, other_game] {
      expect take_seat(tom, session).status() == 201
      line_up([tia, cat], session)
    }

    expect take_seat(tia, club.session(1)).status() == 201
    expect spots(tia) == [(other_game, 1)] and spots(cat) == [(full, 1), (other_game, 2)]
  })
}

test "members who join a line at once get a spot each" {
  set_time_limit(5m)
  with_club(club => {
    session = club.session(1)
    expect take_seat(club.tom, session).status() == 201
    joiners = [club.tia, club.tia, admit(club.admin, "cat")]
    replies = simulate(only: [], () => tasks.map_index(3, at => join_line(joiners[at], session)))
    accepted = replies.filter(reply => reply.status() == 201)
    expect accepted.map(reply => reply.int_at("position")).sorted() == [1, 2]
  })
}
