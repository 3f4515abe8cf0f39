// Changing a session's host. Ned is the new one.
import server/scenarios { TestClient, move_clock, power_loss, start }
import ./helpers {
  Club, admit, attend, balance, cancel, confirm, host_of, leave, line_up, name_host, pass, places,
  refusal, rulebook, submit, take_seat, with_club,
}

with scenarios

fn times_listed(member: TestClient, session: Str) -> Int {
  listed = member.get("/me/sessions")
  ids = List.filled_by(listed.int_at("items.size"), at => listed.text_at("items.{at}.id"))
  ids.count(id => id == session)
}

test "a new host takes over a full session, which keeps its seats, its line and its credits" {
  with_club(club => {
    Club { admin, dee, hal, tom, tia, game } = club
    (cat, eve, ned) = (admit(admin, "cat"), admit(admin, "eve"), admit(admin, "ned"))
    session = club.session(2)
    seats = [tom, tia].map(tester => take_seat(tester, session).text_at("id"))
    line_up([cat, eve], session)
    shown = dee.get("/sessions/{session}").body
    seated = dee.get("/sessions/{session}/seats").body

    named = name_host(dee, session, ned)
    expect named.status() == 200 and named.body == shown.replace(`"host":"hal"`, `"host":"ned"`)
    expect named.text_at("host") == "ned" and named.text_at("id") == session
    expect named.int_at("open_seats") == 0 and named.int_at("waiting") == 2
    expect balance(dee) == (3, 2) and dee.get("/sessions/{session}/seats").body == seated
    expect places(cat) == [(session, 1)] and places(eve) == [(session, 2)]

    power_loss()
    start([])
    expect [dee, ned, hal].map(member => times_listed(member, session)) == [1, 1, 0]
    expect ned.get("/sessions/{session}/seats").body == seated
    expect hal.get("/sessions/{session}/seats").status() == 403
    expect cancel(hal, session).status() == 403
    expect hal.get("/seats/{seats[0]}").status() == 404
    expect rulebook(ned, game, 1).status() == 404

    expect leave(tia, seats[1]).status() == 200
    expect cat.get("/me/seats").text_at("items.0.id") == seats[1]
    pass(1h)
    expect attend(hal, seats[0]).status() == 404
    expect refusal(attend(dee, seats[0])) == "403 not_host"
    for at, tester in [tom, cat] {
      expect attend(ned, seats[at]).status() == 200 and submit(tester, seats[at]).status() == 200
      expect confirm(admin, seats[at]).status() == 200
      expect tester.get("/me").int_at("earned") == 1
    }

    expect dee.get("/me").int_at("spent") == 2
  })
}

test "only the designer names a host, who has to be a member" {
  with_club(club => {
    Club { admin, dee, hal, .. } = club
    (ned, session) = (admit(admin, "ned"), club.session(1))
    shown = dee.get("/sessions/{session}").body
    for other in [hal, ned, admin] {
      for host in [ned, hal] { expect name_host(other, session, host).status() == 403 }
    }

    for body in ["", "\{}", `{"host":null}`, `{"host":""}`, `{"host":"nobody"}`, `{"host":"ned"}`] {
      expect dee.post("/sessions/{session}/host", body).status() == 400
    }

    expect name_host(dee, "unknown", ned).status() == 404
    expect host_of(dee, session) == "hal"

    again = name_host(dee, session, hal)
    expect again.status() == 200 and again.body == shown
  })
}

test "a session that's canceled or has started keeps its host" {
  with_club(club => {
    Club { admin, dee, hal, tom, .. } = club
    (ned, canceled, started) = (admit(admin, "ned"), club.session(1), club.session(1))
    expect take_seat(tom, started).status() == 201 and cancel(dee, canceled).status() == 200
    for host in [ned, hal] {
      expect refusal(name_host(dee, canceled, host)) == "409 closed"
    }

    move_clock(1h)
    for host in [ned, hal] {
      expect refusal(name_host(dee, started, host)) == "409 closed"
    }

    expect host_of(dee, canceled) == "hal" and host_of(dee, started) == "hal"
  })
}

test "a tester can't be named as their session's host until they've left their seat" {
  with_club(club => {
    Club { dee, tom, .. } = club
    session = club.session(2)
    seat = take_seat(tom, session).text_at("id")
    expect refusal(name_host(dee, session, tom)) == "409 host_is_seated"
    expect host_of(dee, session) == "hal"
    expect leave(tom, seat).status() == 200 and name_host(dee, session, tom).status() == 200
    expect refusal(take_seat(tom, session)) == "403 own_session"
  })
}
