// Canceling a session whose designer or host has been disabled.
import tasks
import server/scenarios
import ./helpers {
  Club, balance, cancel, decision, id_of, line_length, line_up, log_in, name_host, name_host_by_id,
  offer, pass, refusal, spots, take_seat, with_club,
}

with scenarios

test "the admin can cancel a disabled designer's session, and a moderator can't" {
  with_club(club => {
    Club { admin, dee, tom, tia, .. } = club
    (mo, session) = (club.new_moderator("mo"), club.session(1))
    seat = take_seat(tom, session).text_at("id")
    line_up([tia], session)
    expect refusal(cancel(admin, session)) == "403 not_organizer"
    designer = club.disable(dee)
    expect tom.get("/seats/{seat}").text_at("status") == "taken"
    for other in [mo, tom, tia] {
      expect refusal(cancel(other, session)) == "403 not_organizer"
    }

    expect cancel(admin, session).json_at("is_canceled") == "true"
    expect refusal(cancel(admin, session)) == "409 settled"
    expect tom.get("/seats/{seat}").text_at("refund") == "canceled"
    expect spots(tia).is_empty() and line_length(tia, session) == 0
    club.enable(designer)
    expect balance(log_in("dee")) == (5, 0)
  })
}

test "the admin can cancel a disabled host's session, until it starts or they're enabled" {
  is_taken = each(true, false)
  with_club(club => {
    Club { admin, dee, hal, tom, game, .. } = club
    (first, second) = (club.session(1), club.session(1))
    third = offer(dee, game, 1, id_of(hal), starts_in: 5h).text_at("id")
    if is_taken { expect take_seat(tom, second).status() == 201 }
    host = club.disable(hal)
    expect cancel(admin, first).status() == 200
    pass(1h)
    expect refusal(cancel(admin, second)) == "409 started"

    club.enable(host)
    expect refusal(cancel(admin, third)) == "403 not_organizer"
    expect refusal(cancel(log_in("hal"), second)) == "409 started"
  })
}

test "a disabled member can be named host or count toward a minimum, and the admin can cancel" {
  with_club(club => {
    Club { admin, dee, hal, tom, game, .. } = club
    offered = offer(dee, game, 2, club.disable(hal), min_testers: 1)
    expect offered.status() == 201
    session = offered.text_at("id")
    expect take_seat(tom, session).status() == 201
    _ = club.disable(tom)
    pass(30m)
    expect decision(dee, session) == "on"

    canceled = cancel(admin, session)
    expect canceled.status() == 200
    expect canceled.text_at("host") == "hal" and canceled.text_at("decision") == "off"
    expect club.refunds(session) == ["canceled", "canceled"]
    expect balance(dee) == (5, 0)
  })
}

test "disabling a tester, a replaced host or another session's host gives the admin no say" {
  with_club(club => {
    Club { admin, dee, hal, tom, .. } = club
    (session, _) = (club.session(1), club.session(1))
    expect take_seat(tom, session).status() == 201 and name_host(dee, session, dee).status() == 200
    for member in [tom, hal] { _ = club.disable(member) }
    expect refusal(cancel(admin, session)) == "403 not_organizer"
  })
}

test "the admin's cancel that races a new host is either first or refused" {
  set_time_limit(5m)
  with_club(club => {
    Club { admin, dee, hal, tia, .. } = club
    (session, host) = (club.session(2), id_of(tia))
    _ = club.disable(hal)
    (named, canceled) = simulate(only: [], () => {
      tasks.all(() => name_host_by_id(dee, session, host), () => cancel(admin, session))
    })

    expect (named.status(), canceled.status(), balance(dee)) is (200, 403, (3, 2))
      | (409, 200, (5, 0))
  })
}
