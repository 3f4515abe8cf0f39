import json
import tasks
import server/scenarios { day, kill, move_clock, power_loss, start, wait }
import ./helpers {
  Club, OfferBody, attend, balance, cancel, confirm, decision, from_now, id_of, join_line, leave,
  offer, pass, refusal, revise, send_offer, submit, take_seat, with_club,
}

with scenarios

test "a minimum is from 1 to the seats, and is decided between now and the start" {
  with_club(club => {
    (soon, starts) = (from_now(30m), from_now(1h))
    usual = OfferBody { prototype: club.game, starts: "{starts}", seats: 4, host: id_of(club.hal) }
    wrong: List<(Int?, Moment?)> = [
      (0, soon),
      (5, soon),
      (3, none),
      (none, soon),
      (3, from_now(0s)),
      (3, starts),
      (3, starts + 1h),
    ]
    for (testers, decide_at) in wrong {
      body = OfferBody { ..usual, min_testers: some(testers), decide_at: some(decide_at) }
      expect send_offer(club.dee, body).status() == 400
    }

    expect balance(club.dee) == (5, 0)
    shown = send_offer(club.dee, OfferBody { ..usual, min_testers: 4, decide_at: soon })
    expect shown.int_at("min_testers") == 4 and shown.json_at("decide_at") == json.encode(soon)
    expect shown.text_at("decision") == "pending"
  })
}

test "a session with no minimum shows none, even once it's canceled" {
  with_club(club => {
    session = club.session(1)
    for shown in [club.tom.get("/sessions/{session}"), cancel(club.dee, session)] {
      for field in ["min_testers", "decide_at", "decision"] { expect not shown.contains(field) }
    }
  })
}

test "a short session is called off, and its testers and host can come to a rerun" {
  with_club(club => {
    Club { dee, hal, tom, tia, game, .. } = club
    session = club.session_needing(3, seats: 4)
    for tester in [tom, tia] { expect take_seat(tester, session).status() == 201 }
    pass(29m)
    expect decision(tom, session) == "pending" and balance(dee) == (1, 4)

    pass(1m)
    expect decision(tom, session) == "off" and balance(dee) == (5, 0)
    expect tom.get("/sessions/{session}").json_at("is_canceled") == "true"
    expect tom.get("/sessions").int_at("items.size") == 0
    expect club.refunds(session) == ["too_few", "too_few", "too_few", "too_few"]

    expect revise(dee, game, "Newer.").status() == 201
    rerun = offer(dee, game, 2).text_at("id")
    for member in [tom, hal] { expect take_seat(member, rerun).status() == 201 }
    expect refusal(take_seat(tia, offer(dee, game, 1, revision: 2).text_at("id")))
      == "409 not_blind"
  })
}

test "a session that's canceled before its decision is off, and keeps that reason" {
  with_club(club => {
    session = club.session_needing(2, seats: 2)
    expect cancel(club.dee, session).text_at("decision") == "off"
    pass(30m)
    expect decision(club.tom, session) == "off" and balance(club.dee) == (5, 0)
    expect club.refunds(session) == ["canceled", "canceled"]
  })
}

test "a session that's on stays on when a tester leaves" {
  with_club(club => {
    Club { admin, dee, hal, tom, tia, .. } = club
    session = club.session_needing(2, seats: 2)
    seats = [tom, tia].map(tester => take_seat(tester, session).text_at("id"))
    pass(30m)
    expect decision(tom, session) == "on" and leave(tia, seats[1]).status() == 200

    power_loss()
    start([])
    pass(30m)
    expect decision(tom, session) == "on"
    expect dee.get("/seats/{seats[1]}").text_at("refund") == "unfilled"
    expect submit(tom, seats[0]).status() == 200 and attend(hal, seats[0]).status() == 200
    expect confirm(admin, seats[0]).text_at("status") == "paid"
  })
}

test "a session that's on can still be booked, waited for and canceled" {
  with_club(club => {
    Club { hal, tom, tia, .. } = club
    session = club.session_needing(1, seats: 1)
    seat = take_seat(tom, session).text_at("id")
    pass(30m)
    expect leave(tom, seat).status() == 200 and take_seat(tia, session).status() == 201
    expect join_line(tom, session).status() == 201 and leave(tia, seat).text_at("status") == "taken"
    expect cancel(hal, session).text_at("decision") == "off"
    expect club.refunds(session) == ["canceled"]
  })
}

test "requests just after the decision can't save a short session, or change its reason" {
  set_time_limit(5m)
  with_club(club => {
    Club { dee, tom, tia, .. } = club
    session = club.session_needing(2, seats: 2)
    expect take_seat(tom, session).status() == 201
    (booked, joined, canceled) = simulate(only: [], () => {
      move_clock(30m)
      tasks.all(
        () => take_seat(tia, session),
        () => join_line(tia, session),
        () => cancel(dee, session),
      )
    })

    expect [booked, joined, canceled].map(refusal)
      == ["409 no_open_seat", "409 closed", "409 settled"]
    wait(5s)
    expect club.refunds(session) == ["too_few", "too_few"] and balance(dee) == (5, 0)
  })
}

test "leaving just after the decision doesn't call a session off" {
  with_club(club => {
    session = club.session_needing(1, seats: 1)
    seat = take_seat(club.tom, session).text_at("id")
    move_clock(30m)
    expect leave(club.tom, seat).status() == 200
    wait(5s)
    expect decision(club.tom, session) == "on"
  })
}

test "a short session is off, even if the service was down until after its start" {
  outage = each(2h, day * 8)
  reads_first = each(true, false)
  with_club(club => {
    Club { dee, hal, tom, .. } = club
    session = club.session_needing(2, seats: 3)
    seat = take_seat(tom, session).text_at("id")
    kill()
    move_clock(outage)
    start([])
    if reads_first { expect balance(dee) == (5, 0) }
    expect submit(tom, seat).status() == 409 and attend(hal, seat).status() == 409
    expect decision(tom, session) == "off"
    expect club.refunds(session) == ["too_few", "too_few", "too_few"]
    expect balance(dee) == (5, 0) and dee.get("/me").int_at("spent") == 0
  })
}
