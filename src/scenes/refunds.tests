import server/scenarios { day, kill, move_clock, start, wait }
import ./helpers {
  Club, attend, balance, cancel, confirm, leave, offer, pass, refusal, reject, submit, take_seat,
  with_club,
}

with scenarios

test "canceling a session releases its credits once, and its testers can book another" {
  by_host = each(true, false)
  with_club(club => {
    Club { dee, hal, tom, tia, .. } = club
    (session, other) = (club.session(3), club.session(1))
    seat = take_seat(tom, session).text_at("id")
    expect refusal(cancel(tom, session)) == "403 not_organizer"
    expect cancel(if by_host { hal } else { dee }, session).json_at("is_canceled") == "true"
    expect refusal(cancel(dee, session)) == "409 settled"
    expect balance(dee) == (4, 1)

    expect tom.get("/seats/{seat}").text_at("refund") == "canceled"
    expect tia.get("/sessions").int_at("items.size") == 1
    expect refusal(take_seat(tia, session)) == "409 no_open_seat"
    expect take_seat(tom, other).status() == 201
  })
}

test "a session that has started can't be canceled, even if the clock is then set back" {
  with_club(club => {
    Club { dee, hal, tom, .. } = club
    session = club.session(1)
    seat = take_seat(tom, session).text_at("id")
    move_clock(1h)
    expect refusal(cancel(dee, session)) == "409 started"
    expect attend(hal, seat).status() == 200
    move_clock(-1h)
    expect refusal(cancel(dee, session)) == "409 started"
    expect balance(dee) == (4, 1)
  })
}

test "a late cancel gets `started`, or `settled` once the session's first seat is paid" {
  has_first_seat = each(true, false)
  with_club(club => {
    Club { admin, dee, tom, tia, game, .. } = club
    session = offer(dee, game, 2).text_at("id")
    given_up = if has_first_seat { none } else { some(take_seat(tia, session).text_at("id")) }
    seat = take_seat(tom, session).text_at("id")
    if given_up is some(first) { expect leave(tia, first).status() == 200 }
    pass(1h)
    empty = if has_first_seat { 1 } else { 0 }
    expect dee.get("/sessions/{session}/seats").text_at("items.{empty}.refund") == "unfilled"
    expect refusal(cancel(dee, session)) == "409 started"
    expect refusal(cancel(tom, session)) == "403 not_organizer"

    expect attend(dee, seat).status() == 200 and submit(tom, seat).status() == 200
    expect confirm(admin, seat).text_at("status") == "paid"
    expect refusal(cancel(dee, session))
      == if has_first_seat { "409 settled" } else { "409 started" }
    expect refusal(cancel(tom, session)) == "403 not_organizer"
    expect balance(dee) == (4, 0) and dee.get("/me").int_at("spent") == 1
  })
}

test "if the clock is set back, any one seat that shows the start keeps a session from a cancel" {
  (second, expected) =
    each(("empty", "409 started"), ("attended", "409 started"), ("paid", "409 settled"))
  with_club(club => {
    Club { admin, dee, hal, tom, tia, .. } = club
    session = club.session(2)
    expect take_seat(tom, session).status() == 201
    seat = if second == "empty" { "" } else { take_seat(tia, session).text_at("id") }
    pass(1h)
    if second != "empty" { expect attend(hal, seat).status() == 200 }
    if second == "paid" {
      expect submit(tia, seat).status() == 200 and confirm(admin, seat).status() == 200
    }

    move_clock(-1h)
    expect refusal(cancel(dee, session)) == expected
  })
}

test "seats that nobody took are refunded when the session starts" {
  with_club(club => {
    session = club.session(3)
    expect take_seat(club.tom, session).status() == 201
    pass(59m)
    expect balance(club.dee) == (2, 3)
    pass(1m)
    expect balance(club.dee) == (4, 1)
    expect club.dee.get("/sessions/{session}/seats").text_at("items.1.refund") == "unfilled"
  })
}

test "a no-show is refunded a week after the host's report, even if the server was down" {
  with_club(club => {
    Club { admin, dee, hal, tom, .. } = club
    seat = club.played_seat()
    expect submit(tom, seat).status() == 200 and confirm(admin, seat).status() == 200
    pass(day * 3)
    expect attend(hal, seat, false).status() == 200
    pass(day * 7 - 1m)
    expect balance(dee) == (4, 1)

    kill()
    move_clock(1m)
    start([])
    wait(5s)
    expect balance(dee) == (5, 0) and balance(tom) == (5, 0)
    expect tom.get("/seats/{seat}").text_at("refund") == "no_show"
    expect refusal(attend(hal, seat)) == "409 settled"
  })
}

test "a host can correct an absence, but can't take back a confirmation" {
  with_club(club => {
    seat = club.played_seat()
    expect attend(club.hal, seat, false).status() == 200
    expect refusal(attend(club.hal, seat, false)) == "409 already_reported"
    expect attend(club.hal, seat).text_at("booking.attendance") == "confirmed"
    expect refusal(attend(club.hal, seat, false)) == "409 already_reported"
  })
}

test "a tester has a week to send feedback, and a week to rewrite it" {
  is_rejected = each(true, false)
  with_club(club => {
    Club { admin, dee, hal, tom, .. } = club
    seat = club.played_seat()
    expect attend(hal, seat).status() == 200
    if is_rejected {
      expect submit(tom, seat).status() == 200
      pass(day * 10)
      expect reject(admin, seat).status() == 200
    }

    pass(day * 7 - 1m)
    expect balance(dee) == (4, 1)
    pass(1m)
    expect tom.get("/seats/{seat}").text_at("refund") == "no_feedback"
    expect balance(dee) == (5, 0)
  })
}

test "a slow host or moderator doesn't cost the tester their credit" {
  with_club(club => {
    seat = club.played_seat()
    expect submit(club.tom, seat).status() == 200
    pass(day * 10)
    expect confirm(club.admin, seat).status() == 200
    pass(day * 10)
    expect attend(club.hal, seat).text_at("status") == "paid"
  })
}
