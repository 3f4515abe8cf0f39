// Each of these runs many times, with a crash, a power loss, a full disk or a failed sync at each
// write in turn.
import tasks
import server/scenarios
import ./helpers {
  Club, OfferBody, attend, balance, confirm, decision, host_of, id_of, leave, line_length, line_up,
  name_host_by_id, pass, rulebook, send_offer, submit, take_seat, with_club,
}

with scenarios

test "whatever fails, retried confirmations pay exactly once" {
  set_time_limit(5m)
  with_club(club => {
    Club { admin, dee, hal, tom, .. } = club
    seat = club.played_seat()
    expect submit(tom, seat).status() == 200
    replies = simulate(() => {
      tasks.map_index(2, i => if i == 0 { attend(hal, seat) } else { confirm(admin, seat) })
    })

    // What was acknowledged is kept, and a client that got no answer tries again.
    saved = tom.get("/seats/{seat}")
    has_attendance = saved.text_at("booking.attendance") == "confirmed"
    has_feedback = saved.text_at("booking.feedback.status") == "confirmed"
    if replies[0].end is :status(200) { expect has_attendance }
    if replies[1].end is :status(200) { expect has_feedback }
    expect attend(hal, seat).status() == if has_attendance { 409 } else { 200 }
    expect confirm(admin, seat).status() == if has_feedback { 409 } else { 200 }
    expect balance(dee) == (4, 0) and balance(tom) == (6, 0)
  })
}

test "whatever fails, an offer that's retried with its key holds its credits once" {
  set_time_limit(5m)
  with_club(club => {
    dee = club.dee.with_header("idempotency-key", "friday")
    body = OfferBody { prototype: club.game, starts: "2030-01-01T19:00:00Z", seats: 2 }
    _ = simulate(() => send_offer(dee, body))
    expect send_offer(dee, body).status() == 201
    expect balance(club.dee) == (3, 2)
  })
}

test "whatever fails, a seat is left and refilled together or not at all" {
  set_time_limit(5m)
  with_club(club => {
    Club { dee, tom, tia, game, .. } = club
    session = club.session(1)
    seat = take_seat(tom, session).text_at("id")
    line_up([tia], session)
    left = simulate(() => leave(tom, seat))
    tester = dee.get("/seats/{seat}").text_at("booking.tester")
    if left.end is :status(200) { expect tester == "tia" }
    expect (tester, line_length(dee, session), rulebook(tia, game, 1).status()) is ("tom", 1, 404)
      | ("tia", 0, 200)
  })
}

test "whatever fails, a short session's credits go back exactly once" {
  set_time_limit(5m)
  with_club(club => {
    session = club.session_needing(2, seats: 3)
    expect take_seat(club.tom, session).status() == 201
    simulate(() => pass(1h))
    expect scenarios.becomes_true(2m, () => decision(club.dee, session) == "off")
    expect balance(club.dee) == (5, 0)
  })
}

test "whatever fails, a session and all of its seats have the same host" {
  set_time_limit(5m)
  with_club(club => {
    Club { admin, dee, hal, tom, tia, .. } = club
    (session, host) = (club.session(2), id_of(admin))
    seats = [tom, tia].map(tester => take_seat(tester, session).text_at("id"))
    named = simulate(() => name_host_by_id(dee, session, host))
    is_replaced = host_of(dee, session) == "admin"
    if named.end is :status(200) { expect is_replaced }
    for seat in seats {
      expect hal.get("/seats/{seat}").status() == if is_replaced { 404 } else { 200 }
    }
  })
}
