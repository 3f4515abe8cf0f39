import server/scenarios { move_clock }
import ./helpers { Club, attend, balance, cancel, refusal, take_seat, with_club }

with scenarios

test "canceling a session releases its credits once, and its testers can book another" {
  by_host = each(true, false)
  with_club(club => {
    Club { dee, hal, tom, tia, .. } = club
    (session, other) = (club.session(3), club.session(1))
    seat = take_seat(tom, session).text_at("id")
    expect refusal(cancel(tom, session)) == "403 not_organizer"
    expect cancel(if by_host { hal } else { dee }, session).json_at("is_canceled") == "true"
    expect refusal(cancel(dee, session)) == "409 settled"
    expect balance(dee) == (4, 1)

    expect tom.get("/seats/{seat}").text_at("refund") == "canceled"
    expect tia.get("/sessions").int_at("items.size") == 1
    expect refusal(take_seat(tia, session)) == "409 no_open_seat"
    expect take_seat(tom, other).status() == 201
  })
}

test "a session that has started can't be canceled, even if the clock is then set back" {
  with_club(club => {
    Club { dee, hal, tom, .. } = club
    session = club.session(1)
    seat = take_seat(tom, session).text_at("id")
    move_clock(1h)
    expect refusal(cancel(dee, session)) == "409 started"
    expect attend(hal, seat).status() == 200
    move_clock(-1h)
    expect refusal(cancel(dee, session)) == "409 started"
    expect balance(dee) == (4, 1)
  })
}
