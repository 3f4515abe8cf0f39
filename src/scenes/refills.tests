// What happens to a seat that's left while members are waiting for it.
import tasks
import server/scenarios { day, power_loss, start }
import ./helpers {
  Club, add_prototype, admit, attend, balance, confirm, id_of, join_line, leave, leave_line,
  line_length, line_up, offer, pass, refusal, revise, rulebook, spots, submit, take_seat, with_club,
}

with scenarios

test "a seat that's left goes to the first in line, who is paid for it" {
  with_club(club => {
    Club { admin, dee, hal, tom, tia, game } = club
    (cat, dan, eve) = (admit(admin, "cat"), admit(admin, "dan"), admit(admin, "eve"))
    session = club.session(2)
    seat = take_seat(tom, session).text_at("id")
    expect take_seat(tia, session).status() == 201
    line_up([cat, dan, eve], session)
    expect balance(dee) == (3, 2)
    expect leave_line(cat, session).status() == 204
    expect join_line(cat, session).int_at("position") == 3

    power_loss()
    start([])
    expect leave(tom, seat).status() == 200
    expect dan.get("/me/seats").text_at("items.0.id") == seat
    expect [cat, dan, eve].map(member => rulebook(member, game, 1).status()) == [404, 200, 404]
    expect tom.get("/sessions/{session}").int_at("open_seats") == 0
    expect line_length(tom, session) == 2 and spots(eve) == [(session, 1)]
    expect refusal(take_seat(admit(admin, "fay"), session)) == "409 no_open_seat"

    pass(1h)
    expect submit(dan, seat).status() == 200 and attend(hal, seat).status() == 200
    expect confirm(admin, seat).text_at("status") == "paid"
    expect [dan, tom].map(member => member.get("/me").int_at("earned")) == [1, 0]
  })
}

test "the reply to a leaver doesn't say who got their seat, even if they're a moderator" {
  is_moderator = each(true, false)
  with_club(club => {
    Club { tom, tia, .. } = club
    if is_moderator { club.appoint(tom) }
    session = club.session(1)
    seat = take_seat(tom, session).text_at("id")
    line_up([tia], session)
    left = leave(tom, seat)
    expect left.status() == 200 and left.text_at("status") == "taken"
    expect not left.contains("tia") and not left.contains(id_of(tia))
  })
}

test "those who can't take the seat at that moment are passed over, and lose their spots" {
  with_club(club => {
    Club { admin, dee, hal, tom, tia, game } = club
    (bob, mo) = (admit(admin, "bob"), club.new_moderator("mo"))
    (quin, cat) = (admit(admin, "quin"), admit(admin, "cat"))
    past_seat = club.played_seat()
    ian = admit(admin, "ian")
    session = offer(dee, game, 1, starts_in: day * 20).text_at("id")
    seat = take_seat(tia, session).text_at("id")
    line_up([bob, ian, mo, quin, cat], session)

    _ = club.disable(bob)
    expect offer(dee, game, 1, id_of(ian), starts_in: day * 10).status() == 201
    expect submit(tom, past_seat).status() == 200 and confirm(mo, past_seat).status() == 200
    for designer in [hal, tom] {
      for _ in 0..5 {
        other = offer(designer, add_prototype(designer), 1).text_at("id")
        expect take_seat(quin, other).status() == 201
      }
    }

    expect leave(tia, seat).status() == 200
    expect dee.get("/seats/{seat}").text_at("booking.tester") == "cat"
    expect line_length(dee, session) == 0
    for member in [ian, mo, quin] { expect rulebook(member, game, 1).status() == 404 }
    expect [ian, mo, quin].map(member => refusal(join_line(member, session)))
      == ["409 not_blind", "409 not_blind", "409 over_quota"]
    expect leave(cat, seat).text_at("status") == "open"
  })
}

test "a seat opens if everyone in its line is passed over" {
  with_club(club => {
    Club { admin, tom, tia, .. } = club
    session = club.session(1)
    seat = take_seat(tom, session).text_at("id")
    line_up([tia], session)
    _ = club.disable(tia)
    expect leave(tom, seat).text_at("status") == "open" and line_length(tom, session) == 0
    expect take_seat(tom, session).status() == 201
  })
}

test "a member who waits for two revisions gets a seat for just one" {
  with_club(club => {
    Club { admin, dee, tom, tia, game, .. } = club
    (cat, dan) = (admit(admin, "cat"), admit(admin, "dan"))
    expect revise(dee, game, "Newer.").status() == 201
    (older, newer) = (club.session(1), club.session(1, revision: 2))
    other_game = offer(dee, add_prototype(dee), 1).text_at("id")
    for session in [older, other_game] { expect take_seat(tom, session).status() == 201 }
    seat = take_seat(tia, newer).text_at("id")
    line_up([cat, dan], older)
    for session in [newer, other_game] { line_up([cat], session) }

    expect leave(tia, seat).status() == 200
    expect [1, 2].map(revision => rulebook(cat, game, revision).status()) == [404, 200]
    expect spots(cat) == [(other_game, 1)] and spots(dan) == [(older, 1)]
    expect take_seat(dan, club.session(1, revision: 2)).status() == 201
    expect line_length(dan, older) == 0
  })
}

test "nobody jumps the line while a tester and the first in it both leave" {
  set_time_limit(5m)
  with_club(club => {
    Club { admin, dee, tom, tia, .. } = club
    (cat, fay, session) = (admit(admin, "cat"), admit(admin, "fay"), club.session(1))
    seat = take_seat(tom, session).text_at("id")
    line_up([tia, cat], session)
    (left, gave_up, jumped) = simulate(only: [], () => {
      tasks.all(
        () => leave(tom, seat),
        () => leave_line(tia, session),
        () => take_seat(fay, session),
      )
    })

    expect left.status() == 200 and refusal(jumped) == "409 no_open_seat"
    tester = dee.get("/seats/{seat}").text_at("booking.tester")
    expect (gave_up.status(), tester, line_length(dee, session)) is (204, "cat", 0)
      | (404, "tia", 1)
  })
}
