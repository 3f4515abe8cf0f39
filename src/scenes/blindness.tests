import server/scenarios { TestClient, day, kill, start }
import ./helpers {
  Club, add_prototype, cancel, confirm, dispute, offer, offer_on, pass, queue_of, refusal, reject,
  revise, rule_for, rulebook, submit, take_seat, with_club,
}

with scenarios

test "a seated moderator reads and judges nothing on that game until they've sent their feedback" {
  with_club(club => {
    Club { dee, tom, tia, game, .. } = club
    club.appoint(tia)
    expect revise(dee, game, "Newer.").status() == 201
    own = take_seat(tia, club.session(1, revision: 2)).text_at("id")
    elsewhere = take_seat(tom, offer(dee, add_prototype(dee), 1).text_at("id")).text_at("id")
    seat = club.played_seat()
    expect submit(tom, seat).status() == 200 and submit(tom, elsewhere).status() == 200

    expect tia.get("/seats/{seat}").json_at("booking.feedback") == `{"status":"submitted"}`
    expect queue_of(tia) == [elsewhere]
    for verdict in [confirm(tia, seat), reject(tia, seat)] {
      expect refusal(verdict) == "403 not_impartial"
    }

    expect confirm(tia, elsewhere).status() == 200

    expect submit(tia, own).status() == 200
    expect tia.get("/seats/{seat}").text_at("booking.feedback.text") == "tom got lost"
    expect confirm(tia, seat).status() == 200
  })
}

test "a seated moderator can't rule either, until they've sent feedback or their seat is settled" {
  way_out: Text = each("rejected feedback", "refund")
  with_club(club => {
    Club { admin, tom, tia, .. } = club
    club.appoint(tia)
    own = take_seat(tia, club.session(1)).text_at("id")
    seat = club.played_seat()
    expect [submit(tom, seat), reject(admin, seat), dispute(tom, seat)].all(
      it => it.status() == 200
    )
    expect tia.get("/seats/{seat}").json_at("booking.feedback") == `{"status":"rejected"}`
    expect queue_of(tia).is_empty()
    expect refusal(rule_for("designer", tia, seat)) == "403 not_impartial"

    if way_out == "refund" {
      pass(day * 7)
    } else {
      expect submit(tia, own).status() == 200 and reject(admin, own).status() == 200
    }

    expect tia.get("/moderation/seats").text_at("items.0.booking.feedback.reason") == "Say where."
    expect rule_for("designer", tia, seat).status() == 200
  })
}

// An earlier version may have stored a reply for them that has a neighbor's feedback in it.
test "a seated moderator's verdict is refused before its idempotency key is looked up" {
  with_club(club => {
    club.appoint(club.tia)
    repeating = club.tia.with_header("idempotency-key", "used")
    expect take_seat(repeating, club.session(1)).status() == 201
    seat = club.played_seat()
    for verdict in [
      confirm(repeating, seat),
      reject(repeating, seat),
      rule_for("tester", repeating, seat),
    ] {
      expect refusal(verdict) == "403 not_impartial"
    }
  })
}

// Dee offers a seat on that day in March. Returns the session's id.
fn Club.session_on(self, date: Int, host: TestClient, revision: Int = 1) -> Text {
  offer_on(date, @dee, @game, host, revision).text_at("id")
}

test "a host gets no seat at a later session of that game, unless their own is canceled" {
  revision = each(1, 2)
  with_club(club => {
    Club { dee, hal, tia, game, .. } = club
    expect revise(dee, game, "Newer.").status() == 201
    hosted = club.session_on(10, hal)
    (later, same_time) = (club.session_on(20, dee, revision), club.session_on(10, dee, revision))
    for session in [later, same_time] { expect refusal(take_seat(hal, session)) == "409 not_blind" }
    expect refusal(take_seat(hal, hosted)) == "403 own_session"
    expect rulebook(hal, game, revision).status() == 404

    expect cancel(dee, hosted).status() == 200
    expect take_seat(hal, later).status() == 201

    _ = club.session_on(15, tia)
    expect take_seat(tia, club.session_on(5, dee, revision)).status() == 201
  })
}

test "whoever has judged a game gets no seat for it, even after a dismissal and a restart" {
  judgment: Text = each("reject", "confirm", "rule")
  with_club(club => {
    Club { admin, dee, hal, tom, tia, game } = club
    club.appoint(tia)
    seat = club.played_seat()
    expect submit(tom, seat).status() == 200
    if judgment == "rule" { expect dispute(tom, seat).status() == 200 }
    judged = match judgment {
      "reject" => reject(tia, seat)
      "confirm" => confirm(tia, seat)
      else => rule_for("designer", tia, seat)
    }

    expect judged.status() == 200
    club.dismiss(tia)
    kill()
    start([])

    expect revise(dee, game, "Newer.").status() == 201
    session = club.session_on(20, dee, revision: 2)
    another_game = offer(dee, add_prototype(dee), 2).text_at("id")
    for insider in [tia, hal] {
      expect refusal(take_seat(insider, session)) == "409 not_blind"
      expect rulebook(insider, game, 2).status() == 404
      expect take_seat(insider, another_game).status() == 201
    }
  })
}

test "a moderator who has only read feedback, or whose verdict was refused, still gets a seat" {
  with_club(club => {
    Club { tom, tia, .. } = club
    club.appoint(tia)
    seat = club.played_seat()
    expect submit(tom, seat).status() == 200
    expect tia.get("/seats/{seat}").contains("got lost")
    expect refusal(confirm(tia, seat, 2)) == "409 stale_feedback"
    expect take_seat(tia, club.session(1)).status() == 201
    expect not tia.get("/seats/{seat}").contains("got lost")
  })
}
