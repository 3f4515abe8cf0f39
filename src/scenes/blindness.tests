import server/scenarios { day }
import ./helpers {
  Club, add_prototype, confirm, dispute, offer, pass, refusal, reject, revise, rule_for, submit,
  take_seat, with_club,
}

with scenarios

test "a seated moderator reads and judges nothing on that game until they've sent their feedback" {
  with_club(club => {
    Club { dee, tom, tia, game, .. } = club
    club.appoint(tia)
    expect revise(dee, game, "Newer.").status() == 201
    own = take_seat(tia, club.session(1, revision: 2)).text_at("id")
    elsewhere = take_seat(tom, offer(dee, add_prototype(dee), 1).text_at("id")).text_at("id")
    seat = club.played_seat()
    expect submit(tom, seat).status() == 200 and submit(tom, elsewhere).status() == 200

    expect tia.get("/seats/{seat}").json_at("booking.feedback") == `{"status":"submitted"}`
    queue = tia.get("/moderation/seats")
    expect queue.int_at("items.size") == 1 and queue.text_at("items.0.id") == elsewhere
    for verdict in [confirm(tia, seat), reject(tia, seat)] {
      expect refusal(verdict) == "403 not_impartial"
    }

    expect confirm(tia, elsewhere).status() == 200

    expect submit(tia, own).status() == 200
    expect tia.get("/seats/{seat}").text_at("booking.feedback.text") == "tom got lost"
    expect confirm(tia, seat).status() == 200
  })
}

test "a seated moderator can't rule either, until they've sent feedback or their seat is settled" {
  way_out: Text = each("rejected feedback", "refund")
  with_club(club => {
    Club { admin, tom, tia, .. } = club
    club.appoint(tia)
    own = take_seat(tia, club.session(1)).text_at("id")
    seat = club.played_seat()
    expect [submit(tom, seat), reject(admin, seat), dispute(tom, seat)].all(
      it => it.status() == 200
    )
    expect tia.get("/seats/{seat}").json_at("booking.feedback") == `{"status":"rejected"}`
    expect tia.get("/moderation/seats").int_at("items.size") == 0
    expect refusal(rule_for("designer", tia, seat)) == "403 not_impartial"

    if way_out == "refund" {
      pass(day * 7)
    } else {
      expect submit(tia, own).status() == 200 and reject(admin, own).status() == 200
    }

    expect tia.get("/moderation/seats").text_at("items.0.booking.feedback.reason") == "Say where."
    expect rule_for("designer", tia, seat).status() == 200
  })
}
