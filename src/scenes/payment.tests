import tasks
import server/scenarios { move_clock }
import ./helpers {
  Club, add_prototype, attend, balance, confirm, offer, queue_of, refusal, reject, submit,
  take_seat, with_club,
}

with scenarios

test "a tester is paid once both are confirmed, in any order, and not again" {
  host_goes = each(0..3)
  with_club(club => {
    Club { admin, dee, hal, tom, .. } = club
    seat = club.played_seat()
    var steps: List<Text> = ["submit", "confirm"]
    steps.insert(host_goes, "attend")
    for step in steps {
      expect balance(dee) == (4, 1) and balance(tom) == (5, 0)
      reply = match step {
        "submit" => submit(tom, seat)
        "confirm" => confirm(admin, seat)
        else => attend(hal, seat)
      }

      expect reply.status() == 200
    }

    for again in [attend(hal, seat), confirm(admin, seat), attend(hal, seat, false)] {
      expect refusal(again) == "409 settled"
    }

    expect balance(dee) == (4, 0) and balance(tom) == (6, 0)
    expect offer(tom, add_prototype(tom), 6).status() == 201
  })
}

test "confirmations that race pay once" {
  with_club(club => {
    Club { admin, dee, hal, tom, .. } = club
    seat = club.played_seat()
    expect submit(tom, seat).status() == 200
    replies = simulate(only: [], () => {
      tasks.map_index(4, i => if i < 2 { attend(hal, seat) } else { confirm(admin, seat) })
    })

    expect replies.map(reply => reply.status()).sorted() == [200, 200, 409, 409]
    expect balance(dee) == (4, 0) and balance(tom) == (6, 0)
  })
}

test "each step is for one person, once the session has started" {
  with_club(club => {
    Club { admin, dee, hal, tom, .. } = club
    seat = take_seat(tom, club.session(1)).text_at("id")
    for early in [attend(hal, seat), submit(tom, seat)] {
      expect refusal(early) == "409 not_started"
    }

    move_clock(1h)
    for other in [tom, dee, admin] { expect refusal(attend(other, seat)) == "403 not_host" }
    expect refusal(submit(hal, seat)) == "403 not_tester"
    expect refusal(confirm(admin, seat)) == "409 nothing_to_review"
    expect submit(tom, seat).status() == 200
    expect confirm(hal, seat).status() == 403

    for party in [dee, hal, tom] {
      club.appoint(party)
      expect refusal(confirm(party, seat)) == "403 not_impartial"
      expect queue_of(party).is_empty()
    }
  })
}

test "rejected feedback can be rewritten, and the designer reads it only once it's paid for" {
  with_club(club => {
    Club { admin, dee, hal, tom, .. } = club
    seat = club.played_seat()
    expect submit(tom, seat).status() == 200
    expect refusal(submit(tom, seat)) == "409 already_submitted"
    expect admin.get("/moderation/seats").text_at("items.0.booking.feedback.text") == "tom got lost"
    expect reject(admin, seat).status() == 200
    expect queue_of(admin).is_empty()
    expect tom.get("/seats/{seat}").text_at("booking.feedback.reason") == "Say where."
    expect submit(tom, seat).status() == 200
    expect confirm(admin, seat, 2).text_at("status") == "taken"

    expect not dee.get("/seats/{seat}").contains("got lost")
    expect not attend(hal, seat).contains("got lost")
    expect dee.get("/seats/{seat}").text_at("booking.feedback.text") == "tom got lost"
  })
}

test "an account shows what was earned and what was spent" {
  with_club(club => {
    Club { admin, dee, hal, tom, .. } = club
    seat = club.played_seat()
    expect [submit(tom, seat), confirm(admin, seat), attend(hal, seat)].all(
      it => it.status() == 200
    )
    totals = [dee, tom].map(member => member.get("/me"))
    expect totals.map(it => (it.int_at("earned"), it.int_at("spent"))) == [(0, 1), (1, 0)]
  })
}

test "a moderator reads feedback until they're dismissed, even by repeating a request" {
  with_club(club => {
    Club { admin, tom, tia, .. } = club
    seat = club.played_seat()
    expect submit(tom, seat).status() == 200
    club.appoint(tia)
    expect tia.get("/moderation/seats").text_at("items.0.booking.feedback.text") == "tom got lost"
    repeating = tia.with_header("idempotency-key", "review")
    for _ in 0..2 { expect confirm(repeating, seat).contains("got lost") }

    club.dismiss(tia)
    expect tia.get("/seats/{seat}").status() == 404
    expect confirm(repeating, seat).status() == 403

    // Nor does the key bring back the old reply on a route that they may still use.
    reused = submit(repeating, seat)
    expect reused.status() == 409 and not reused.contains("got lost")
  })
}

test "a moderator's list has just what's waiting for them, oldest session first" {
  with_club(club => {
    Club { admin, dee, tom, tia, game, .. } = club
    later = take_seat(tom, offer(dee, game, 1, starts_in: 2h).text_at("id")).text_at("id")
    sooner = take_seat(tia, club.session(1)).text_at("id")
    move_clock(2h)
    expect submit(tom, later).status() == 200 and submit(tia, sooner).status() == 200
    expect queue_of(admin) == [sooner, later]

    expect confirm(admin, sooner).text_at("status") == "taken"
    expect queue_of(admin) == [later]
  })
}
