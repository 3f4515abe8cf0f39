import tasks
import server/scenarios { day, power_loss, start }
import ./helpers {
  Club, attend, balance, confirm, dispute, pass, refusal, reject, rule_for, submit, with_club,
  write,
}

with scenarios

test "a dispute stops a no-show's refund, and a ruling for the tester pays them" {
  with_club(club => {
    Club { admin, dee, hal, tom, .. } = club
    seat = club.played_seat()
    expect submit(tom, seat).status() == 200 and confirm(admin, seat).status() == 200
    expect attend(hal, seat, false).status() == 200
    expect dispute(tom, seat).text_at("status") == "disputed"
    pass(day * 20)
    expect balance(dee) == (4, 1)

    expect admin.get("/moderation/seats").text_at("items.0.booking.dispute.raised_by") == "tester"
    expect rule_for("tester", admin, seat).text_at("status") == "paid"
    expect refusal(rule_for("designer", admin, seat)) == "409 settled"
    expect balance(dee) == (4, 0) and balance(tom) == (6, 0)
  })
}

test "a designer's dispute holds up payment, and a ruling for them refunds the seat" {
  with_club(club => {
    Club { admin, dee, hal, tom, .. } = club
    seat = club.played_seat()
    expect attend(hal, seat).status() == 200
    expect dispute(dee, seat).status() == 200
    expect submit(tom, seat).status() == 200
    expect refusal(confirm(admin, seat)) == "409 in_dispute"
    expect rule_for("designer", admin, seat).text_at("refund") == "ruling"
    expect balance(dee) == (5, 0) and balance(tom) == (5, 0)
  })
}

test "a tester who wins still needs confirmed feedback, and gets a new week to send it" {
  with_club(club => {
    Club { admin, dee, tom, .. } = club
    seat = club.played_seat()
    expect dispute(dee, seat).status() == 200
    pass(day * 10)
    expect rule_for("tester", admin, seat).text_at("status") == "taken"
    expect refusal(dispute(dee, seat)) == "409 already_disputed"
    pass(day * 6)
    expect submit(tom, seat).status() == 200
    expect confirm(admin, seat).text_at("status") == "paid"
  })
}

test "winning a dispute sends rejected feedback back for review" {
  with_club(club => {
    Club { admin, tom, .. } = club
    seat = club.played_seat()
    expect submit(tom, seat).status() == 200 and reject(admin, seat).status() == 200
    expect dispute(tom, seat).status() == 200
    upheld = rule_for("tester", club.new_moderator("mo"), seat)
    expect upheld.text_at("booking.feedback.status") == "submitted"
  })
}

test "only the two parties can dispute, and nobody judges their own case" {
  with_club(club => {
    Club { admin, dee, hal, tom, .. } = club
    seat = club.played_seat()
    expect refusal(rule_for("designer", admin, seat)) == "409 not_disputed"
    for other in [hal, admin] { expect refusal(dispute(other, seat)) == "403 not_party" }
    expect dispute(tom, seat).status() == 200
    for party in [dee, hal, tom] {
      club.appoint(party)
      expect refusal(rule_for("designer", party, seat)) == "403 not_impartial"
    }
  })
}

test "opposite rulings at the same time move the credit once" {
  with_club(club => {
    Club { admin, dee, tom, .. } = club
    seat = club.played_seat()
    expect submit(tom, seat).status() == 200 and confirm(admin, seat).status() == 200
    expect dispute(tom, seat).status() == 200
    statuses = simulate(only: [], () => {
      tasks.map_index(2, i => rule_for(["tester", "designer"][i], admin, seat).status())
    })

    expect statuses.sorted() == [200, 409]
    expected = if statuses[0] == 200 { ((4, 0), (6, 0)) } else { ((5, 0), (5, 0)) }
    expect (balance(dee), balance(tom)) == expected
  })
}

test "a dispute and its ruling keep the reasons that were given" {
  with_club(club => {
    Club { admin, dee, hal, .. } = club
    seat = club.played_seat()
    expect dispute(dee, seat).status() == 200 and rule_for("tester", admin, seat).status() == 200
    shown = hal.get("/seats/{seat}")
    expect shown.text_at("booking.dispute.raised_by") == "designer"
    expect shown.text_at("booking.dispute.reason") == "That's not what happened."
    expect shown.text_at("booking.dispute.ruling.reason") == "I asked around."
  })
}

test "a designer who lost a dispute hasn't used up the tester's" {
  with_club(club => {
    Club { dee, tom, .. } = club
    (mo, nan) = (club.new_moderator("mo"), club.new_moderator("nan"))
    seat = club.played_seat()
    expect dispute(dee, seat).status() == 200
    first = rule_for("tester", nan, seat)
    expect first.status() == 200 and not first.contains("earlier_dispute")
    expect refusal(dispute(dee, seat)) == "409 already_disputed"
    expect submit(tom, seat).status() == 200 and reject(mo, seat).status() == 200
    expect dispute(tom, seat).status() == 200

    power_loss()
    start([])
    shown = tom.get("/seats/{seat}")
    expect shown.int_at("booking.dispute.number") == 2
    expect shown.text_at("booking.dispute.raised_by") == "tester"
    expect shown.json_at("booking.earlier_dispute") == first.json_at("booking.dispute")
    expect shown.int_at("booking.earlier_dispute.number") == 1
    expect shown.text_at("booking.earlier_dispute.raised_by") == "designer"
    expect shown.text_at("booking.earlier_dispute.ruling.winner") == "tester"

    for stale in [none, some(0), some(1), some(3)] {
      expect refusal(rule_for("tester", nan, seat, stale)) == "409 stale_dispute"
    }

    expect shown.text_at("status") == "disputed" and tom.get("/seats/{seat}").body == shown.body
    expect rule_for("tester", nan, seat, 2).status() == 200
    for party in [dee, tom] {
      expect refusal(dispute(party, seat)) == "409 already_disputed"
    }

    expect confirm(nan, seat, 1).status() == 200
    expect tom.get("/me").int_at("earned") == 1 and dee.get("/me").int_at("spent") == 1
  })
}

test "a designer can dispute after the tester has, which takes back no confirmation" {
  with_club(club => {
    Club { dee, hal, tom, .. } = club
    (mo, nan) = (club.new_moderator("mo"), club.new_moderator("nan"))
    seat = club.played_seat()
    expect attend(hal, seat, false).status() == 200 and dispute(tom, seat).status() == 200
    expect refusal(dispute(dee, seat)) == "409 already_disputed"
    expect rule_for("tester", nan, seat).status() == 200
    expect write(tom, seat, "x").status() == 200 and reject(mo, seat).status() == 200
    expect dispute(dee, seat).status() == 200
    ruled = rule_for("designer", nan, seat, 2)
    expect ruled.text_at("refund") == "ruling"
      and ruled.text_at("booking.attendance") == "confirmed"
    expect balance(dee) == (5, 0)
  })
}

test "of two disputes at the same time, the one that's refused can be raised later" {
  with_club(club => {
    (parties, seat) = ([club.tom, club.dee], club.played_seat())
    statuses = simulate(only: [], () => tasks.map_index(2, i => dispute(parties[i], seat).status()))
    expect statuses.sorted() == [200, 409]
    expect rule_for("tester", club.admin, seat).status() == 200
    for i, party in parties {
      expect dispute(party, seat).status() == if statuses[i] == 409 { 200 } else { 409 }
    }
  })
}

test "a ruling that races another and a second dispute never falls on the second" {
  with_club(club => {
    Club { admin, dee, tom, .. } = club
    (mo, seat) = (club.new_moderator("mo"), club.played_seat())
    expect dispute(dee, seat).status() == 200
    statuses = simulate(only: [], () => {
      tasks.map_index(3, i => match i {
        0 => rule_for("tester", admin, seat).status()
        1 => dispute(tom, seat).status()
        else => rule_for("designer", mo, seat).status()
      })
    })

    expect [statuses[0], statuses[2]].sorted() == [200, 409]
    if statuses[1] == 200 {
      expect tom.get("/seats/{seat}").text_at("status") == "disputed"
    }
  })
}
