import tasks
import server/scenarios
import ./helpers {
  Club, attend, confirm, dispute, refusal, reject, rule_for, submit, with_club, write,
}

with scenarios

test "a verdict on feedback that has since been rewritten is refused" {
  with_club(club => {
    Club { admin, hal, tom, tia, .. } = club
    club.appoint(tia)
    seat = club.played_seat()
    expect attend(hal, seat).status() == 200
    first = write(tom, seat, "first")
    expect reject(admin, seat).status() == 200
    second = write(tom, seat, "second")

    for stale in [
      confirm(tia, seat, 1),
      confirm(tia, seat),
      confirm(tia, seat, 3),
      reject(tia, seat, 1),
    ] {
      expect refusal(stale) == "409 stale_feedback"
    }

    expect [first, second].map(sent => sent.int_at("booking.feedback.version")) == [1, 2]
    expect second.text_at("booking.feedback.status") == "submitted"
    expect tom.get("/seats/{seat}").body == second.body
    expect tom.get("/me").int_at("earned") == 0

    expect confirm(tia, seat, 2).text_at("status") == "paid"
    expect tom.get("/me").int_at("earned") == 1
  })
}

test "feedback that a ruling sends back for review keeps its version" {
  with_club(club => {
    Club { admin, tom, tia, .. } = club
    club.appoint(tia)
    seat = club.played_seat()
    expect [submit(tom, seat), reject(tia, seat), dispute(tom, seat)].all(it => it.status() == 200)
    upheld = rule_for("tester", admin, seat)
    expect upheld.text_at("booking.feedback.status") == "submitted"
    expect upheld.int_at("booking.feedback.version") == 1
    expect confirm(admin, seat).text_at("status") == "paid"
  })
}

test "a confirmation that races a rejection and a rewrite never falls on the rewrite" {
  with_club(club => {
    Club { admin, tom, tia, .. } = club
    club.appoint(tia)
    seat = club.played_seat()
    expect write(tom, seat, "first").status() == 200
    statuses = simulate(only: [], () => {
      tasks.map_index(3, i => match i {
        0 => reject(admin, seat, 1).status()
        1 => write(tom, seat, "junk").status()
        else => confirm(tia, seat, 1).status()
      })
    })

    expect [statuses[0], statuses[2]].sorted() == [200, 409]
    if statuses[2] == 200 {
      expect tom.get("/seats/{seat}").text_at("booking.feedback.text") == "first"
    }
  })
}
