// What a moderator may do once they've rejected a seat's feedback.
import server/scenarios { day, kill, start }
import ./helpers {
  Club, attend, balance, confirm, dispute, pass, queue_of, refusal, reject, rule_for, submit,
  with_club,
}

with scenarios

test "a moderator doesn't rule on their own rejection, or judge that version again" {
  with_club(club => {
    Club { hal, tom, .. } = club
    (mo, nan) = (club.new_moderator("mo"), club.new_moderator("nan"))
    seat = club.played_seat()
    expect [attend(hal, seat), submit(tom, seat), reject(mo, seat), dispute(tom, seat)].all(
      it => it.status() == 200
    )
    expect queue_of(nan) == [seat] and queue_of(mo).is_empty()
    expect refusal(rule_for("designer", mo, seat)) == "403 not_impartial"
    kill()
    start([])
    expect refusal(rule_for("designer", mo, seat)) == "403 not_impartial"

    expect rule_for("tester", nan, seat).status() == 200
    for verdict in [confirm(mo, seat, 1), reject(mo, seat, 1)] {
      expect refusal(verdict) == "403 not_impartial"
    }

    expect queue_of(mo).is_empty()
    expect mo.get("/seats/{seat}").text_at("booking.feedback.text") == "tom got lost"
    expect confirm(nan, seat, 1).status() == 200 and tom.get("/me").int_at("earned") == 1
  })
}

test "a moderator may judge a rewrite, but nobody who rejected any version rules" {
  with_club(club => {
    Club { admin, tom, .. } = club
    (mo, nan) = (club.new_moderator("mo"), club.new_moderator("nan"))
    seat = club.played_seat()
    expect [submit(tom, seat), reject(mo, seat, 1), submit(tom, seat)].all(it => it.status() == 200)
    expect queue_of(mo) == [seat]
    expect reject(nan, seat, 2).status() == 200 and dispute(tom, seat).status() == 200
    for moderator in [mo, nan] {
      expect refusal(rule_for("designer", moderator, seat)) == "403 not_impartial"
    }

    expect rule_for("designer", admin, seat).text_at("refund") == "ruling"
  })
}

test "a moderator who rejected the first version has to name the rewrite to confirm it" {
  with_club(club => {
    Club { hal, tom, .. } = club
    (mo, nan) = (club.new_moderator("mo"), club.new_moderator("nan"))
    seat = club.played_seat()
    expect [attend(hal, seat), submit(tom, seat), reject(mo, seat), submit(tom, seat)].all(
      it => it.status() == 200
    )
    expect queue_of(mo) == [seat]
    expect refusal(confirm(mo, seat)) == "403 not_impartial"
    expect refusal(confirm(nan, seat)) == "409 stale_feedback"
    expect refusal(confirm(mo, seat, 3)) == "409 stale_feedback"
    expect confirm(mo, seat, 2).text_at("status") == "paid" and balance(tom) == (6, 0)
  })
}

test "a dispute that nobody may rule on waits for a new moderator, with its credit held" {
  with_club(club => {
    Club { admin, dee, tom, .. } = club
    seat = club.played_seat()
    expect [submit(tom, seat), reject(admin, seat), dispute(tom, seat)].all(
      it => it.status() == 200
    )
    expect refusal(rule_for("tester", admin, seat)) == "403 not_impartial"
    pass(day * 20)
    expect tom.get("/seats/{seat}").text_at("status") == "disputed" and balance(dee) == (4, 1)
    expect rule_for("tester", club.new_moderator("mo"), seat).status() == 200
  })
}

test "a rejection that's retried with its key still gets its first reply" {
  with_club(club => {
    (seat, retrying) = (club.played_seat(), club.admin.with_header("idempotency-key", "once"))
    expect submit(club.tom, seat).status() == 200
    (first, again) = (reject(retrying, seat), reject(retrying, seat))
    expect again.status() == 200 and again.body == first.body
  })
}
