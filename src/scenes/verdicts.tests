import server/scenarios
import ./helpers { Club, attend, confirm, refusal, reject, with_club, write }

with scenarios

test "a verdict on feedback that has since been rewritten is refused" {
  with_club(club => {
    Club { admin, hal, tom, tia, .. } = club
    club.appoint(tia)
    seat = club.played_seat()
    expect attend(hal, seat).status() == 200
    first = write(tom, seat, "first")
    expect reject(admin, seat).status() == 200
    second = write(tom, seat, "second")

    expect confirm(tia, seat).status() == 409
    for stale in [
      confirm(tia, seat, 1),
      confirm(tia, seat),
      confirm(tia, seat, 3),
      reject(tia, seat, 1),
    ] {
      expect refusal(stale) == "409 stale_feedback"
    }

    expect [first, second].map(sent => sent.int_at("booking.feedback.version")) == [1, 2]
    expect second.text_at("booking.feedback.status") == "submitted"
    expect tom.get("/seats/{seat}").body == second.body
    expect tom.get("/me").int_at("earned") == 0

    expect confirm(tia, seat, 2).text_at("status") == "paid"
    expect tom.get("/me").int_at("earned") == 1
  })
}
