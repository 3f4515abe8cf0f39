// The sizes of texts and pages.
import json
import server/scenarios { Reply, TestClient }
import ./helpers { Club, with_club, write }

with scenarios

fn upload(designer: TestClient, title: Str, rulebook: Str) -> Reply {
  designer.post("/prototypes", json.object().put("title", title).put("rulebook", rulebook).finish())
}

fn dispute_for(party: TestClient, seat: Str, reason: Str) -> Reply {
  party.post("/seats/{seat}/dispute", json.object().put("reason", reason).finish())
}

test "a title and a rulebook are limited in bytes" {
  with_club((Club { dee, .. }) => {
    expect upload(dee, "é".repeat(100), "Draw two.").status() == 201
    expect upload(dee, "é".repeat(100) + "a", "Draw two.").status() == 400
    expect upload(dee, "Tides", "a".repeat(200_001)).status() == 400
  })
}

test "feedback or a reason that's too long leaves the seat as it was" {
  with_club(club => {
    (tom, seat) = (club.tom, club.played_seat())
    expect write(tom, seat, "a".repeat(10_001)).status() == 400
    expect dispute_for(tom, seat, "a".repeat(2_001)).status() == 400
    shown = tom.get("/seats/{seat}")
    expect shown.text_at("status") == "taken"
    expect shown.text_at("booking.feedback.status") == "missing"
    expect dispute_for(tom, seat, "a".repeat(2_000)).status() == 200
  })
}

test "a page has from 1 to 200 items" {
  with_club(club => {
    expect [0, 200, 201].map(limit => club.tom.get("/sessions?limit={limit}").status())
      == [400, 200, 400]
  })
}
