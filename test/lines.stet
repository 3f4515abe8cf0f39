// Fills lines to their limits on the built server. Then their members come and go for free, by more
// requests than its memory could keep, as in flood.stet.
import json { Json }
import tasks
import web
import ./support/harness { Member, new_session, outlast }

data Spot is Json { position: Int }
data Spots is Json { items: List<Spot> }

fn positions(member: Member) -> List<Int> {
  member.api.get_json<Spots>("/me/waiting").items.map(spot => spot.position)
}

fn rejoin_often(member: Member, session: Str) {
  for number in 0..1_000 {
    for method in ["DELETE", "POST"] {
      request = web.Request { method, headers: [("idempotency-key", "{method}-{number}")] }
      _ = member.api.request("/sessions/{session}/waiting", request)
    }
  }
}

fn main() {
  outlast("lines", "48M", admin => {
    tester = admin.admit("tester")
    sessions = List.filled_by(10, number => new_session(admin, "designer-{number}"))
    seats = sessions.map(session => tester.post("/sessions/{session}/seats"))
    waiters = List.filled_by(20, number => admin.admit("waiter-{number}"))
    for waiter in waiters {
      for session in sessions {
        _ = waiter.api.request("/sessions/{session}/waiting", web.Request { method: "POST" })
      }
    }

    _ = tasks.map_index(20, at => rejoin_often(waiters[at], sessions[0]))

    // Each seat goes to the very last in its line.
    for waiter in waiters[..19] {
      _ = admin.api.request("/members/{waiter.id}/disable", web.Request { method: "POST" })
    }

    last = waiters[19]
    if positions(last).count(position => position == 20) < 9 { panic("a line lost its order") }
    for seat in seats { _ = tester.post("/seats/{seat}/leave") }
    for seat in seats { _ = last.api.get("/seats/{seat}") }
    if not positions(last).is_empty() { panic("a spot outlasted its seat") }
  })
}
