// Runs the built server on real sockets, files and time, with the largest inputs that it allows.
import exec
import json { Json }
import tasks
import unix
import web
import ./support/harness { Member, enter, longest_text, offer_body, start }

data Revision is Json { rulebook: Text }

// A designer may store 500 revisions, and no more.
fn fill_quota(designer: Member, prototype: Str) {
  path: Url = "/prototypes/{prototype}/revisions"
  body = json.object().put("rulebook", "a".repeat(200_000)).finish()
  for _ in 1..500 { _ = designer.post(path, body) }
  one_more = designer.api.send(path, web.Request { method: "POST", body: :json(body) })
  if one_more.status() != 409 { panic("the quota wasn't kept") }
}

// The tester plays one game by each designer, with both confirmations sent at once.
fn earn_credits(admin: Member, tester: Member, designers: [Member]) {
  prototypes = designers.map(designer => designer.add_prototype())
  starts = Clock.now() + 5s
  var seats = List<Text>()
  for at, designer in designers {
    seats.push(tester.post("/sessions/{designer.offer(prototypes[at], 1, starts)}/seats"))
  }

  _ = tasks.sleep(starts - Clock.now() + 100ms)
  for at, seat in seats {
    _ = tester.post(
      "/seats/{seat}/feedback",
      json.object().put("text", longest_text(10_000)).finish(),
    )
    _ = tasks.all(
      () => designers[at].post("/seats/{seat}/attendance", `{"attended":true}`),
      () => admin.post("/moderation/seats/{seat}/confirm-feedback"),
    )
  }
}

// Takes the 19 seats that are left, and every spot in the line.
fn fill_session(admin: Member, session: Str) {
  for number in 0..39 {
    path: Url = if number < 19 {
      "/sessions/{session}/seats"
    } else {
      "/sessions/{session}/waiting"
    }

    _ = admin.admit("tester-{number}").api.request(path, web.Request { method: "POST" })
  }
}

fn uphold(moderator: Member, seat: Str, number: Int) {
  ruling =
    json.object().put("number", number).put("winner", "tester").put("reason", longest_text(2_000))
  _ = moderator.post("/moderation/seats/{seat}/ruling", ruling.finish())
}

// Both sides dispute a seat, and every text in it is as long as it can be.
fn dispute_twice(admin: Member, designer: Member) {
  (tester, rejecter) = (admin.admit("disputer"), admin.admit("rejecter"))
  _ = admin.api.request("/moderators/{rejecter.id}", web.Request { method: "PUT" })
  (game, starts) = (designer.add_prototype(), Clock.now() + 5s)
  seat = tester.post("/sessions/{designer.offer(game, 1, starts)}/seats")
  _ = tasks.sleep(starts - Clock.now() + 100ms)

  objection = json.object().put("reason", longest_text(2_000)).finish()
  _ = designer.post("/seats/{seat}/dispute", objection)
  uphold(admin, seat, 1)
  _ = tester.post(
    "/seats/{seat}/feedback",
    json.object().put("text", longest_text(10_000)).finish(),
  )
  _ = rejecter.post("/moderation/seats/{seat}/reject-feedback", objection)
  _ = tester.post("/seats/{seat}/dispute", objection)
  uphold(admin, seat, 2)
  _ = admin.post("/moderation/seats/{seat}/confirm-feedback")
  tester.check_balance(available: 6, held: 0)
}

fn main() {
  var server = start(memory_limit: "1G")
  (admin, ann) = (enter("/login", "admin"), enter("/join", "ann"))
  designers = List.filled_by(5, i => enter("/join", "designer-{i}"))
  for id in designers.map(designer => designer.id) + [ann.id] {
    _ = admin.post("/members/{id}/welcome")
  }

  // Ann earns enough for the largest session.
  for _ in 0..3 { earn_credits(admin, ann, designers) }
  ann.check_balance(available: 20, held: 0)
  game = ann.add_prototype()
  session = ann.offer(game, 20, Clock.now() + 1h)
  _ = designers[0].post("/sessions/{session}/seats")
  fill_session(admin, session)
  host = designers[1]
  _ = ann.post("/sessions/{session}/host", json.object().put("host", host.id).finish())
  fill_quota(ann, game)

  // All of it is really on the disk.
  _ = exec.stop(server, :kill, 0s)
  server = start(memory_limit: "1G")
  ann.check_balance(available: 0, held: 20)
  assigned = designers[0].api.get_json<Revision>("/prototypes/{game}/revisions/1")
  if assigned.rulebook != longest_text(200_000) { panic("the rulebook has changed") }
  _ = ann.api.get("/me/seats?limit=200")
  _ = host.post("/sessions/{session}/cancel")
  ann.check_balance(available: 20, held: 0)

  // Its rerun is short, and is called off.
  decide_at = Clock.now() + 5s
  rerun = ann.post("/sessions", offer_body(game, 20, decide_at + 1h, decide_at))
  _ = designers[0].post("/sessions/{rerun}/seats")
  ann.check_balance(available: 0, held: 20)
  _ = tasks.sleep(decide_at - Clock.now() + 5s)
  ann.check_balance(available: 20, held: 0)

  // The admin cancels a third, whose host is disabled.
  stranded = ann.offer(game, 20, Clock.now() + 1h)
  _ = ann.post("/sessions/{stranded}/host", json.object().put("host", host.id).finish())
  _ = admin.post("/members/{host.id}/disable")
  _ = admin.post("/sessions/{stranded}/cancel")
  ann.check_balance(available: 20, held: 0)

  dispute_twice(admin, designers[2])

  // On Windows, :term is a kill.
  stopped = exec.stop(server, :term, 10s)
  if stopped is not :exited(0) and Process.system() is not :windows {
    panic("the server didn't stop cleanly")
  }
}
