// Nothing is ever deleted. If a few members could fill the server's memory for free, everyone's
// writes would be refused. So these send more than it has room for, by each kind of request that
// adds a row and costs no credit, apart from signing up and logging in.
import exec
import json
import tasks
import web
import ./support/harness { Member, enter, offer_body, start }

// The server keeps the reply to a write that has a key. Returns the id in that reply.
fn post_with_key(member: Member, key: Str, path: Url, body: Str = "\{}") -> Text {
  request = web.Request { method: "POST", headers: [("idempotency-key", key)], body: :json(body) }
  json.parse(member.api.request(path, request).body).at("id").text()
}

fn upload_all(member: Member) {
  body = json.object()
    .put("title", "a".repeat(200))
    .put("summary", "a".repeat(2_000))
    .put("rulebook", "a".repeat(200_000))
    .finish()
  for number in 0..5 {
    _ = post_with_key(member, "upload-{number}", "/prototypes", body)
  }
}

fn come_and_go(member: Member, session: Str) {
  for number in 0..1_000 {
    seat = post_with_key(member, "take-{number}", "/sessions/{session}/seats")
    _ = post_with_key(member, "leave-{number}", "/seats/{seat}/leave")
  }
}

// Goes on until they're over their quota.
fn offer_and_cancel(member: Member) {
  game = member.post("/prototypes", `{"title":"Tides","rulebook":"Draw two cards."}`)
  for _ in 0..2_000 {
    request = web.Request { method: "POST", body: :json(offer_body(game, 5, Clock.now() + 1h)) }
    reply = member.api.send("/sessions", request)
    if reply.status() == 409 { return }
    session = json.parse(reply.require_success(request).body).at("id").text()
    _ = member.post("/sessions/{session}/cancel")
  }
}

// Fails unless someone can still join, be welcomed and offer a session. Returns its id.
fn new_session(admin: Member, name: Str) -> Text {
  designer = admin.admit(name)
  game = designer.post("/prototypes", `{"title":"Tides","rulebook":"Draw two cards."}`)
  designer.offer(game, 1, Clock.now() + 1h)
}

fn outlast<E>(name: Str, memory_limit: Str, flood: fn(Member) fails E) {
  server = start(memory_limit)
  admin = enter("/login", "admin")
  flood(admin)
  _ = new_session(admin, "after-{name}")
  _ = exec.stop(server, :term, 10s)
}

fn main() {
  // Many small rows.
  outlast("seats", "48M", admin => {
    sessions = List.filled_by(40, number => new_session(admin, "designer-{number}"))
    members = List.filled_by(40, number => admin.admit("visitor-{number}"))
    _ = tasks.map_index(40, at => come_and_go(members[at], sessions[at]))
  })

  // Sessions and their seats, which stay in memory.
  outlast("sessions", "256M", admin => {
    designers = List.filled_by(28, number => admin.admit("canceler-{number}"))
    _ = tasks.map_index(28, at => offer_and_cancel(designers[at]))
  })

  // Large rows.
  outlast("uploads", "256M", admin => {
    for number in 0..300 { upload_all(admin.admit("uploader-{number}")) }
  })
}
