// Nothing is ever deleted. If a few members could fill the server's memory for free, everyone's
// writes would be refused. So these send more than it has room for, by each kind of request that
// adds a row and costs no credit, apart from signing up and logging in. Uploads are in
// flood_uploads.stet.
import json
import tasks
import web
import ./support/harness { Member, new_session, offer_body, outlast, post_with_key }

fn come_and_go(member: Member, session: Str) {
  for number in 0..1_000 {
    seat = post_with_key(member, "take-{number}", "/sessions/{session}/seats")
    _ = post_with_key(member, "leave-{number}", "/seats/{seat}/leave")
  }
}

// Goes on until they're over their quota.
fn offer_and_cancel(member: Member) {
  game = member.post("/prototypes", `{"title":"Tides","rulebook":"Draw two cards."}`)
  for _ in 0..2_000 {
    request = web.Request { method: "POST", body: :json(offer_body(game, 5, Clock.now() + 1h)) }
    reply = member.api.send("/sessions", request)
    if reply.status() == 409 { return }
    session = json.parse(reply.require_success(request).body).at("id").text()
    _ = member.post("/sessions/{session}/cancel")
  }
}

fn main() {
  // Many small rows.
  outlast("seats", "48M", admin => {
    sessions = List.filled_by(40, number => new_session(admin, "designer-{number}"))
    members = List.filled_by(40, number => admin.admit("visitor-{number}"))
    _ = tasks.map_index(40, at => come_and_go(members[at], sessions[at]))
  })

  // Sessions and their seats, which stay in memory.
  outlast("sessions", "256M", admin => {
    designers = List.filled_by(28, number => admin.admit("canceler-{number}"))
    _ = tasks.map_index(28, at => offer_and_cancel(designers[at]))
  })
}
