// Anyone can sign up, and nothing is ever deleted. If strangers could fill the server's memory,
// every member's writes would be refused from then on. So these ones send more than it has room
// for.
import exec
import json
import ./support/harness { Member, enter, start }

fn upload_all(stranger: Member, rulebook_size: Int) {
  body = json.object()
    .put("title", "a".repeat(200))
    .put("summary", "a".repeat(2_000))
    .put("rulebook", "a".repeat(rulebook_size))
    .finish()
  for _ in 0..5 { _ = stranger.post("/prototypes", body) }
}

fn main() {
  server = start(memory_limit: "256M")
  (admin, dee) = (enter("/login", "admin"), enter("/join", "dee"))
  _ = admin.post("/members/{dee.id}/welcome")

  for number in 0..300 { upload_all(enter("/join", "stranger-{number}"), 200_000) }

  _ = dee.offer(dee.add_prototype(), 5, Clock.now() + 1h)
  _ = exec.stop(server, :term, 10s)
}
