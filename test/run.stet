// Runs the built server on real sockets, files and time, with the largest inputs that it allows.
import exec
import json { Json }
import settings
import tasks
import unix
import web

data Entered is Json { id: Text, token: Text }
data Identified is Json { id: Text }
data Balance is Json { available: Int, held: Int }
data Revision is Json { rulebook: Text }

data Member { id: Text, api: web.Client }

const password: Str = "a long password"

// Starts the server, and waits until it says that it's ready.
fn start() -> exec.Child {
  program = settings.program("PROGRAM") else panic("PROGRAM isn't set")
  options = exec.Start {
    output: :pipe,
    error: :inherit,
    env: [
      exec.Variable { name: "ADMIN_NAME", value: "admin" },
      exec.Variable { name: "ADMIN_PASSWORD", value: password },
    ],
    overrides: exec.any_environment(),
  }

  :started(server) = exec.start(program, options) else panic("the server didn't start")
  if Exec.stream(server, :output)?.next() is none { panic("the server didn't start") }
  server
}

fn enter(path: Url, name: Str) -> Member {
  url = settings.url("URL") else panic("URL isn't set")
  login = json.object().put("name", name).put("password", password).finish()
  Entered { id, token } = web.Client { site: web.site(url) }.post_json<Entered>(path, login)
  Member {
    id,
    api: web.Client { site: web.site(url), auth: web.bearer_from_secret(copy token, url) },
  }
}

// Fails unless the server accepts it. Returns the id in the reply.
fn Member.post(self, path: Url, body: Str = "\{}") -> Text {
  @api.post_json<Identified>(path, body).id
}

fn Member.check_balance(self, available: Int, held: Int) {
  if @api.get_json<Balance>("/me") != Balance { available, held } { panic("a balance is wrong") }
}

// JSON takes six bytes to write each of these.
fn longest_text(bytes: Int) -> Text { "\u{1}".repeat(bytes) }

fn Member.add_prototype(self) -> Text {
  body = json.object()
    .put("title", longest_text(200))
    .put("summary", longest_text(2_000))
    .put("rulebook", longest_text(200_000))
  @post("/prototypes", body.finish())
}

fn Member.offer(self, prototype: Str, seats: Int, starts: Moment) -> Text {
  body = json.object()
    .put("prototype", prototype)
    .put("revision", 1)
    .put("seats", seats)
    .put("starts", "{starts}")
    .put("place", longest_text(2_000))
  @post("/sessions", body.finish())
}

// A designer may store 500 revisions, and no more.
fn fill_quota(designer: Member, prototype: Str) {
  path: Url = "/prototypes/{prototype}/revisions"
  body = json.object().put("rulebook", "a".repeat(200_000)).finish()
  for _ in 1..500 { _ = designer.post(path, body) }
  one_more = designer.api.send(path, web.Request { method: "POST", body: :json(body) })
  if one_more.status() != 409 { panic("the quota wasn't kept") }
}

// The tester plays one game by each designer, with both confirmations sent at once.
fn earn_credits(admin: Member, tester: Member, designers: [Member]) {
  prototypes = designers.map(designer => designer.add_prototype())
  starts = Clock.now() + 5s
  var seats = List<Text>()
  for at, designer in designers {
    seats.push(tester.post("/sessions/{designer.offer(prototypes[at], 1, starts)}/seats"))
  }

  _ = tasks.sleep(starts - Clock.now() + 100ms)
  for at, seat in seats {
    _ = tester.post(
      "/seats/{seat}/feedback",
      json.object().put("text", longest_text(10_000)).finish(),
    )
    _ = tasks.all(
      () => designers[at].post("/seats/{seat}/attendance", `{"attended":true}`),
      () => admin.post("/moderation/seats/{seat}/confirm-feedback"),
    )
  }
}

fn main() {
  var server = start()
  (admin, ann) = (enter("/login", "admin"), enter("/join", "ann"))
  designers = List.filled_by(5, i => enter("/join", "designer-{i}"))
  for id in designers.map(designer => designer.id) + [ann.id] {
    _ = admin.post("/members/{id}/welcome")
  }

  // Ann earns enough for the largest session.
  for _ in 0..3 { earn_credits(admin, ann, designers) }
  ann.check_balance(available: 20, held: 0)
  game = ann.add_prototype()
  session = ann.offer(game, 20, Clock.now() + 1h)
  _ = designers[0].post("/sessions/{session}/seats")
  fill_quota(ann, game)

  // All of it is really on the disk.
  _ = exec.stop(server, :kill, 0s)
  server = start()
  ann.check_balance(available: 0, held: 20)
  assigned = designers[0].api.get_json<Revision>("/prototypes/{game}/revisions/1")
  if assigned.rulebook != longest_text(200_000) { panic("the rulebook has changed") }
  _ = ann.api.get("/me/seats?limit=200")
  _ = ann.post("/sessions/{session}/cancel")
  ann.check_balance(available: 20, held: 0)

  // On Windows, :term is a kill.
  stopped = exec.stop(server, :term, 10s)
  if stopped is not :exited(0) and Process.system() is not :windows {
    panic("the server didn't stop cleanly")
  }
}
