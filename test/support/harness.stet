// Starts the built server, and calls it as a member, for the scripts in test/.
import exec
import json { Json }
import settings
import web

data Entered is Json { id: Text, token: Text }
data Identified is Json { id: Text }
data Balance is Json { available: Int, held: Int }

pub data Member { id: Text, api: web.Client }

const password: Str = "a long password"

// Starts the server, and waits until it says that it's ready.
pub fn start(memory_limit: Str) -> exec.Child {
  program = settings.program("PROGRAM") else panic("PROGRAM isn't set")
  options = exec.Start {
    output: :pipe,
    error: :inherit,
    env: [
      exec.Variable { name: "ADMIN_NAME", value: "admin" },
      exec.Variable { name: "ADMIN_PASSWORD", value: password },
      exec.Variable { name: "STET_MEMORY", value: memory_limit },
    ],
    overrides: exec.any_environment(),
  }

  :started(server) = exec.start(program, options) else panic("the server didn't start")
  if Exec.stream(server, :output)?.next() is none { panic("the server didn't start") }
  server
}

pub fn enter(path: Url, name: Str) -> Member {
  url = settings.url("URL") else panic("URL isn't set")
  login = json.object().put("name", name).put("password", password).finish()
  Entered { id, token } = web.Client { site: web.site(url) }.post_json<Entered>(path, login)
  Member {
    id,
    api: web.Client { site: web.site(url), auth: web.bearer_from_secret(copy token, url) },
  }
}

// Fails unless the server accepts it. Returns the id in the reply.
pub fn Member.post(self, path: Url, body: Str = "\{}") -> Text {
  @api.post_json<Identified>(path, body).id
}

// Signs up a member, whom this moderator welcomes.
pub fn Member.admit(self, name: Str) -> Member {
  member = enter("/join", name)
  _ = @post("/members/{member.id}/welcome")
  member
}

pub fn Member.check_balance(self, available: Int, held: Int) {
  if @api.get_json<Balance>("/me") != Balance { available, held } { panic("a balance is wrong") }
}

// JSON takes six bytes to write each of these.
pub fn longest_text(bytes: Int) -> Text { "\u{1}".repeat(bytes) }

pub fn Member.add_prototype(self) -> Text {
  body = json.object()
    .put("title", longest_text(200))
    .put("summary", longest_text(2_000))
    .put("rulebook", longest_text(200_000))
  @post("/prototypes", body.finish())
}

pub fn Member.offer(self, prototype: Str, seats: Int, starts: Moment) -> Text {
  @post("/sessions", offer_body(prototype, seats, starts))
}

// With a `decide_at`, the session needs all of its seats to be taken.
pub fn offer_body(prototype: Str, seats: Int, starts: Moment, decide_at: Moment? = none) -> Text {
  json.object()
    .put("prototype", prototype)
    .put("revision", 1)
    .put("seats", seats)
    .put("starts", "{starts}")
    .put("place", longest_text(2_000))
    .put("min_testers", decide_at.map(_ => seats))
    .put("decide_at", decide_at)
    .finish()
}

// The server keeps the reply to a write that has a key. Returns the id in that reply.
pub fn post_with_key(member: Member, key: Str, path: Url, body: Str = "\{}") -> Text {
  request = web.Request { method: "POST", headers: [("idempotency-key", key)], body: :json(body) }
  json.parse(member.api.request(path, request).body).at("id").text()
}

// Fails unless someone can still join, be welcomed and offer a session. Returns its id.
pub fn new_session(admin: Member, name: Str) -> Text {
  designer = admin.admit(name)
  game = designer.post("/prototypes", `{"title":"Tides","rulebook":"Draw two cards."}`)
  designer.offer(game, 1, Clock.now() + 1h)
}

pub fn outlast<E>(name: Str, memory_limit: Str, flood: fn(Member) fails E) {
  server = start(memory_limit)
  admin = enter("/login", "admin")
  flood(admin)
  _ = new_session(admin, "after-{name}")
  _ = exec.stop(server, :term, 10s)
}
