// Helpers for the tests that run the real server on a simulated network, disk and clock.
import json
import server/scenarios { Reply, TestClient, anonymous, as_user }
import ../main

pub fn with_server(scene: fn()) {
  scenarios.run(main.main, settings: ["ADMIN_NAME=admin", "ADMIN_PASSWORD=admin password"], scene)
}

pub fn sign_up(name: Str) -> TestClient { enter("/join", name) }

pub fn log_in(name: Str) -> TestClient { enter("/login", name) }

fn enter(path: Str, name: Str) -> TestClient {
  as_user(name).with_login(anonymous().post(path, "name={name}&password={name}+password", :form))
}

pub fn id_of(member: TestClient) -> Text { member.get("/me").text_at("id") }

pub fn welcome(moderator: TestClient, newcomer: TestClient) -> Reply {
  moderator.post("/members/{id_of(newcomer)}/welcome", "")
}

// The status and code of an error, as in "409 already_welcomed".
pub fn refusal(reply: Reply) -> Text { "{reply.status()} {reply.text_at("error")}" }

// Returns its id. The first revision reads "NAME's rules".
pub fn add_prototype(designer: TestClient) -> Text {
  body = json.object().put("title", "A game").put("rulebook", "{designer.name}'s rules").finish()
  designer.post("/prototypes", body).text_at("id")
}

pub fn revise(designer: TestClient, prototype: Str, rulebook: Str) -> Reply {
  body = json.object().put("rulebook", rulebook).finish()
  designer.post("/prototypes/{prototype}/revisions", body)
}

pub fn rulebook(reader: TestClient, prototype: Str, revision: Int) -> Reply {
  reader.get("/prototypes/{prototype}/revisions/{revision}")
}
