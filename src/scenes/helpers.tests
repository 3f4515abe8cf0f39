// Helpers for the tests that run the real server on a simulated network, disk and clock.
import json { Json }
import server/scenarios { Reply, TestClient, anonymous, as_user, checkpoint, move_clock, wait }
import ../main

pub fn with_server(scene: fn()) {
  scenarios.run(main.main, settings: ["ADMIN_NAME=admin", "ADMIN_PASSWORD=admin password"], scene)
}

pub fn sign_up(name: Str) -> TestClient { enter("/join", name) }

pub fn log_in(name: Str) -> TestClient { enter("/login", name) }

fn enter(path: Str, name: Str) -> TestClient {
  as_user(name).with_login(anonymous().post(path, "name={name}&password={name}+password", :form))
}

pub fn change_password(member: TestClient, current: Str, new: Str) -> Reply {
  body = json.object().put("current_password", current).put("new_password", new)
  member.post("/me/password", body.finish())
}

pub fn id_of(member: TestClient) -> Text { member.get("/me").text_at("id") }

pub fn welcome(moderator: TestClient, newcomer: TestClient) -> Reply {
  moderator.post("/members/{id_of(newcomer)}/welcome", "")
}

// Signs up a member, and has the moderator welcome them.
pub fn admit(moderator: TestClient, name: Str) -> TestClient {
  member = sign_up(name)
  expect welcome(moderator, member).status() == 200
  member
}

// The status and code of an error, as in "409 already_welcomed".
pub fn refusal(reply: Reply) -> Text { "{reply.status()} {reply.text_at("error")}" }

// The items of a list, each of which can be read as a reply of its own.
pub fn items(list: Reply) -> List<Reply> {
  List.filled_by(list.int_at("items.size"), at => Reply {
    ..list,
    body: list.json_at("items.{at}"),
  })
}

// Returns its id. The first revision reads "NAME's rules".
pub fn add_prototype(designer: TestClient) -> Text {
  body = json.object().put("title", "A game").put("rulebook", "{designer.name}'s rules").finish()
  designer.post("/prototypes", body).text_at("id")
}

pub fn revise(designer: TestClient, prototype: Str, rulebook: Str) -> Reply {
  body = json.object().put("rulebook", rulebook).finish()
  designer.post("/prototypes/{prototype}/revisions", body)
}

pub fn rulebook(reader: TestClient, prototype: Str, revision: Int) -> Reply {
  reader.get("/prototypes/{prototype}/revisions/{revision}")
}

// The body of POST /sessions. An optional field is left out if it's none, and is null if it's
// some(none). `starts` is text, so that a scene can send one that isn't a time.
pub data OfferBody is Json {
  prototype: Text,
  starts: Text,
  seats: Int = 1,
  revision: Int = 1,
  place: Text = "The cafe",
  host: Text?? = none,
  min_testers: Int?? = none,
  decide_at: Moment?? = none,
}

pub fn send_offer(designer: TestClient, body: OfferBody) -> Reply {
  designer.post("/sessions", json.encode(body))
}

// Offers a session that starts in an hour. The host is a member's id. Any minimum is decided
// halfway to the start.
pub fn offer(
  designer: TestClient,
  prototype: Str,
  seats: Int,
  host: Str? = none,
  revision: Int = 1,
  starts_in: Duration = 1h,
  min_testers: Int? = none,
  place: Str = "The cafe",
) -> Reply {
  send_offer(designer, OfferBody {
    prototype,
    starts: "{from_now(starts_in)}",
    seats,
    revision,
    place,
    host: some(host),
    min_testers: some(min_testers),
    decide_at: some(min_testers.map(_ => from_now(starts_in / 2))),
  })
}

// Offers one seat, in the evening of that day in March.
pub fn offer_on(
  date: Int,
  designer: TestClient,
  prototype: Str,
  host: TestClient,
  revision: Int = 1,
) -> Reply {
  starts = "2027-03-{date.zero_pad(2)}T19:00:00Z"
  send_offer(designer, OfferBody { prototype, starts, revision, host: id_of(host) })
}

// A member's credits, as (available, held).
pub fn balance(member: TestClient) -> (Int, Int) {
  account = member.get("/me")
  (account.int_at("available"), account.int_at("held"))
}

// The usual people. Dee has a game, Hal hosts, and Tom and Tia test. All but the admin have been
// welcomed, and so have five credits.
pub data Club {
  admin: TestClient,
  dee: TestClient,
  hal: TestClient,
  tom: TestClient,
  tia: TestClient,
  game: Text,
}

pub fn new_club() -> Club {
  admin = log_in("admin")
  (dee, hal) = (admit(admin, "dee"), admit(admin, "hal"))
  (tom, tia) = (admit(admin, "tom"), admit(admin, "tia"))
  Club { admin, dee, hal, tom, tia, game: add_prototype(dee) }
}

pub fn with_club(scene: fn(Club)) { with_server(() => scene(new_club())) }

// Dee offers a session that Hal hosts. Returns its id.
pub fn Club.session(self, seats: Int, revision: Int = 1) -> Text {
  offer(@dee, @game, seats, id_of(@hal), revision).text_at("id")
}

pub fn take_seat(tester: TestClient, session: Str) -> Reply {
  tester.post("/sessions/{session}/seats", "")
}

pub fn leave(tester: TestClient, seat: Str) -> Reply { tester.post("/seats/{seat}/leave", "") }

pub fn attend(host: TestClient, seat: Str, attended: Bool = true) -> Reply {
  host.post("/seats/{seat}/attendance", json.object().put("attended", attended).finish())
}

pub fn write(tester: TestClient, seat: Str, text: Str) -> Reply {
  tester.post("/seats/{seat}/feedback", json.object().put("text", text).finish())
}

// The feedback reads "NAME got lost".
pub fn submit(tester: TestClient, seat: Str) -> Reply {
  write(tester, seat, "{tester.name} got lost")
}

// Without a version, the request has no body at all.
pub fn confirm(moderator: TestClient, seat: Str, version: Int? = none) -> Reply {
  body = version.map(number => json.object().put("version", number).finish()) else ""
  moderator.post("/moderation/seats/{seat}/confirm-feedback", body)
}

data RejectionBody is Json { reason: Text, version: Int? }

pub fn reject(moderator: TestClient, seat: Str, version: Int? = none) -> Reply {
  body = json.encode(RejectionBody { reason: "Say where.", version })
  moderator.post("/moderation/seats/{seat}/reject-feedback", body)
}

pub fn Club.appoint(self, member: TestClient) {
  expect @admin.put("/moderators/{id_of(member)}", "").status() == 204
}

pub fn Club.dismiss(self, member: TestClient) {
  expect @admin.delete("/moderators/{id_of(member)}").status() == 204
}

// Returns their id, which they can no longer ask for.
pub fn Club.disable(self, member: TestClient) -> Text {
  id = id_of(member)
  expect @admin.post("/members/{id}/disable", "").status() == 200
  id
}

pub fn Club.enable(self, id: Str) {
  expect @admin.post("/members/{id}/enable", "").status() == 200
}

// Signs up a welcomed moderator.
pub fn Club.new_moderator(self, name: Str) -> TestClient {
  member = admit(@admin, name)
  @appoint(member)
  member
}

// The ids of the seats that they're asked to decide.
pub fn queue_of(moderator: TestClient) -> List<Text> {
  items(moderator.get("/moderation/seats")).map(seat => seat.text_at("id"))
}

// Tom takes the only seat at a session, which then starts. Returns the seat's id.
pub fn Club.played_seat(self) -> Text {
  seat = take_seat(@tom, @session(1)).text_at("id")
  move_clock(1h)
  seat
}

pub fn cancel(organizer: TestClient, session: Str) -> Reply {
  organizer.post("/sessions/{session}/cancel", "")
}

// Why each of the session's seats was refunded.
pub fn Club.refunds(self, session: Str) -> List<Text> {
  items(@dee.get("/sessions/{session}/seats")).map(seat => seat.text_at("refund"))
}

pub fn name_host(designer: TestClient, session: Str, host: TestClient) -> Reply {
  name_host_by_id(designer, session, id_of(host))
}

// It sends just one request, so it suits a race or a fault.
pub fn name_host_by_id(designer: TestClient, session: Str, host: Str) -> Reply {
  designer.post("/sessions/{session}/host", json.object().put("host", host).finish())
}

pub fn host_of(viewer: TestClient, session: Str) -> Text {
  viewer.get("/sessions/{session}").text_at("host")
}

// Moves the clock on, and gives the server a moment to notice.
pub fn pass(time: Duration) {
  move_clock(time)
  wait(5s)
}

pub fn dispute(party: TestClient, seat: Str) -> Reply {
  party.post("/seats/{seat}/dispute", `{"reason":"That's not what happened."}`)
}

data RulingBody is Json { winner: Text, reason: Text, number: Int? }

pub fn rule_for(winner: Str, moderator: TestClient, seat: Str, number: Int? = none) -> Reply {
  body = json.encode(RulingBody { winner, reason: "I asked around.", number })
  moderator.post("/moderation/seats/{seat}/ruling", body)
}

pub fn join_line(member: TestClient, session: Str) -> Reply {
  member.post("/sessions/{session}/waiting", "")
}

pub fn leave_line(member: TestClient, session: Str) -> Reply {
  member.delete("/sessions/{session}/waiting")
}

// They join an empty line, in this order.
pub fn line_up(members: [TestClient], session: Str) {
  for ahead, member in members {
    joined = join_line(member, session)
    expect joined.status() == 201 and joined.text_at("session") == session
    expect joined.int_at("position") == ahead + 1
  }
}

pub fn line_length(viewer: TestClient, session: Str) -> Int {
  viewer.get("/sessions/{session}").int_at("waiting")
}

// Each is a session and a position.
pub fn spots(member: TestClient) -> List<(Text, Int)> {
  items(member.get("/me/waiting")).map(spot => (spot.text_at("session"), spot.int_at("position")))
}

pub fn from_now(time: Duration) -> Moment { Moment.from_ms(checkpoint().at) + time }

// Like `session`, but it's decided in half an hour.
pub fn Club.session_needing(self, testers: Int, seats: Int) -> Text {
  offer(@dee, @game, seats, id_of(@hal), min_testers: testers).text_at("id")
}

pub fn decision(viewer: TestClient, session: Str) -> Text {
  viewer.get("/sessions/{session}").text_at("decision")
}
