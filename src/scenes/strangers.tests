import server/scenarios { TestClient }
import ./helpers { Club, name_host, refusal, rulebook, sign_up, take_seat, welcome, with_club }

with scenarios

test "nobody takes a seat or uploads a game until they're welcomed, whatever their role" {
  name: Text = each("stranger", "moderator", "admin")
  with_club(club => {
    Club { admin, game, .. } = club
    newcomer = if name == "admin" { admin } else { sign_up(name) }
    if name == "moderator" { club.appoint(newcomer) }
    (session, upload) = (club.session(1), `{"title":"Tides","rulebook":"Draw two."}`)
    expect refusal(take_seat(newcomer, session)) == "403 not_welcomed"
    expect refusal(newcomer.post("/prototypes", upload)) == "403 not_welcomed"
    expect newcomer.get("/sessions/{session}").int_at("open_seats") == 1
    expect rulebook(newcomer, game, 1).status() == 404
    expect newcomer.get("/prototypes").int_at("items.size") == 0

    expect welcome(admin, newcomer).status() == 200
    expect take_seat(newcomer, session).status() == 201
    expect newcomer.post("/prototypes", upload).status() == 201
  })
}

// Whether they're shown each session's place, which has to be the same in the list and by its id.
fn sees_places(viewer: TestClient, sessions: [Text]) -> List<Bool> {
  listed = viewer.get("/sessions")
  List.filled_by(sessions.size, at => {
    shown = viewer.get("/sessions/{sessions[at]}")
    expect listed.json_at("items.{at}") == shown.body
    shown.contains("The cafe")
  })
}

test "until they're welcomed, an account sees the place of only a session that it hosts" {
  with_club(club => {
    Club { admin, dee, tom, .. } = club
    (sessions, sam) = ([club.session(1), club.session(1)], sign_up("sam"))
    for path in ["/sessions", "/sessions/{sessions[0]}", "/sessions/{sessions[1]}"] {
      expect sam.get(path).body == tom.get(path).body.replace(`"place":"The cafe",`, "")
    }

    for viewer in [tom, admin] { expect sees_places(viewer, sessions) == [true, true] }
    expect name_host(dee, sessions[0], sam).status() == 200
    expect sees_places(sam, sessions) == [true, false]
    expect sam.get("/me/sessions").text_at("items.0.place") == "The cafe"
    expect name_host(dee, sessions[0], dee).status() == 200
    expect sees_places(sam, sessions) == [false, false]
    expect welcome(admin, sam).status() == 200
    expect sees_places(sam, sessions) == [true, true]
  })
}

test "a moderator who was never welcomed sees places until they're dismissed" {
  with_club(club => {
    (sessions, sam) = ([club.session(1)], sign_up("sam"))
    club.appoint(sam)
    expect sees_places(sam, sessions) == [true]
    club.dismiss(sam)
    expect sees_places(sam, sessions) == [false]
  })
}
