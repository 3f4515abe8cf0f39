import server/scenarios
import ./helpers { Club, refusal, rulebook, sign_up, take_seat, welcome, with_club }

with scenarios

test "nobody takes a seat or uploads a game until they're welcomed, whatever their role" {
  name: Text = each("stranger", "moderator", "admin")
  with_club(club => {
    Club { admin, game, .. } = club
    newcomer = if name == "admin" { admin } else { sign_up(name) }
    if name == "moderator" { club.appoint(newcomer) }
    (session, upload) = (club.session(1), `{"title":"Tides","rulebook":"Draw two."}`)
    expect refusal(take_seat(newcomer, session)) == "403 not_welcomed"
    expect refusal(newcomer.post("/prototypes", upload)) == "403 not_welcomed"
    expect newcomer.get("/sessions/{session}").int_at("open_seats") == 1
    expect rulebook(newcomer, game, 1).status() == 404
    expect newcomer.get("/prototypes").int_at("items.size") == 0

    expect welcome(admin, newcomer).status() == 200
    expect take_seat(newcomer, session).status() == 201
    expect newcomer.post("/prototypes", upload).status() == 201
  })
}
