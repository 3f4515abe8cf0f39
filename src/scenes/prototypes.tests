import server/scenarios
import ./helpers { add_prototype, log_in, refusal, revise, rulebook, sign_up, welcome, with_server }

with scenarios

test "a designer keeps every revision" {
  with_server(() => {
    dee = sign_up("dee")
    game = add_prototype(dee)
    expect revise(dee, game, "Draw two.").int_at("latest_revision") == 2
    expect rulebook(dee, game, 1).text_at("rulebook") == "dee's rules"
    expect rulebook(dee, game, 2).text_at("rulebook") == "Draw two."
    for missing in [-1, 0, 3] { expect rulebook(dee, game, missing).status() == 404 }
    expect revise(dee, game, " ").status() == 400
    expect dee.get("/prototypes").int_at("items.0.latest_revision") == 2
  })
}

test "nobody else can read or revise a prototype, not even the admin" {
  with_server(() => {
    game = add_prototype(sign_up("dee"))
    for other in [sign_up("tom"), log_in("admin")] {
      expect rulebook(other, game, 1).status() == 404
      expect revise(other, game, "Mine now.").status() == 404
      expect other.get("/prototypes").int_at("items.size") == 0
    }
  })
}

test "a newcomer can store five revisions until they're welcomed" {
  with_server(() => {
    dee = sign_up("dee")
    (game, _) = (add_prototype(dee), add_prototype(dee))
    for _ in 0..3 { expect revise(dee, game, "Again.").status() == 201 }
    expect refusal(revise(dee, game, "Again.")) == "409 over_quota"
    expect refusal(dee.post("/prototypes", `{"title":"B","rulebook":"C"}`)) == "409 over_quota"
    expect welcome(log_in("admin"), dee).status() == 200
    expect revise(dee, game, "Again.").int_at("latest_revision") == 5
  })
}
