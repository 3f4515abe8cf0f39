import server/scenarios
import ./helpers { add_prototype, admit, log_in, revise, rulebook, welcome, with_server }

with scenarios

test "a designer keeps every revision" {
  with_server(() => {
    dee = admit(log_in("admin"), "dee")
    game = add_prototype(dee)
    expect revise(dee, game, "Draw two.").int_at("latest_revision") == 2
    expect rulebook(dee, game, 1).text_at("rulebook") == "dee's rules"
    expect rulebook(dee, game, 2).text_at("rulebook") == "Draw two."
    for missing in [-1, 0, 3] { expect rulebook(dee, game, missing).status() == 404 }
    expect revise(dee, game, " ").status() == 400
    expect dee.get("/prototypes").int_at("items.0.latest_revision") == 2
  })
}

test "nobody else can read or revise a prototype, not even the admin" {
  with_server(() => {
    admin = log_in("admin")
    expect welcome(admin, admin).status() == 200
    game = add_prototype(admit(admin, "dee"))
    for other in [admit(admin, "tom"), admin] {
      expect rulebook(other, game, 1).status() == 404
      expect revise(other, game, "Mine now.").status() == 404
      expect other.get("/prototypes").int_at("items.size") == 0
    }
  })
}
