// Tests of the whole server. They find each route by themselves.
import server/access_test { Customer }
import server/request_search
import server/scenarios
import ./scenes/helpers {
  add_prototype, log_in, offer, rulebook, sign_up, take_seat, welcome, with_server,
}

with scenarios

fn set_up_customer(name: Str) -> Customer {
  (owner, spare) = (sign_up(name), log_in(name))
  admin = log_in("admin")
  expect welcome(admin, owner).status() == 200
  game = add_prototype(owner)
  expect rulebook(owner, game, 1).status() == 200
  tester = sign_up("{name}-tester")
  expect take_seat(tester, offer(owner, game, 2).text_at("id")).status() == 201
  Customer {
    people: [owner, tester],
    staff: [admin],
    staff_only: ["/members/*", "/moderators/*"],
    leavers: [(spare, spare.new_request("POST", "/logout", ""))],
  }
}

test "each route keeps members apart" {
  set_time_limit(5m)
  access_test.run(with_server, set_up_customer, [
    // Every member may find every session, and take a seat at it.
    :grants_access("POST /sessions/:id/seats"),
    :shared("POST /sessions/:id/seats"),
    :shared("GET /sessions"),
    :shared("GET /sessions/:id"),
    :shared_input("POST /sessions", "host"),
  ])
}

test "no sequence of requests breaks a rule" (seed: request_search.Seed) {
  request_search.run(with_server, seed, set_up_customer)
}
