// Tests of the whole server. They find each route by themselves.
import server/access_test { Customer }
import server/request_search
import server/scenarios { move_clock }
import ./scenes/helpers {
  add_prototype, attend, cancel, change_password, confirm, dispute, id_of, join_line, leave,
  leave_line, log_in, name_host, offer, reject, rulebook, sign_up, submit, take_seat, welcome,
  with_server,
}

with scenarios

fn set_up_customer(name: Str) -> Customer {
  expect change_password(sign_up(name), "{name} password", "{name} password").status() == 200
  (owner, spare) = (log_in(name), log_in(name))
  admin = log_in("admin")
  testers = ["early", "late"].map(when => sign_up("{name}-{when}"))
  stranger = sign_up("{name}-stranger")
  for member in [owner, testers[0], testers[1]] { expect welcome(admin, member).status() == 200 }
  game = add_prototype(owner)
  expect rulebook(owner, game, 1).status() == 200

  // One of these goes ahead, and the other is called off.
  session = offer(owner, game, 3, min_testers: 2).text_at("id")
  expect offer(owner, game, 1, min_testers: 1).status() == 201
  seats = testers.map(tester => take_seat(tester, session).text_at("id"))
  move_clock(1h)
  for at, seat in seats { expect submit(testers[at], seat).status() == 200 }
  expect attend(owner, seats[0]).status() == 200
  expect confirm(admin, seats[0]).text_at("status") == "paid"

  // The admin couldn't rule on this dispute if the rejection were theirs.
  rejecter = sign_up("{name}-rejecter")
  expect admin.put("/moderators/{id_of(rejecter)}", "").status() == 204
  expect reject(rejecter, seats[1]).status() == 200 and submit(testers[1], seats[1]).status() == 200
  expect dispute(testers[1], seats[1]).status() == 200

  expect cancel(owner, offer(owner, game, 1).text_at("id")).status() == 200

  // The tester offers a session that's still to come.
  upcoming = offer(testers[0], add_prototype(testers[0]), 1, starts_in: 24h).text_at("id")
  expect leave(owner, take_seat(owner, upcoming).text_at("id")).status() == 200
  given_up = take_seat(testers[1], upcoming).text_at("id")
  expect join_line(owner, upcoming).status() == 201
  expect leave(testers[1], given_up).text_at("status") == "taken"
  expect join_line(testers[1], upcoming).status() == 201
  expect leave_line(testers[1], upcoming).status() == 204
  expect join_line(testers[1], upcoming).status() == 201
  for host in [testers[1], testers[0]] {
    expect name_host(testers[0], upcoming, host).status() == 200
  }

  Customer {
    people: [owner, testers[0], testers[1], stranger],
    staff: [admin, rejecter],
    staff_only: ["/members/*", "/moderators/*", "/moderation/*"],
    leavers: [(spare, spare.new_request("POST", "/logout", ""))],
  }
}

test "each route keeps members apart" {
  set_time_limit(5m)
  access_test.run(with_server, set_up_customer, [
    // Every member may find every session, and take a seat at it or wait for one.
    :grants_access("POST /sessions/:id/seats"),
    :shared("POST /sessions/:id/seats"),
    :shared("POST /sessions/:id/waiting"),
    :shared("GET /sessions"),
    :shared("GET /sessions/:id"),
    // Any member may be named as a host.
    :shared_input("POST /sessions", "host"),
    :shared_input("POST /sessions/:id/host", "host"),
  ])
}

test "no sequence of requests breaks a rule" (seed: request_search.Seed) {
  set_time_limit(5m)
  request_search.run(with_server, seed, set_up_customer)
}
