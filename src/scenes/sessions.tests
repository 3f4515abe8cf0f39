import json
import tasks
import time
import server/scenarios { Reply, wait }
import ./helpers {
  Club, OfferBody, attend, balance, cancel, confirm, offer, refusal, revise, send_offer, submit,
  take_seat, with_club,
}

with scenarios

test "offering seats holds their credits, which can't be spent again" {
  with_club((Club { dee, game, .. }) => {
    expect offer(dee, game, 3).int_at("seats") == 3
    expect balance(dee) == (2, 3)
    expect refusal(offer(dee, game, 3)) == "409 not_enough_credits"
    expect balance(dee) == (2, 3)
    expect offer(dee, game, 2).status() == 201
    expect balance(dee) == (0, 5)
  })
}

test "offers made at the same time can't share credits" {
  with_club((Club { dee, game, .. }) => {
    statuses = simulate(only: [], () => tasks.map_index(3, _ => offer(dee, game, 2).status()))
    expect statuses.sorted() == [201, 201, 409]
    expect balance(dee) == (1, 4)
  })
}

test "an offer needs a revision of your own game, a real host and a time to come" {
  with_club((Club { dee, tom, game, .. }) => {
    expect offer(tom, game, 1).status() == 404
    expect offer(dee, game, 1, revision: 2).status() == 400
    expect offer(dee, game, 1, host: "nobody").status() == 400
    expect offer(dee, game, 1, starts_in: 0s).status() == 400
    for seats in [-1, 0, 21] { expect offer(dee, game, seats).status() == 400 }
    expect balance(dee) == (5, 0)
  })
}

test "everyone sees the sessions to come, soonest first, and organizers keep seeing theirs" {
  with_club(club => {
    Club { dee, hal, tom, game, .. } = club
    later = offer(dee, game, 1, starts_in: 5h).text_at("id")
    sooner = club.session(1)
    listed = tom.get("/sessions")
    expect listed.text_at("items.0.id") == sooner and listed.text_at("items.1.id") == later
    expect tom.get("/sessions/{sooner}").text_at("host") == "hal"

    wait(2h)
    expect tom.get("/sessions").int_at("items.size") == 1
    expect [dee, hal, tom].map(member => member.get("/me/sessions").int_at("items.size"))
      == [2, 1, 0]
  })
}

test "paging through the sessions to come isn't upset by time passing" {
  with_club((Club { dee, game, .. }) => {
    ids = [1h, 2h, 3h].map(starts_in => offer(dee, game, 1, starts_in: starts_in).text_at("id"))
    first = dee.get("/sessions?limit=2")
    wait(1m)
    expect dee.get("/sessions?from={first.text_at("next")}").text_at("items.0.id") == ids[2]
  })
}

test "a session shows what it was offered with" {
  with_club(club => {
    Club { dee, tom, game, .. } = club
    expect revise(dee, game, "Newer.").status() == 201
    shown = tom.get("/sessions/{club.session(3, revision: 2)}")
    expect ["prototype", "title", "designer", "host", "place"].map(field => shown.text_at(field))
      == [game, "A game", "dee", "hal", "The cafe"]
    expect ["revision", "seats", "open_seats"].map(field => shown.int_at(field)) == [2, 3, 3]
  })
}

fn Club.offer_at(self, starts: Str) -> Reply {
  send_offer(@dee, OfferBody { prototype: @game, starts })
}

test "a session at the end of the calendar can be offered and booked" {
  with_club(club => {
    session = club.offer_at("9999-12-24T23:59:59.999999Z").text_at("id")
    expect take_seat(club.tom, session).text_at("expires") == "9999-12-31T23:59:59.999999Z"
  })
}

test "a session and its testers' week have to end by the year 9999" {
  starts: Text = each(
    "9999-12-25T00:00:00Z",
    "9999-12-31T23:59:59.999999Z",
    "9999-12-31T23:59:59-23:59",
    "+020237-04-25T10:45:03.423488Z",
  )
  with_club(club => {
    expect club.offer_at(starts).status() == 400
    expect club.tom.get("/sessions").int_at("items.size") == 0
  })
}

type Hours = Int where -400 <= it <= 400

test "whenever a session starts, its times can be read, and its tester has a whole week" (
  anytime: Moment,
  hours: Hours,
) {
  set_time_limit(5m)
  last_day = time.parse("9999-12-31T00:00:00Z") else panic("that's a date")
  starts = each(anytime, last_day + hours * 1h)
  with_club(club => {
    offered = club.offer_at(json.encode(starts).trim_chars("\""))
    if offered.status() == 400 { return }
    seat = take_seat(club.tom, offered.text_at("id"))
    expect time.parse(club.tia.get("/sessions").text_at("items.0.starts")) == starts
    expect time.parse(seat.text_at("expires")) is some(expires) and expires - starts == 168h
  })
}

// Dee offers and cancels that many sessions, and is then refused.
fn Club.use_up_quota(self, sessions: Int) {
  for _ in 0..sessions {
    expect cancel(@dee, offer(@dee, @game, 1).text_at("id")).status() == 200
  }

  expect refusal(offer(@dee, @game, 1)) == "409 over_quota"
}

test "a designer can offer 100 sessions, and 10 more for each credit that they've spent" {
  set_time_limit(5m)
  with_club(club => {
    Club { admin, hal, tom, .. } = club
    seat = club.played_seat()
    club.use_up_quota(99)
    expect submit(tom, seat).status() == 200 and attend(hal, seat).status() == 200
    expect confirm(admin, seat).text_at("status") == "paid"
    club.use_up_quota(10)
  })
}
