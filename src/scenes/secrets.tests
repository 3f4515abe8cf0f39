// Each test plays one scene twice, with a different secret. Then the outsiders call every route,
// including any that's added later, and have to get the same bytes both times.
import server/scenarios { TestClient, move_clock }
import server/two_worlds
import ./helpers {
  Club, attend, cancel, confirm, dispute, join_line, leave, name_host, new_club, offer, reject,
  revise, rule_for, sign_up, submit, take_seat, with_server, write,
}

with scenarios

// Tom and Tia play at the same session. Returns Tom's seat.
fn Club.shared_table(self) -> Text {
  session = @session(2)
  seat = take_seat(@tom, session).text_at("id")
  expect take_seat(@tia, session).status() == 201
  move_clock(1h)
  seat
}

// `two_worlds` can't make up these requests by itself once the session has started.
fn try_late_requests(club: Club, outsiders: [TestClient], seat: Str) {
  session = club.dee.get("/seats/{seat}").text_at("session")
  for outsider in outsiders {
    _ = (cancel(outsider, session), leave(outsider, seat), attend(outsider, seat, false))
    _ = (join_line(outsider, session), name_host(outsider, session, outsider))
  }
}

// Takes Tom's seat through every step, so that those replies are compared too.
fn Club.play_out(self, seat: Str) {
  session = leave(@tom, seat).text_at("session")
  expect take_seat(@tom, session).text_at("id") == seat
  for member in [@tom, @tia, @hal, @admin] {
    _ = (join_line(member, session), name_host(member, session, member))
  }

  move_clock(1h)
  replies = [
    attend(@hal, seat, false),
    submit(@tom, seat),
    reject(@new_moderator("mo"), seat),
    dispute(@tom, seat),
    rule_for("tester", @admin, seat),
    confirm(@admin, seat),
  ]
  expect replies.all(reply => reply.status() == 200)
}

type Stage = submitted | confirmed | rejected | disputed | refunded

test "until it's paid for, feedback is hidden from the designer, the host and other testers" {
  set_time_limit(5m)
  stage = each(Stage.all)
  two_worlds.run(with_server, worlds => {
    club = new_club()
    Club { admin, dee, hal, tom, tia, .. } = club
    seat = club.shared_table()

    // Being a moderator is no help to someone who has a part in the seat.
    for organizer in [dee, hal] { club.appoint(organizer) }

    _ = worlds.secretly_either(
      owner: tom,
      outsiders: [dee, hal, tia],
      () => write(tom, seat, "Dull."),
      () => write(tom, seat, "We all loved it, once we found the scoring rules."),
    )
    if stage is :confirmed | :refunded { expect confirm(admin, seat).status() == 200 }
    if stage == :rejected { expect reject(admin, seat).status() == 200 }
    if stage is :disputed | :refunded { expect dispute(dee, seat).status() == 200 }
    if stage == :refunded { expect rule_for("designer", admin, seat).status() == 200 }
    try_late_requests(club, [dee, hal, tia], seat)
  })
}

test "paid feedback is still hidden from the host and other testers" {
  set_time_limit(5m)
  two_worlds.run(with_server, worlds => {
    club = new_club()
    Club { admin, dee, hal, tom, tia, .. } = club
    seat = club.shared_table()
    _ = worlds.secretly_either(
      owner: dee,
      outsiders: [hal, tia],
      () => write(tom, seat, "Dull."),
      () => write(tom, seat, "We all loved it, once we found the scoring rules."),
    )
    expect confirm(admin, seat).status() == 200
    expect attend(hal, seat).text_at("status") == "paid"
    try_late_requests(club, [hal, tia], seat)
    for outsider in [hal, tia] { _ = dispute(outsider, seat) }
  })
}

test "why feedback was rejected is hidden like the feedback" {
  set_time_limit(5m)
  two_worlds.run(with_server, worlds => {
    club = new_club()
    Club { admin, dee, hal, tom, tia, .. } = club
    seat = club.shared_table()
    expect submit(tom, seat).status() == 200
    path = "/moderation/seats/{seat}/reject-feedback"
    _ = worlds.secretly_either(
      owner: tom,
      outsiders: [dee, hal, tia],
      () => admin.post(path, `{"reason":"Too short."}`),
      () => admin.post(path, `{"reason":"You say the scoring is broken, but not how."}`),
    )
    try_late_requests(club, [dee, hal, tia], seat)
  })
}

test "feedback is hidden from a moderator at the same table, until they send their own" {
  set_time_limit(5m)
  is_rejected = each(true, false)
  two_worlds.run(
    with_server,
    worlds => {
      club = new_club()
      Club { admin, tom, tia, .. } = club
      seat = club.shared_table()
      club.appoint(tia)
      _ = worlds.secretly_either(
        owner: tom,
        outsiders: [tia],
        () => write(tom, seat, "Dull."),
        () => write(tom, seat, "We all loved it, once we found the scoring rules."),
      )
      _ = (confirm(tia, seat), reject(tia, seat), rule_for("tester", tia, seat))
      if is_rejected { expect reject(admin, seat).status() == 200 }
      try_late_requests(club, [tia], seat)
    },
    except: ["POST /seats/:id/feedback"],
  )
}

test "nobody but its designer can tell that a game has a newer revision" {
  set_time_limit(5m)
  two_worlds.run(with_server, worlds => {
    club = new_club()
    Club { admin, dee, hal, tom, tia, game } = club
    seat = take_seat(tom, club.session(1)).text_at("id")
    _ = worlds.secretly(
      owner: dee,
      outsiders: [tom, tia, hal, admin],
      () => revise(dee, game, "Newer."),
    )
    club.play_out(seat)
    expect take_seat(tia, club.session(2)).status() == 201
    worlds.also_get(["/prototypes/{game}/revisions/1", "/prototypes/{game}/revisions/2"])
  })
}

test "a revision in play is hidden from its host, moderators and another revision's testers" {
  set_time_limit(5m)
  two_worlds.run(with_server, worlds => {
    club = new_club()
    Club { admin, dee, hal, tom, tia, game } = club
    seat = take_seat(tom, club.session(1)).text_at("id")
    _ = worlds.secretly_either(
      owner: tia,
      outsiders: [tom, hal, admin],
      () => revise(dee, game, "Draw two."),
      () => revise(dee, game, "Roll, and move that many spaces."),
    )
    club.play_out(seat)
    expect take_seat(tia, club.session(2, revision: 2)).status() == 201
    worlds.also_get(["/prototypes/{game}/revisions/1", "/prototypes/{game}/revisions/2"])
  })
}

test "a session's place is hidden from strangers, even one who was its host or hosts another" {
  set_time_limit(5m)
  two_worlds.run(with_server, worlds => {
    club = new_club()
    Club { dee, tom, game, .. } = club
    (stranger, old_host) = (sign_up("sam"), sign_up("sue"))
    offered = worlds.secretly_either(
      owner: tom,
      outsiders: [stranger, old_host],
      () => offer(dee, game, 1, place: "The library"),
      () => offer(dee, game, 1, place: "12 Elm St, door code 4411"),
    )
    session = offered.text_at("id")
    for host in [old_host, dee] { expect name_host(dee, session, host).status() == 200 }
    expect name_host(dee, club.session(1), old_host).status() == 200
    seat = take_seat(tom, session).text_at("id")
    try_late_requests(club, [stranger, old_host], seat)
  })
}
