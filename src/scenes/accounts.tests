import json
import tasks
import server/scenarios { Reply, TestClient, as_user, anonymous, day, kill, move_clock, start }
import ./helpers {
  Club, attend, change_password, confirm, id_of, items, log_in, refusal, sign_up, submit, welcome,
  with_club, with_server,
}

with scenarios

test "a token works after a crash, and until its member logs out" {
  with_server(() => {
    ann = sign_up("ann")
    kill()
    start([])
    expect ann.get("/me").text_at("name") == "ann"
    expect ann.post("/logout", "").status() == 204
    expect ann.get("/me").status() == 401
    expect anonymous().get("/me").status() == 401
    expect log_in("ann").get("/me").text_at("name") == "ann"
  })
}

test "a token lasts 30 days" {
  with_server(() => {
    ann = sign_up("ann")
    move_clock(day * 30 - 1m)
    expect ann.get("/me").status() == 200
    move_clock(1m)
    expect ann.get("/me").status() == 401
  })
}

test "a member keeps 20 tokens, and another login ends the one that was used longest ago" {
  with_server(() => {
    var tokens = [sign_up("tom")] + List.filled_by(19, _ => {
      move_clock(1s)
      log_in("tom")
    })

    move_clock(1h)
    expect tokens[0].get("/me").status() == 200
    tokens.push(log_in("tom"))
    for at, token in tokens {
      expect token.get("/me").status() == if at == 1 { 401 } else { 200 }
    }
  })
}

test "a sign-up or a new password that's retried with its key is refused, though it worked" {
  with_server(() => {
    joining = anonymous().with_header("idempotency-key", "join")
    login = `{"name":"zed","password":"zed password"}`
    expect joining.post("/join", login).status() == 201
    expect refusal(joining.post("/join", login)) == "409 taken"

    changing = log_in("zed").with_header("idempotency-key", "change")
    for status in [200, 401] {
      expect change_password(changing, "zed password", "a fresh secret").status() == status
    }

    expect try_login("zed", "a fresh secret").status() == 200
  })
}

test "a newcomer gets five credits from a moderator, once" {
  with_server(() => {
    (admin, ann) = (log_in("admin"), sign_up("ann"))
    expect ann.get("/me").int_at("available") == 0
    expect welcome(ann, ann).status() == 403
    expect welcome(admin, ann).status() == 200
    expect refusal(welcome(admin, ann)) == "409 already_welcomed"
    expect ann.get("/me").int_at("available") == 5
    expect admin.post("/members/nobody/welcome", "").status() == 404
  })
}

test "only the admin appoints and dismisses moderators" {
  with_server(() => {
    (admin, ann, bo) = (log_in("admin"), sign_up("ann"), sign_up("bo"))
    expect ann.put("/moderators/{id_of(ann)}", "").status() == 403
    expect admin.put("/moderators/{id_of(ann)}", "").status() == 204
    expect ann.get("/members").int_at("items.size") == 3
    expect ann.put("/moderators/{id_of(bo)}", "").status() == 403
    expect ann.delete("/moderators/{id_of(admin)}").status() == 403
    expect admin.delete("/moderators/{id_of(ann)}").status() == 204
    expect welcome(ann, bo).status() == 403
  })
}

test "a list comes in pages" {
  with_server(() => {
    (admin, _, _) = (log_in("admin"), sign_up("ann"), sign_up("bo"))
    first = admin.get("/members?limit=2")
    last = admin.get("/members?limit=2&from={first.text_at("next")}")
    expect first.int_at("items.size") == 2 and last.int_at("items.size") == 1
    expect last.json_at("next") == "null"
  })
}

test "a member who has just been appointed can still retry a write, and gets its first reply" {
  with_club(club => {
    retrying = club.tom.with_header("idempotency-key", "tides")
    body = `{"title":"Tides","rulebook":"Draw two."}`
    first = retrying.post("/prototypes", body)
    club.appoint(club.tom)
    again = retrying.post("/prototypes", body)
    expect again.status() == 201 and again.body == first.body
  })
}

fn try_login(name: Str, password: Str) -> Reply {
  anonymous().post("/login", json.object().put("name", name).put("password", password).finish())
}

test "changing a password takes the current one, and ends every earlier token" {
  name: Text = each("ann", "admin")
  with_server(() => {
    (_, bo) = (sign_up("ann"), sign_up("bo"))
    tokens = [log_in(name), log_in(name)]
    current = "{name} password"
    expect refusal(change_password(tokens[0], "a wrong guess", "a fresh secret"))
      == "403 bad_password"
    expect change_password(tokens[0], current, "short").status() == 400
    expect tokens[0].post("/me/password", `{"new_password":"a fresh secret"}`).status() == 400
    for token in tokens { expect token.get("/me").status() == 200 }
    expect try_login(name, current).status() == 200

    changed = change_password(tokens[0], current, "a fresh secret")
    for _ in 0..2 {
      for token in tokens { expect token.get("/me").status() == 401 }
      expect as_user(name).with_login(changed).get("/me").text_at("name") == name
      expect try_login(name, current).status() == 401
      expect try_login(name, "a fresh secret").status() == 200
      expect bo.get("/me").status() == 200
      kill()
      start([])
    }
  })
}

test "of two password changes at the same time, one wins" {
  with_server(() => {
    tokens = [sign_up("ann"), log_in("ann")]
    changed = simulate(only: [], () => {
      tasks.map_index(
        2,
        i => change_password(tokens[i], "ann password", "new secret {i}").status() == 200,
      )
    })

    expect changed[0] != changed[1]
    for i in 0..2 {
      expect try_login("ann", "new secret {i}").status() == if changed[i] { 200 } else { 401 }
    }
  })
}

fn disabled_names(admin: TestClient) -> List<Text> {
  disabled = items(admin.get("/members")).filter(member => member.json_at("is_disabled") == "true")
  disabled.map(member => member.text_at("name"))
}

test "only the admin disables or enables a member, and never themselves" {
  verb: Text = each("disable", "enable")
  with_club(club => {
    Club { admin, tom, tia, .. } = club
    club.appoint(tia)
    for (caller, target) in [(tia, tom), (tom, tom), (tia, admin), (admin, admin)] {
      expect caller.post("/members/{id_of(target)}/{verb}", "").status() == 403
    }

    expect admin.post("/members/nobody/{verb}", "").status() == 404
    expect disabled_names(admin).is_empty()

    path = "/members/{id_of(tia)}/{verb}"
    for _ in 0..2 {
      expect admin.post(path, "").json_at("is_disabled") == "{verb == "disable"}"
    }

    expect tia.get("/members").status() == if verb == "disable" { 401 } else { 200 }
  })
}

test "a disabled member is shut out until they're enabled, and their seats settle as usual" {
  with_club(club => {
    Club { admin, dee, hal, tom, .. } = club
    seat = club.played_seat()
    expect attend(hal, seat).status() == 200 and submit(tom, seat).status() == 200
    renewed = as_user("tom").with_login(change_password(tom, "tom password", "a fresh secret"))
    before = admin.get("/seats/{seat}")
    ids = [renewed, dee].map(member => club.disable(member))
    for _ in 0..2 {
      expect renewed.get("/me").status() == 401
      expect refusal(try_login("tom", "a fresh secret")) == "403 shut_out"
      expect disabled_names(admin) == ["dee", "tom"]
      kill()
      start([])
    }

    expect admin.get("/seats/{seat}").body == before.body
    expect confirm(admin, seat).text_at("status") == "paid"
    for id in ids { club.enable(id) }
    expect disabled_names(admin).is_empty()
    expect renewed.get("/me").status() == 401
    expect as_user("tom").with_login(try_login("tom", "a fresh secret")).get("/me").int_at("earned")
      == 1
    expect log_in("dee").get("/me").int_at("spent") == 1
  })
}

test "a login that races a disabling or a new password leaves no token that works" {
  is_disabling = each(true, false)
  with_server(() => {
    (admin, ann) = (log_in("admin"), sign_up("ann"))
    path = "/members/{id_of(ann)}/disable"
    replies = simulate(only: [], () => {
      tasks.map_index(2, i => {
        if i == 0 { return try_login("ann", "ann password") }
        if is_disabling {
          admin.post(path, "")
        } else {
          change_password(ann, "ann password", "a fresh secret")
        }
      })
    })

    expect replies[1].status() == 200
    if replies[0].status() == 200 {
      expect as_user("thief").with_login(replies[0]).get("/me").status() == 401
    }
  })
}
