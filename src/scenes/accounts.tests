import json
import tasks
import server/scenarios { Reply, as_user, anonymous, day, kill, move_clock, start }
import ./helpers { change_password, id_of, log_in, refusal, sign_up, welcome, with_server }

with scenarios

test "a token works after a crash, and until its member logs out" {
  with_server(() => {
    ann = sign_up("ann")
    kill()
    start([])
    expect ann.get("/me").text_at("name") == "ann"
    expect ann.post("/logout", "").status() == 204
    expect ann.get("/me").status() == 401
    expect anonymous().get("/me").status() == 401
    expect log_in("ann").get("/me").text_at("name") == "ann"
  })
}

test "a token lasts 30 days" {
  with_server(() => {
    ann = sign_up("ann")
    move_clock(day * 30 - 1m)
    expect ann.get("/me").status() == 200
    move_clock(1m)
    expect ann.get("/me").status() == 401
  })
}

test "a newcomer gets five credits from a moderator, once" {
  with_server(() => {
    (admin, ann) = (log_in("admin"), sign_up("ann"))
    expect ann.get("/me").int_at("available") == 0
    expect welcome(ann, ann).status() == 403
    expect welcome(admin, ann).status() == 200
    expect refusal(welcome(admin, ann)) == "409 already_welcomed"
    expect ann.get("/me").int_at("available") == 5
    expect admin.post("/members/nobody/welcome", "").status() == 404
  })
}

test "only the admin appoints and dismisses moderators" {
  with_server(() => {
    (admin, ann, bo) = (log_in("admin"), sign_up("ann"), sign_up("bo"))
    expect ann.put("/moderators/{id_of(ann)}", "").status() == 403
    expect admin.put("/moderators/{id_of(ann)}", "").status() == 204
    expect ann.get("/members").int_at("items.size") == 3
    expect ann.put("/moderators/{id_of(bo)}", "").status() == 403
    expect ann.delete("/moderators/{id_of(admin)}").status() == 403
    expect admin.delete("/moderators/{id_of(ann)}").status() == 204
    expect welcome(ann, bo).status() == 403
  })
}

test "a list comes in pages" {
  with_server(() => {
    (admin, _, _) = (log_in("admin"), sign_up("ann"), sign_up("bo"))
    first = admin.get("/members?limit=2")
    last = admin.get("/members?limit=2&from={first.text_at("next")}")
    expect first.int_at("items.size") == 2 and last.int_at("items.size") == 1
    expect last.json_at("next") == "null"
  })
}

test "a member who has just been appointed can still retry a write, and gets its first reply" {
  with_server(() => {
    (admin, ann) = (log_in("admin"), sign_up("ann"))
    expect welcome(admin, ann).status() == 200
    retrying = ann.with_header("idempotency-key", "tides")
    body = `{"title":"Tides","rulebook":"Draw two."}`
    first = retrying.post("/prototypes", body)
    expect admin.put("/moderators/{id_of(ann)}", "").status() == 204
    again = retrying.post("/prototypes", body)
    expect again.status() == 201 and again.body == first.body
  })
}

fn try_login(name: Str, password: Str) -> Reply {
  anonymous().post("/login", json.object().put("name", name).put("password", password).finish())
}

test "changing a password takes the current one, and ends every earlier token" {
  name: Text = each("ann", "admin")
  with_server(() => {
    (_, bo) = (sign_up("ann"), sign_up("bo"))
    tokens = [log_in(name), log_in(name)]
    current = "{name} password"
    expect refusal(change_password(tokens[0], "a wrong guess", "a fresh secret"))
      == "403 bad_password"
    expect change_password(tokens[0], current, "short").status() == 400
    expect tokens[0].post("/me/password", `{"new_password":"a fresh secret"}`).status() == 400
    for token in tokens { expect token.get("/me").status() == 200 }
    expect try_login(name, current).status() == 200

    changed = change_password(tokens[0], current, "a fresh secret")
    for _ in 0..2 {
      for token in tokens { expect token.get("/me").status() == 401 }
      expect as_user(name).with_login(changed).get("/me").text_at("name") == name
      expect try_login(name, current).status() == 401
      expect try_login(name, "a fresh secret").status() == 200
      expect bo.get("/me").status() == 200
      kill()
      start([])
    }
  })
}

test "of two password changes at the same time, one wins" {
  with_server(() => {
    tokens = [sign_up("ann"), log_in("ann")]
    changed = simulate(only: [], () => {
      tasks.map_index(
        2,
        i => change_password(tokens[i], "ann password", "new secret {i}").status() == 200,
      )
    })

    expect changed[0] != changed[1]
    for i in 0..2 {
      expect try_login("ann", "new secret {i}").status() == if changed[i] { 200 } else { 401 }
    }
  })
}
