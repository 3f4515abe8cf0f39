// Signing up and logging in, and welcoming, appointing and disabling members.
import error
import json { Json }
import server/account { Password }
import server/http { Anyone, NoLimit, Request, Response, SignedIn, Staff }
import server/members { Members }
import server/saved_state { Draft }
import server/verbs { Verbs }
import ./access { admin_role, moderator_role }
import ./credits { Account }
import ./paging { Listing, Wanted }
import ./state { database }

pub fn add_routes(edit router: http.Router<Text>) {
  // These hash a password, so they get a longer time limit.
  router.with(members.slow, group => {
    group.write("POST /join", join)
    group.write("POST /login", log_in)
    group.write("POST /me/password", change_password)
  })

  router.write("POST /logout", log_out)
  router.read("GET /me", show_me)
  router.read("GET /members", list_members)
  router.write("POST /members/:id/welcome", welcome)
  router.write("POST /members/:id/disable", disable)
  router.write("POST /members/:id/enable", enable)
  router.write("PUT /moderators/:id", appoint)
  router.write("DELETE /moderators/:id", dismiss)
}

// The admin comes from the settings. If the role went to whoever joined first, a stranger could
// take over a new server.
pub fn add_admin() {
  members.add_admin_from_env_with(
    "ADMIN_NAME",
    "ADMIN_PASSWORD",
    database,
    role: admin_role,
    (Draft { state, .. }, admin) => state.open_account(admin.id, admin.name),
  )
}

data AccountView is Json {
  id: Text,
  name: Text,
  is_welcomed: Bool,
  is_disabled: Bool,
  available: Int,
  held: Int,
  earned: Int,
  spent: Int,
}

fn view(roster: Members, id: Str, account: Account) -> AccountView {
  member = roster.get(id) else panic("a member is never removed")
  AccountView {
    id,
    name: account.name,
    is_welcomed: account.is_welcomed(),
    is_disabled: member.disabled,
    available: account.available(),
    held: account.held,
    earned: account.earned,
    spent: account.spent,
  }
}

// server/members limits the rate of sign-ups and logins itself.
fn join(_: Anyone<NoLimit>, request: Request) -> Response {
  login = members.login_in(request, "name")
  members.sign_up_and_log_in(request, login, database, (Draft { state, .. }, member) => {
    state.open_account(member.id, member.name)
    member.to_member().to_response(201)
  })
}

fn log_in(_: Anyone<NoLimit>, request: Request) -> Response {
  members.log_in_by_name(request, database)
}

fn log_out(caller: SignedIn<Text>, request: Request) -> Response {
  members.log_out(request, caller, database)
}

data PasswordChange is Json { current_password: Password, new_password: Password }

// This ends all of their tokens, and the library adds a new one to the reply.
fn change_password(caller: SignedIn<Text>, request: Request, body: PasswordChange) -> Response {
  members.new_password(
    request,
    caller,
    body.current_password,
    body.new_password,
    database,
    (_, member) => member.to_response(),
  )
}

fn show_me(caller: SignedIn<Text>, request: Request) -> AccountView {
  roster = database.members()
  database.read(request, state => view(roster, caller.id, state.account(caller.id)))
}

fn list_members(_: Staff<Text>, request: Request, wanted: Wanted) -> Listing<AccountView> {
  page = database.read(request, state => {
    state.accounts.all().page(wanted.from, wanted.limit, (id, account) => (id, account))
  })

  // This is read second, so that it has anyone who has only just signed up.
  roster = database.members()
  Listing { items: page.items.map(((id, account)) => view(roster, id, account)), next: page.next }
}

fn welcome(caller: Staff<Text>, request: Request, id: Str) -> Response {
  database.write(request, caller, (state, tx) => {
    state.welcome(tx, id)
    http.json_of(200, view(tx.members, id, state.account(id)))
  })
}

fn disable(caller: Staff<Text>, request: Request, id: Str) -> Response {
  set_disabled(caller, request, id, true)
}

fn enable(caller: Staff<Text>, request: Request, id: Str) -> Response {
  set_disabled(caller, request, id, false)
}

// `as_staff` only covers those of a lower role, so the admin can't disable themselves.
fn set_disabled(caller: Staff<Text>, request: Request, id: Str, is_disabled: Bool) -> Response {
  if caller.role < admin_role {
    fail error.forbidden("Only the admin disables or enables members.")
  }

  database.write(request, caller, (state, tx) => {
    if is_disabled {
      members.disable(edit tx, id, members.as_staff(caller), database)
    } else {
      members.enable(edit tx, id, members.as_staff(caller), database)
    }

    http.json_of(200, view(tx.members, id, state.account(id)))
  })
}

fn appoint(caller: Staff<Text>, request: Request, id: Str) -> Response {
  set_role(caller, request, id, moderator_role)
}

fn dismiss(caller: Staff<Text>, request: Request, id: Str) -> Response {
  set_role(caller, request, id, 0)
}

fn set_role(caller: Staff<Text>, request: Request, id: Str, role: Int) -> Response {
  if caller.role < admin_role { fail error.forbidden("Only the admin chooses moderators.") }
  database.write(request, caller, (_, tx) => {
    members.set_role(edit tx, id, role, members.as_staff(caller), database)
    http.empty(204)
  })
}
