// Opening an account, the welcome, and moving a credit from a designer to a tester.
part of state

pub fn State.account(self, member: Str) -> Account {
  @accounts.get(member) else panic("signing up opens an account, and none is ever closed")
}

fn State.edit_account(edit self, member: Str, change: fn(edit Account)) {
  var account = @account(member)
  change(edit account)
  @accounts.put(member, account)
}

pub fn State.open_account(edit self, member: Str, name: Str) {
  @accounts.insert(member, Account { name })
}

pub fn State.welcome(edit self, tx: Tx, member: Str) {
  if not access.actor(tx).is_moderator { fail error.forbidden() }
  if error.found(@accounts.get(member)).is_welcomed() {
    fail error.conflict("They've had their first credits.", code: "already_welcomed")
  }

  @edit_account(member, newcomer => newcomer.granted = welcome_credits)
}

// Anyone can sign up, so a moderator has to look a member over before they can do much.
fn State.check_welcomed(self, member: Str) {
  if not @account(member).is_welcomed() {
    fail error.new(403, "A moderator has to welcome you first.", code: "not_welcomed")
  }
}

fn State.pay(edit self, seat: Seat) {
  tester = seat.booking?.tester else panic("a paid seat has a tester")
  @edit_account(seat.terms.designer, account => {
    account.held -= 1
    account.spent += 1
  })

  @edit_account(tester, account => account.earned += 1)
}
