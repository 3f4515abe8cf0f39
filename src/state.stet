// The stored data.
part rules

import error
import server/saved_state { Tx }
import server/store
import ./access
import ./credits { Account, welcome_credits }

pub type State {
  pub readonly accounts: store.Table<Text, Account> = store.Table(),  // by member id
}

pub State is store.Tables

pub const database = saved_state.Database<State>.new()

// ## Accounts

pub fn State.account(self, member: Str) -> Account {
  @accounts.get(member) else panic("signing up opens an account, and none is ever closed")
}

pub fn State.open_account(edit self, member: Str, name: Str) {
  @accounts.insert(member, Account { name })
}

pub fn State.welcome(edit self, tx: Tx, member: Str) {
  if not access.is_by_moderator(tx) { fail error.forbidden() }
  account = error.found(@accounts.get(member))
  if account.is_welcomed() {
    fail error.conflict("They've had their first credits.", code: "already_welcomed")
  }

  @accounts.put(member, Account { ..account, granted: welcome_credits })
}
