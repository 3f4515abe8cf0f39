// The stored data, and the rules that every change to it has to follow.
import server/saved_state { Tx }
import server/store

pub data Account { name: Text }

pub type State {
  pub accounts: store.Table<Text, Account> = store.Table(),  // by member id
}

pub State is store.Tables

pub const database = saved_state.Database<State>.new()

pub fn State.account(self, member: Str) -> Account {
  @accounts.get(member) else panic("signing up opens an account, and none is ever closed")
}

pub State is saved_state.Stored {
  keeps_members = true

  fn rules(before: State, after: State, edit tx: Tx) {
    State { accounts } = after  // A new table won't compile until it's listed here.

    accounts_stay = accounts.all_changes(before.accounts, (_, _, account) => account is not none)
    tx.guard_rule("an account is never closed", accounts_stay)
  }
}
