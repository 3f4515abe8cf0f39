// The stored data.
part rules

import error
import server/private_rows { Private }
import server/saved_state { Tx }
import server/store
import ./access
import ./credits { Account, welcome_credits }
import ./texts { Note, Rulebook, Title }

// Anyone can sign up, so a member can't store much until a moderator has welcomed them.
const max_revisions = 500
const max_revisions_before_welcome = 5

// Its revisions are numbered from 1.
pub data Prototype { designer: Text, title: Title, summary: Note?, latest_revision: Size }

pub data PrototypeIndexes { designer: store.Index<Text> }

pub PrototypeIndexes is store.Indexes<Text, Prototype> {
  fn add_keys(edit self, _id: Text, prototype: Prototype) { @designer.add(prototype.designer) }
}

pub data Revision { rulebook: Rulebook }

pub type State {
  pub readonly accounts: store.Table<Text, Account> = store.Table(),  // by member id
  pub readonly prototypes: store.Table<Text, Prototype, store.InMemory, PrototypeIndexes> =
    store.Table(),
  // By prototype and number. Only access.read_rulebook can look inside one.
  pub readonly revisions: store.Table<(Text, Int), Private<Revision>> = store.Table(),
}

pub State is store.Tables

pub const database = saved_state.Database<State>.new()

// ## Accounts

pub fn State.account(self, member: Str) -> Account {
  @accounts.get(member) else panic("signing up opens an account, and none is ever closed")
}

pub fn State.open_account(edit self, member: Str, name: Str) {
  @accounts.insert(member, Account { name })
}

pub fn State.welcome(edit self, tx: Tx, member: Str) {
  if not access.is_by_moderator(tx) { fail error.forbidden() }
  account = error.found(@accounts.get(member))
  if account.is_welcomed() {
    fail error.conflict("They've had their first credits.", code: "already_welcomed")
  }

  @accounts.put(member, Account { ..account, granted: welcome_credits })
}

// ## Prototypes

pub fn State.prototype(self, id: Str) -> Prototype {
  @prototypes.get(id) else panic("a prototype is never removed")
}

// Returns its id.
pub fn State.add_prototype(
  edit self,
  edit tx: Tx,
  title: Title,
  summary: Note?,
  rulebook: Rulebook,
) -> Text {
  id = tx.new_id()
  @prototypes.insert(id, Prototype { designer: tx.user_id, title, summary, latest_revision: 0 })
  @add_revision(tx, id, rulebook)
  id
}

pub fn State.add_revision(edit self, tx: Tx, id: Str, rulebook: Rulebook) {
  prototype = access.own_prototype(self, tx, id)
  @check_room_for_revision(tx.user_id)
  number = prototype.latest_revision + 1
  @revisions.insert((id, number), Private(prototype.designer, Revision { rulebook }))
  @prototypes.put(id, Prototype { ..prototype, latest_revision: number })
}

fn State.check_room_for_revision(self, designer: Str) {
  own = @prototypes.all_with_key(it => it.designer, designer).values()
  limit = if @account(designer).is_welcomed() {
    max_revisions
  } else {
    max_revisions_before_welcome
  }

  if own.sum(prototype => prototype.latest_revision) >= limit {
    fail error.conflict("You may store {limit} revisions in all.", code: "over_quota")
  }
}
