// Who may do what.
import error
import server/http { SignedIn }
import server/private_rows
import server/saved_state { Tx }
import server/verbs
import ./seat { Actor, Seat, Terms }
import ./state { Prototype, State }

// A role includes those below it. Everyone else has role 0.
pub const moderator_role = 1
pub const admin_role = 2

// The rules and the code both use these, so no other proof would notice if everyone had the role.
claim 0 < moderator_role < admin_role

// A route's caller who is a moderator or the admin.
pub type Moderator = verbs.HasRole<Text, moderator_role>

// Who a change is made by.
pub fn actor(tx: Tx) -> Actor {
  Actor { id: tx.user_id, is_moderator: tx.role >= moderator_role }
}

pub fn is_disabled(tx: Tx, member: Str) -> Bool { tx.members.get(member)?.disabled == true }

// Who a read is for.
pub fn viewer(caller: SignedIn<Text>) -> Actor {
  Actor { id: caller.id, is_moderator: caller.role >= moderator_role }
}

// Someone else's prototype gets 404, as if it didn't exist.
pub fn own_prototype(state: State, tx: Tx, id: Str) -> Prototype {
  if state.prototypes.get(id) is some(prototype) and prototype.designer == tx.user_id {
    return prototype
  }

  fail error.not_found()
}

// Returns none if there's no such revision, or the caller may not see it. Hosts and moderators have
// no special right to one, since they may be testers too.
pub fn read_rulebook(state: State, caller: SignedIn<Text>, prototype: Str, number: Int) -> Text? {
  claim (result is not none)
    == (state.revisions.row((prototype, number)) is some(row)
      and (row.owner == caller.id
        or state.assignments.row((caller.id, prototype))?.revision == number))

  // What they get is that revision's text, and not another's.
  claim if result is not none and state.revisions.row((prototype, number)) is some(row) {
    result == row.read(private_rows.read_as(row.owner))?.rulebook
  }

  stored = try state.revisions.get((prototype, number))
  assigned = state.assignments.get((caller.id, prototype))?.revision
  if stored.owner != caller.id and assigned != number { return none }
  stored.read(private_rows.read_as(stored.owner))?.rulebook
}

// Whether they may see all of a session's seats. A tester sees only their own.
fn oversees(member: Actor, terms: Terms) -> Bool {
  member.is_moderator or terms.is_organizer(member.id)
}

pub fn check_oversees(member: Actor, terms: Terms) {
  if not oversees(member, terms) { fail error.forbidden("You don't run that session.") }
}

// A session may be at someone's home, and anyone can sign up.
pub fn may_see_place(state: State, member: Actor, session: Str, terms: Terms) -> Bool {
  state.account(member.id).is_welcomed()
    or oversees(member, terms)
    or state.seats
      .all_with_key(it => it.session, session)
      .values()
      .any(seat => seat.is_tester(member.id))
}

// A designer reads feedback once they've paid for it, so they gain nothing by refusing to pay. A
// moderator who is testing the game writes their own before they see anyone else's.
pub fn may_read_feedback(state: State, member: Actor, seat: Seat) -> Bool {
  if seat.involves(member.id) {
    seat.is_tester(member.id) or (member.id == seat.terms.designer and seat.status() == :paid)
  } else {
    member.is_moderator and not state.owes_first_feedback(member.id, seat.terms.prototype)
  }
}

// Someone else's seat gets 404, as if it didn't exist.
pub fn visible_seat(state: State, member: Actor, id: Str) -> Seat {
  seat = error.found(state.seats.get(id))
  if not (member.is_moderator or seat.involves(member.id)) { fail error.not_found() }
  seat
}
