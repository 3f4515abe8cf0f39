// Who may do what.
import error
import server/http { SignedIn }
import server/private_rows
import server/saved_state { Tx }
import ./state { Prototype, State }

// A role includes those below it. Everyone else has role 0.
pub const moderator_role = 1
pub const admin_role = 2

pub fn is_by_moderator(tx: Tx) -> Bool { tx.role >= moderator_role }

// Someone else's prototype gets 404, as if it didn't exist.
pub fn own_prototype(state: State, tx: Tx, id: Str) -> Prototype {
  if state.prototypes.get(id) is some(prototype) and prototype.designer == tx.user_id {
    return prototype
  }

  fail error.not_found()
}

// Returns none if there's no such revision, or the caller may not see it.
pub fn read_rulebook(state: State, caller: SignedIn<Text>, prototype: Str, number: Int) -> Text? {
  claim (result is not none) == (state.revisions.get((prototype, number))?.owner == caller.id)

  stored = try state.revisions.get((prototype, number))
  if stored.owner != caller.id { return none }
  stored.read(private_rows.read_as(stored.owner))?.rulebook
}
