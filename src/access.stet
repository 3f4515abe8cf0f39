// Who may do what.
import server/saved_state { Tx }

// A role includes those below it. Everyone else has role 0.
pub const moderator_role = 1
pub const admin_role = 2

pub fn is_by_moderator(tx: Tx) -> Bool { tx.role >= moderator_role }
