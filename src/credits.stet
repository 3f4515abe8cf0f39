// A member's credits.

// What a moderator gives each newcomer. These are the only credits that are ever created.
pub const welcome_credits = 5

const free_sessions = 100
const sessions_per_credit = 10
const max_sessions = 2_000

// The rules in rules.stet tie each of these counts to the rows that it comes from.
pub data Account {
  name: Text,
  granted: Size = 0,
  earned: Size = 0,  // paid seats that they tested
  spent: Size = 0,   // paid seats that they offered
  held: Size = 0,    // seats that they offered, and that aren't settled
}

pub fn Account.is_welcomed(self) -> Bool { @granted > 0 }

pub fn Account.available(self) -> Int { @granted + @earned - @spent - @held }

// Canceling is free and a canceled session is kept, so only spending earns room for many.
pub fn Account.session_quota(self) -> Int {
  min(free_sessions + sessions_per_credit * @spent, max_sessions)
}
