// A member's credits.

// What a moderator gives each newcomer. These are the only credits that are ever created.
pub const welcome_credits = 5

// `held` is what's set aside for the seats that they've offered.
pub data Account { name: Text, granted: Size = 0, held: Size = 0 }

pub fn Account.is_welcomed(self) -> Bool { @granted > 0 }

pub fn Account.available(self) -> Int { @granted - @held }
