// The kinds of text that members write. Sizes are in bytes.

pub type Title = Text where not it.is_blank() and it.size <= 200, "must have 1 to 200 bytes"
pub type Note = Text where not it.is_blank() and it.size <= 2_000, "must have 1 to 2,000 bytes"

pub type Rulebook = Text
  where not it.is_blank() and it.size <= 200_000, "must have 1 to 200,000 bytes"

// What a tester writes about a game.
pub type Report = Text where not it.is_blank() and it.size <= 10_000, "must have 1 to 10,000 bytes"
