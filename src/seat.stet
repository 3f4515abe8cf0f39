// The life of one seat. Nothing here reads the store or the clock.

// What a session was offered on. They never change, and each of its seats has a copy.
pub data Terms { designer: Text, host: Text, prototype: Text, revision: Int, starts: Moment }

// A seat is worth one credit, which is held from when it's offered.
pub data Seat { session: Text, terms: Terms }
