// The life of one seat: who may do what to it, and when. Nothing here reads the store or the clock.

// What a session was offered on. They never change, and each of its seats has a copy.
pub data Terms { designer: Text, host: Text, prototype: Text, revision: Int, starts: Moment }

pub fn Terms.is_organizer(self, member: Str) -> Bool { member == @designer or member == @host }

pub data Booking { tester: Text }

// A seat is worth one credit, which is held from when it's offered.
pub data Seat { session: Text, terms: Terms, booking: Booking? = none }

pub type Status = open | taken

pub fn Seat.status(self) -> Status {
  if @booking is none { :open } else { :taken }
}

pub fn Seat.is_tester(self, member: Str) -> Bool { @booking?.tester == member }

pub data Actor { id: Text, is_moderator: Bool = false }

pub type Action = book | leave

pub table Refusal | status: u16 | message: Literal {
  own_session     | 403         | "You can't test your own game, or at a session that you host."
  not_tester      | 403         | "Only the seat's tester can do that."
  not_open        | 409         | "That seat is taken."
  started         | 409         | "The session has started."
}

// Returns the seat as it is after the action, or fails with a Refusal.
pub fn Seat.after(self, actor: Actor, action: Action, now: Moment) -> Seat {
  if @wrong_person(actor, action) is some(refusal) { fail refusal }
  if @wrong_time(now) is some(refusal) { fail refusal }
  match action {
    :book => {
      if @booking is not none { fail Refusal.not_open }
      Seat { ..self, booking: Booking { tester: actor.id } }
    }
    :leave => Seat { ..self, booking: none }
  }
}

fn Seat.wrong_person(self, actor: Actor, action: Action) -> Refusal? {
  (is_allowed, refusal) = match action {
    :book => (not @terms.is_organizer(actor.id), Refusal.own_session)
    :leave => (@is_tester(actor.id), Refusal.not_tester)
  }

  if is_allowed { none } else { refusal }
}

fn Seat.wrong_time(self, now: Moment) -> Refusal? {
  if now >= @terms.starts { :started } else { none }
}
