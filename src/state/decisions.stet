// Whether a session has enough testers to go ahead.
part of state

// The least number of testers that a session needs, and when they're counted.
pub data Minimum { testers: SeatCount, decide_at: Moment, was_met: Bool = false }

pub type Decision = pending | on | off

// A session with no minimum has none.
pub fn Session.decision(self) -> Decision? {
  minimum = try @minimum
  if @is_canceled { :off } else if minimum.was_met { :on } else { :pending }
}

fn check_minimum(tx: Tx, session: Session, seats: SeatCount) {
  minimum = session.minimum else return
  error.check(minimum.testers <= seats, "min_testers can't be more than the seats.")
  error.check(
    tx.now < minimum.decide_at and minimum.decide_at < session.terms.starts,
    "decide_at has to be in the future, and before the session starts.",
  )
}

// The decision that's due, and hasn't been saved yet.
fn State.due_decision(self, tx: Tx, id: Str) -> Decision? {
  claim (result is not none) == @awaits_decision(tx, id)
  claim (result == :off) == @is_short(tx, id)

  session = @session(id)
  minimum = try session.minimum
  if session.decision() != :pending or tx.now < minimum.decide_at { return none }
  if @seats.count_by(it => it.taken, id) < minimum.testers { :off } else { :on }
}

pub fn State.decide_if_due(edit self, tx: Tx, id: Str) {
  decision = @due_decision(tx, id) else return
  if decision == :off { @call_off(id) } else { @go_ahead(id) }
}

// The job that decides sessions may be running late. No seat changes without these two, so until
// the decision is saved, those who are seated are those who were seated at `decide_at`.
fn State.check_not_short(self, tx: Tx, id: Str) {
  if @due_decision(tx, id) == :off { fail refused(:settled) }
}

fn State.go_ahead_if_due(edit self, tx: Tx, id: Str) {
  if @due_decision(tx, id) == :on { @go_ahead(id) }
}

fn State.go_ahead(edit self, id: Str) {
  session = @session(id)
  minimum = session.minimum else panic("only a session with a minimum is decided")
  @sessions.put(id, Session { ..session, minimum: Minimum { ..minimum, was_met: true } })
}
