// The line of members who are waiting for a seat at a full session.
part of state

const max_line_length = 20
const max_spots = 10

// A session, and a number that's higher the further back in its line a spot is.
pub type SpotKey = (Text, Int)

// One member's spot in a line. Like a seat, it has a copy of its session's terms.
pub data Spot { member: Text, terms: Terms }

// A job removes a spot when its session starts, but may be running late.
pub fn Spot.is_current(self, now: Moment) -> Bool { now < @terms.starts }

pub data SpotIndexes {
  member: store.Index<Text>,
  soonest: store.Index<(Text, Moment)>,  // by member, and when the session starts
  expires: store.Due,
}

pub SpotIndexes is store.Indexes<SpotKey, Spot> {
  fn add_keys(edit self, _key: SpotKey, spot: Spot) {
    @member.add(spot.member)
    @soonest.add((spot.member, spot.terms.starts))
    @expires.add(spot.terms.starts)
  }
}

// From the front to the back.
fn State.line(self, session: Str) -> List<(SpotKey, Spot)> {
  claim every at in 0..result.size {
    result[at].0.0 == session and @spots.row(result[at].0) == result[at].1
  }

  claim every key: SpotKey {
    if key.0 == session and @spots.row(key) is some(spot) { result.has((key, spot)) }
  }

  claim every at in 0..result.size {
    every ahead in 0..at { result[ahead].0.1 < result[at].0.1 }
  }

  @spots.all().under(session).to_list()
}

fn State.spots_of(self, member: Str) -> List<(SpotKey, Spot)> {
  @spots.all_with_key(it => it.member, member).to_list()
}

pub fn State.line_length(self, session: Str, now: Moment) -> Int {
  @line(session).count(((_, spot)) => spot.is_current(now))
}

// Whoever is next has position 1.
pub fn State.position(self, key: SpotKey) -> Int { @spots.all().under(key.0).through(key).count() }

pub fn State.join_line(edit self, tx: Tx, id: Str) -> SpotKey {
  session = error.found(@sessions.get(id))
  if @is_closed(tx, id) { fail session_closed() }
  @check_may_test(tx.user_id, session.terms)
  if @open_seat(id) is not none {
    fail error.conflict("The session has an open seat.", code: "seat_open")
  }

  line = @line(id)
  if line.any(((_, spot)) => spot.member == tx.user_id) {
    fail error.conflict("You're already in this line.", code: "already_waiting")
  }

  if line.size >= max_line_length {
    fail error.conflict("A line can have {max_line_length} members.", code: "over_quota")
  }

  if @spots_of(tx.user_id).count(((_, spot)) => spot.is_current(tx.now)) >= max_spots {
    fail error.conflict("You may wait in {max_spots} lines at a time.", code: "over_quota")
  }

  number = if line.last() is some(((_, last), _)) { last + 1 } else { 1 }
  @spots.insert((id, number), Spot { member: tx.user_id, terms: session.terms })
  (id, number)
}

pub fn State.leave_line(edit self, tx: Tx, session: Str) {
  line = @line(session)
  (key, _) = line.first_where(((_, spot)) => spot.member == tx.user_id and spot.is_current(tx.now))
    else fail error.not_found()
  @spots.remove(key)
}

// The seat goes to the first in line who can take it, and those ahead of them lose their spots.
pub fn State.leave_seat(edit self, tx: Tx, id: Str) {
  claim if (old @seats).row(id) is some(was) {
    succeeds == (old self).is_valid_action(tx, was, :leave)
  }

  claim @seats.differs_only_at(old @seats, id)
  claim if succeeds and (old @seats).row(id) is some(was) {
    @seats.row(id) is some(saved) and (old self).is_passed_on(tx, was, saved)
  }

  seat = @check_action(tx, id, :leave)
  next = @next_in_line(tx, @seat(id))
  @carry_out(tx, id, :leave, seat)
  (key, Spot { member, .. }) = next else return @empty_line(seat.session)
  if member == tx.user_id {
    panic("a tester can't wait for the game that they're seated at")
  }

  @save_seat(id, @seat_after(id, Actor { id: member }, :book, tx.now))
  @assign(member, id, seat.terms)
  @remove_ahead_of(key)
  @end_spots(member, seat.terms.prototype)
}

fn State.next_in_line(self, tx: Tx, seat: Seat) -> (SpotKey, Spot)? {
  claim if result is some((key, spot)) { @spots.row(key) == spot and @is_candidate(tx, seat, key) }

  claim every other: SpotKey {
    if @is_candidate(tx, seat, other) { result is some((key, _)) and key.1 <= other.1 }
  }

  line = @line(seat.session)
  for at, (key, spot) in line {
    invariant every ahead in 0..at { not @is_candidate(tx, seat, line[ahead].0) }

    if @can_be_seated(tx, spot.member, seat.terms) { return (key, spot) }
  }

  none
}

fn State.can_be_seated(self, tx: Tx, member: Str, terms: Terms) -> Bool {
  claim result == (tx.members.get(member)?.disabled != true and @may_test(member, terms))

  @check_may_test(member, terms) catch _ { return false }
  not access.is_disabled(tx, member)
}

pub fn State.expire_spot(edit self, tx: Tx, key: SpotKey) {
  spot = @spots.get(key) else panic("a spot that's due is there")
  if not spot.is_current(tx.now) { @spots.remove(key) }
}

fn State.empty_line(edit self, session: Str) {
  for (key, _) in @line(session) { @spots.remove(key) }
}

fn State.remove_ahead_of(edit self, key: SpotKey) {
  for (other, _) in @line(key.0) {
    if other.1 < key.1 { @spots.remove(other) }
  }
}

fn State.end_spots(edit self, member: Str, prototype: Str) {
  for (key, spot) in @spots_of(member) {
    if spot.terms.prototype == prototype { @spots.remove(key) }
  }
}
