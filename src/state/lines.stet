// The line of members who are waiting for a seat at a full session.
part of state

const max_line_length = 20
const max_places = 10

// A session, and a number that's higher the further back in its line a place is.
pub type PlaceKey = (Text, Int)

// Like a seat, it has a copy of its session's terms.
pub data Place { member: Text, terms: Terms }

// A job removes a place when its session starts, but may be running late.
pub fn Place.is_current(self, now: Moment) -> Bool { now < @terms.starts }

pub data PlaceIndexes {
  member: store.Index<Text>,
  soonest: store.Index<(Text, Moment)>,  // by member, and when the session starts
  expires: store.Due,
}

pub PlaceIndexes is store.Indexes<PlaceKey, Place> {
  fn add_keys(edit self, _key: PlaceKey, place: Place) {
    @member.add(place.member)
    @soonest.add((place.member, place.terms.starts))
    @expires.add(place.terms.starts)
  }
}

// From the front to the back.
fn State.line(self, session: Str) -> List<(PlaceKey, Place)> {
  claim every at in 0..result.size {
    result[at].0.0 == session and @places.row(result[at].0) == result[at].1
  }

  claim every key: PlaceKey {
    if key.0 == session and @places.row(key) is some(place) { result.has((key, place)) }
  }

  claim every at in 0..result.size {
    every ahead in 0..at { result[ahead].0.1 < result[at].0.1 }
  }

  @places.all().under(session).to_list()
}

fn State.places_of(self, member: Str) -> List<(PlaceKey, Place)> {
  @places.all_with_key(it => it.member, member).to_list()
}

pub fn State.line_length(self, session: Str, now: Moment) -> Int {
  @line(session).count(((_, place)) => place.is_current(now))
}

// Whoever is next has position 1.
pub fn State.position(self, key: PlaceKey) -> Int {
  @places.all().under(key.0).through(key).count()
}

pub fn State.join_line(edit self, tx: Tx, id: Str) -> PlaceKey {
  session = error.found(@sessions.get(id))
  if @is_closed(tx, id) { fail session_closed() }
  @check_may_test(tx.user_id, session.terms)
  if @open_seat(id) is not none {
    fail error.conflict("The session has an open seat.", code: "seat_open")
  }

  line = @line(id)
  if line.any(((_, place)) => place.member == tx.user_id) {
    fail error.conflict("You're already in this line.", code: "already_waiting")
  }

  if line.size >= max_line_length {
    fail error.conflict("A line can have {max_line_length} members.", code: "over_quota")
  }

  if @places_of(tx.user_id).count(((_, place)) => place.is_current(tx.now)) >= max_places {
    fail error.conflict("You may wait in {max_places} lines at a time.", code: "over_quota")
  }

  number = if line.last() is some(((_, last), _)) { last + 1 } else { 1 }
  @places.insert((id, number), Place { member: tx.user_id, terms: session.terms })
  (id, number)
}

pub fn State.leave_line(edit self, tx: Tx, session: Str) {
  line = @line(session)
  (key, _) = line.first_where(
    ((_, place)) => place.member == tx.user_id and place.is_current(tx.now)
  ) else fail error.not_found()
  @places.remove(key)
}

// The seat goes to the first in line who can take it, and those ahead of them lose their places.
pub fn State.leave_seat(edit self, tx: Tx, id: Str) {
  claim if (old @seats).row(id) is some(was) {
    succeeds == (old self).is_valid_action(tx, was, :leave)
  }

  claim @seats.differs_only_at(old @seats, id)
  claim if succeeds and (old @seats).row(id) is some(was) {
    @seats.row(id) is some(saved) and (old self).is_passed_on(tx, was, saved)
  }

  seat = @check_action(tx, id, :leave)
  next = @next_in_line(tx, @seat(id))
  @carry_out(tx, id, :leave, seat)
  (key, Place { member, .. }) = next else return @empty_line(seat.session)
  if member == tx.user_id {
    panic("a tester can't wait for the game that they're seated at")
  }

  @save_seat(id, @seat_after(id, Actor { id: member }, :book, tx.now))
  @assign(member, id, seat.terms)
  @remove_ahead_of(key)
  @end_places(member, seat.terms.prototype)
}

fn State.next_in_line(self, tx: Tx, seat: Seat) -> (PlaceKey, Place)? {
  claim if result is some((key, place)) {
    @places.row(key) == place and @is_candidate(tx, seat, key)
  }

  claim every other: PlaceKey {
    if @is_candidate(tx, seat, other) { result is some((key, _)) and key.1 <= other.1 }
  }

  line = @line(seat.session)
  for at, (key, place) in line {
    invariant every ahead in 0..at { not @is_candidate(tx, seat, line[ahead].0) }

    if @can_be_seated(tx, place.member, seat.terms) { return (key, place) }
  }

  none
}

fn State.can_be_seated(self, tx: Tx, member: Str, terms: Terms) -> Bool {
  claim result == (tx.members.get(member)?.disabled != true and @may_test(member, terms))

  @check_may_test(member, terms) catch _ { return false }
  not access.is_disabled(tx, member)
}

pub fn State.expire_place(edit self, tx: Tx, key: PlaceKey) {
  place = @places.get(key) else panic("a place that's due is there")
  if not place.is_current(tx.now) { @places.remove(key) }
}

fn State.empty_line(edit self, session: Str) {
  for (key, _) in @line(session) { @places.remove(key) }
}

fn State.remove_ahead_of(edit self, key: PlaceKey) {
  for (other, _) in @line(key.0) {
    if other.1 < key.1 { @places.remove(other) }
  }
}

fn State.end_places(edit self, member: Str, prototype: Str) {
  for (key, place) in @places_of(member) {
    if place.terms.prototype == prototype { @places.remove(key) }
  }
}
