// The line of members who are waiting for a seat at a full session.
part of state

const max_line_length = 20
const max_places = 10

// A session, and a number that's higher the further back in its line a place is.
pub type PlaceKey = (Text, Int)

// Like a seat, it has a copy of its session's terms.
pub data Place { member: Text, terms: Terms }

// A job removes a place when its session starts, but may be running late.
pub fn Place.is_current(self, now: Moment) -> Bool { now < @terms.starts }

pub data PlaceIndexes {
  member: store.Index<Text>,
  soonest: store.Index<(Text, Moment)>,  // by member, and when the session starts
  expires: store.Due,
}

pub PlaceIndexes is store.Indexes<PlaceKey, Place> {
  fn add_keys(edit self, _key: PlaceKey, place: Place) {
    @member.add(place.member)
    @soonest.add((place.member, place.terms.starts))
    @expires.add(place.terms.starts)
  }
}

// From the front to the back.
fn State.line(self, session: Str) -> List<(PlaceKey, Place)> {
  @places.all().under(session).to_list()
}

fn State.places_of(self, member: Str) -> List<(PlaceKey, Place)> {
  @places.all_with_key(it => it.member, member).to_list()
}

pub fn State.line_length(self, session: Str, now: Moment) -> Int {
  @line(session).count(((_, place)) => place.is_current(now))
}

// Whoever is next has position 1.
pub fn State.position(self, key: PlaceKey) -> Int {
  @places.all().under(key.0).through(key).count()
}

pub fn State.join_line(edit self, tx: Tx, id: Str) -> PlaceKey {
  session = error.found(@sessions.get(id))
  if session.is_canceled or @due_decision(id, tx.now) == :off or tx.now >= session.terms.starts {
    fail error.conflict("The session has started or is canceled.", code: "closed")
  }

  @check_may_test(tx.user_id, session.terms)
  if @open_seat(id) is not none {
    fail error.conflict("The session has an open seat.", code: "seat_open")
  }

  line = @line(id)
  if line.any(((_, place)) => place.member == tx.user_id) {
    fail error.conflict("You're already in this line.", code: "already_waiting")
  }

  if line.size >= max_line_length {
    fail error.conflict("A line can have {max_line_length} members.", code: "over_quota")
  }

  if @places_of(tx.user_id).count(((_, place)) => place.is_current(tx.now)) >= max_places {
    fail error.conflict("You may wait in {max_places} lines at a time.", code: "over_quota")
  }

  number = if line.last() is some(((_, last), _)) { last + 1 } else { 1 }
  @places.insert((id, number), Place { member: tx.user_id, terms: session.terms })
  (id, number)
}

pub fn State.leave_line(edit self, tx: Tx, session: Str) {
  line = @line(session)
  (key, _) = line.first_where(
    ((_, place)) => place.member == tx.user_id and place.is_current(tx.now)
  ) else fail error.not_found()
  @places.remove(key)
}

// Gives a seat that has just been left to the first in line who can take it. Those ahead of them
// lose their places.
fn State.refill(edit self, tx: Tx, id: Str) {
  seat = @seat(id)
  for (key, place) in @line(seat.session) {
    @places.remove(key)
    if @can_be_seated(tx, place.member, seat.terms) {
      taken = seat.after(Actor { id: place.member }, :book, tx.now) catch _ {
        panic("a seat that could be left can be taken")
      }

      @seats.put(id, taken)
      return @assign(place.member, id, seat.terms)
    }
  }
}

fn State.can_be_seated(self, tx: Tx, member: Str, terms: Terms) -> Bool {
  @check_may_test(member, terms) catch _ { return false }
  tx.members.get(member)?.disabled != true
}

pub fn State.expire_place(edit self, tx: Tx, key: PlaceKey) {
  place = @places.get(key) else panic("a place that's due is there")
  if not place.is_current(tx.now) { @places.remove(key) }
}

fn State.empty_line(edit self, session: Str) {
  for (key, _) in @line(session) { @places.remove(key) }
}

fn State.end_places(edit self, member: Str, prototype: Str) {
  for (key, place) in @places_of(member) {
    if place.terms.prototype == prototype { @places.remove(key) }
  }
}
