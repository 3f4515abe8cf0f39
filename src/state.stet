// The stored data.
part acceptance, decisions, hosts, lines, privacy, privacy_lemmas, rules, state/canceling
part state/judging
part rules/accounts, rules/rulebooks, rules/sessions, rules/hosts, rules/seats, rules/confirmations
part rules/disputes, rules/judging, rules/refunds, rules/blindness, rules/lines, rules/decisions

import error
import server/private_rows { Private }
import server/saved_state { Tx }
import server/store
import ./access
import ./credits { Account, welcome_credits }
import ./seat {
  Action, Actor, Attendance, Booking, Dispute, Feedback, Party, Refund, Refusal, Rejection, Ruling,
  Seat, Terms, grace,
}
import ./seat_views
import ./texts { Note, Report, Rulebook, Title }

const max_revisions = 500

// Taking a seat is free, so without this one member could take a seat at every game.
const max_seats_owing_feedback = 10

// The start of the year 10000. RFC 3339 stops there, so a client couldn't read a later time.
const end_of_calendar = Moment.from_seconds(253_402_300_800)

// Its revisions are numbered from 1.
pub data Prototype { designer: Text, title: Title, summary: Note?, latest_revision: Size }

pub data PrototypeIndexes { designer: store.Index<Text> }

pub PrototypeIndexes is store.Indexes<Text, Prototype> {
  fn add_keys(edit self, _id: Text, prototype: Prototype) { @designer.add(prototype.designer) }
}

pub data Revision { rulebook: Rulebook }

pub type SeatCount = Int where 1 <= it <= 20
pub data Session { terms: Terms, place: Note, is_canceled: Bool = false, minimum: Minimum? = none }

// An organizer is a session's designer or its host.
pub data SessionIndexes {
  starts: store.Index<Moment>,
  designer: store.Index<Text>,
  organizer: store.Index<Text>,
  hosting: store.Index<(Text, Text)>,  // by host and prototype, unless it's canceled
  decides: store.Due,
}

pub SessionIndexes is store.Indexes<Text, Session> {
  fn add_keys(edit self, _id: Text, session: Session) {
    Terms { designer, host, prototype, starts, .. } = session.terms
    if not session.is_canceled {
      @starts.add(starts)
      @hosting.add((host, prototype))
    }

    if session.decision() == :pending { @decides.add(session.minimum?.decide_at) }
    @designer.add(designer)
    @organizer.add(designer)
    if host != designer { @organizer.add(host) }
  }
}

pub data SeatIndexes {
  session: store.Index<Text>,
  tester: store.Index<Text>,
  taken: store.Index<Text>,                   // by session
  testing: store.Index<(Text, Text)>,         // by tester and prototype, unless it's canceled
  owing_feedback: store.Index<Text>,          // by tester
  owing_for_game: store.Index<(Text, Text)>,  // by tester and prototype
  needing_moderator: store.Index<Moment>,     // by when the session started
  expires: store.Due,
}

pub SeatIndexes is store.Indexes<Text, Seat> {
  fn add_keys(edit self, _id: Text, seat: Seat) {
    @session.add(seat.session)
    if seat.booking is some(booking) {
      @tester.add(booking.tester)
      if not seat.is_canceled() { @testing.add((booking.tester, seat.terms.prototype)) }
      if seat.status() == :taken { @taken.add(seat.session) }
      if booking.feedback is :missing and not seat.status().is_settled {
        @owing_feedback.add(booking.tester)
        @owing_for_game.add((booking.tester, seat.terms.prototype))
      }
    }

    if seat.open_matter() is not none { @needing_moderator.add(seat.terms.starts) }
    @expires.add(seat.expiry()?.at)
  }
}

// The one revision of a prototype that a tester may ever see, and the seat that they last took for
// it. It outlasts the seat, or a tester could read every revision by taking seats and leaving them.
pub data Assignment { revision: Int, seat: Text }

// The seat of a game that a moderator last judged. It outlasts their role, as what they know does.
pub data Judgment { seat: Text }

// What a member can add for free is on disk or has a small quota, or a few could fill memory.
// Accounts grow only as fast as the library allows sign-ups.
pub type State {
  pub readonly accounts: store.Table<Text, Account> = store.Table(),  // by member id
  pub readonly prototypes: store.Table<Text, Prototype, store.OnDisk, PrototypeIndexes> =
    store.Table(),
  // By prototype and number. Only access.read_rulebook can look inside one.
  pub readonly revisions: store.Table<(Text, Int), Private<Revision>, store.OnDisk> = store.Table(),
  pub readonly sessions: store.Table<Text, Session, store.InMemory, SessionIndexes> = store.Table(),
  pub readonly seats: store.Table<Text, Seat, store.InMemory, SeatIndexes> = store.Table(),
  // By tester and prototype.
  pub readonly assignments: store.Table<(Text, Text), Assignment, store.OnDisk> = store.Table(),
  // By moderator and prototype.
  pub readonly judgments: store.Table<(Text, Text), Judgment, store.OnDisk> = store.Table(),
  pub readonly places: store.Table<PlaceKey, Place, store.InMemory, PlaceIndexes> = store.Table(),
}

pub State is store.Tables

pub const database = saved_state.Database<State>.new()

// ## Accounts

pub fn State.account(self, member: Str) -> Account {
  @accounts.get(member) else panic("signing up opens an account, and none is ever closed")
}

fn State.edit_account(edit self, member: Str, change: fn(edit Account)) {
  var account = @account(member)
  change(edit account)
  @accounts.put(member, account)
}

pub fn State.open_account(edit self, member: Str, name: Str) {
  @accounts.insert(member, Account { name })
}

pub fn State.welcome(edit self, tx: Tx, member: Str) {
  if not access.actor(tx).is_moderator { fail error.forbidden() }
  if error.found(@accounts.get(member)).is_welcomed() {
    fail error.conflict("They've had their first credits.", code: "already_welcomed")
  }

  @edit_account(member, newcomer => newcomer.granted = welcome_credits)
}

// Anyone can sign up, so a moderator has to look a member over before they can do much.
fn State.check_welcomed(self, member: Str) {
  if not @account(member).is_welcomed() {
    fail error.new(403, "A moderator has to welcome you first.", code: "not_welcomed")
  }
}

// ## Prototypes

pub fn State.prototype(self, id: Str) -> Prototype {
  @prototypes.get(id) else panic("a prototype is never removed")
}

// Returns its id.
pub fn State.add_prototype(
  edit self,
  edit tx: Tx,
  title: Title,
  summary: Note?,
  rulebook: Rulebook,
) -> Text {
  id = tx.new_id()
  @prototypes.insert(id, Prototype { designer: tx.user_id, title, summary, latest_revision: 0 })
  @add_revision(tx, id, rulebook)
  id
}

pub fn State.add_revision(edit self, tx: Tx, id: Str, rulebook: Rulebook) {
  prototype = access.own_prototype(self, tx, id)
  @check_welcomed(tx.user_id)
  @check_room_for_revision(tx.user_id)
  number = prototype.latest_revision + 1
  @revisions.insert((id, number), Private(prototype.designer, Revision { rulebook }))
  @prototypes.put(id, Prototype { ..prototype, latest_revision: number })
}

fn State.check_room_for_revision(self, designer: Str) {
  own = @prototypes.all_with_key(it => it.designer, designer).values()
  if own.sum(prototype => prototype.latest_revision) >= max_revisions {
    fail error.conflict("You may store {max_revisions} revisions in all.", code: "over_quota")
  }
}

// ## Sessions

pub fn State.session(self, id: Str) -> Session {
  @sessions.get(id) else panic("a session is never removed")
}

// A session that's short at its decision is off, even before that's saved.
fn State.is_closed(self, tx: Tx, id: Str) -> Bool {
  session = @session(id)
  session.is_canceled or @due_decision(tx, id) == :off or tx.now >= session.terms.starts
}

fn session_closed() -> error.Error {
  error.conflict("The session has started or is canceled.", code: "closed")
}

// Holds one of the designer's credits for each seat, and returns the session's id.
pub fn State.offer_session(edit self, edit tx: Tx, session: Session, seats: SeatCount) -> Text {
  spec designer = session.terms.designer
  spec free = (old self).credits_free(designer)
  claim succeeds == (old self).is_valid_offer(old tx, session, seats)
  claim if succeeds {
    @sessions.row(result) == session
      and @credits_free(designer) == free - seats
      and @open_seats_added(old self, result, session.terms) == seats
  }

  check_minimum(tx, session, seats)
  @check_terms(tx, session.terms)
  id = tx.new_id()
  @sessions.insert(id, session)
  for offered in 0..seats {
    invariant @credits_free(designer) == free - offered and (offered == 0 or offered <= free)
    invariant @open_seats_added(old self, id, session.terms) == offered
    invariant not @is_later_tester(session.terms.host, session.terms)

    @offer_seat(tx.new_id(), Seat { session: id, terms: session.terms })
  }

  id
}

fn State.check_terms(self, tx: Tx, terms: Terms) {
  _ = access.own_prototype(self, tx, terms.prototype)
  error.check(@revisions.has((terms.prototype, terms.revision)), "There's no such revision.")
  @check_host(terms.host)
  error.check(terms.starts > tx.now, "The session has to start in the future.")
  error.check(terms.starts + grace < end_of_calendar, "The session is too far in the future.")
  quota = @account(terms.designer).session_quota()
  if @sessions.count_by(it => it.designer, terms.designer) >= quota {
    fail error.conflict("You may offer {quota} sessions in all.", code: "over_quota")
  }

  @check_not_later_tester(terms.host, terms)
}

fn State.offer_seat(edit self, id: Str, seat: Seat) {
  if @account(seat.terms.designer).available() < 1 {
    fail error.conflict("Each seat takes a credit that isn't held.", code: "not_enough_credits")
  }

  @edit_account(seat.terms.designer, account => account.held += 1)
  @seats.insert(id, seat)
}

// ## Seats

pub fn State.seat(self, id: Str) -> Seat { @seats.get(id) else panic("a seat is never removed") }

fn State.seat_ids(self, session: Str) -> List<Text> {
  claim every id: Text { result.has(id) == (@seats.row(id)?.session == session) }

  @seats.all_with_key(it => it.session, session).keys()
}

fn State.seats_at(self, session: Str) -> List<Seat> {
  @seats.all_with_key(it => it.session, session).values()
}

fn State.open_seat(self, session: Str) -> Text? {
  claim if result is some(id) {
    @is_open_seat(id, session)
  } else {
    every id: Text { not @is_open_seat(id, session) }
  }

  ids = @seat_ids(session)
  ids.first_where(id => @seat(id).status() == :open)
}

// Seats go to whoever asks first. Returns the id of the one that they got.
pub fn State.take_seat(edit self, tx: Tx, session: Str) -> Text {
  claim if (old self).seats_match(session) { succeeds == (old self).is_valid_booking(tx, session) }

  claim if succeeds {
    @seats.differs_only_at(old @seats, result)
      and @seats.row(result) is some(seat)
      and seat.session == session
      and seat.booking?.tester == tx.user_id
      and @assignments.row((tx.user_id, seat.terms.prototype))?.revision == seat.terms.revision
  }

  if not @sessions.has(session) { fail error.not_found() }
  @check_room_for_seat(tx.user_id)
  open_seat = if @due_decision(tx, session) == :off { none } else { @open_seat(session) }
  id = open_seat else fail error.conflict("The session has no open seat.", code: "no_open_seat")
  @act_on_seat(tx, id, :book)
  @end_places(tx.user_id, @seat(id).terms.prototype)
  id
}

// After an outage, a seat can come due while its session is still to be called off.
pub fn State.expire_seat(edit self, tx: Tx, id: Str) {
  session = @seat(id).session
  if @due_decision(tx, session) == :off { return @call_off(session) }
  @act_on_seat(tx, id, :expire)
}

pub fn State.act_on_seat(edit self, tx: Tx, id: Str, action: Action) {
  claim if action is not :book and (old @seats).row(id) is some(earlier) {
    succeeds == (old self).is_valid_action(tx, earlier, action)
  }

  claim if succeeds {
    @seats.row(id) is some(saved) and shows_action(tx, saved, action)
  }

  claim @seats.differs_only_at(old @seats, id)
  claim if succeeds {
    keeps_the_rest(tx, (old @seats).row(id), @seats.row(id), action)
  }

  seat = @check_action(tx, id, action)
  if action is :book { @check_may_test(tx.user_id, seat.terms) }
  @carry_out(tx, id, action, seat)
}

// Returns the seat as the action would leave it, or fails with a refusal.
fn State.check_action(self, tx: Tx, id: Str, action: Action) -> Seat {
  seat = @seat_after(id, access.actor(tx), action, tx.now)
  @check_not_short(tx, seat.session)
  if action.is_judgment() { @check_owes_no_feedback(tx.user_id, seat.terms.prototype) }
  seat
}

fn State.carry_out(edit self, tx: Tx, id: Str, action: Action, seat: Seat) {
  claim @seats.row(id) == seat and @seats.differs_only_at(old @seats, id)
  claim every member: Text {
    @accounts.row(member)?.name == (old @accounts).row(member)?.name
  }

  @go_ahead_if_due(tx, seat.session)
  if action is :book { @assign(tx.user_id, id, seat.terms) }
  if action.is_judgment() {
    @judgments.put((tx.user_id, seat.terms.prototype), Judgment { seat: id })
  }

  @save_seat(id, seat)
}

fn State.seat_after(self, id: Str, actor: Actor, action: Action, now: Moment) -> Seat {
  @seat(id).after(actor, action, now) catch refusal { fail refused(refusal) }
}

// Every action on a seat is saved here.
fn State.save_seat(edit self, id: Str, seat: Seat) {
  @seats.put(id, seat)

  // A settled seat refuses every action, so if this one is settled, it has only just been.
  match seat.status() {
    :paid => @pay(seat)
    :refunded => @edit_account(seat.terms.designer, account => account.held -= 1)
    :open | :taken | :disputed => {}
  }
}

fn refused(refusal: Refusal) -> error.Error {
  error.new(refusal.status, "{refusal.message}", code: "{refusal}")
}

fn State.pay(edit self, seat: Seat) {
  tester = seat.booking?.tester else panic("a paid seat has a tester")
  @edit_account(seat.terms.designer, account => {
    account.held -= 1
    account.spent += 1
  })

  @edit_account(tester, account => account.earned += 1)
}

// Fails with the refusal that they'd get for an open seat on these terms.
fn State.check_may_test(self, member: Str, terms: Terms) {
  claim succeeds == @may_test(member, terms)

  @check_room_for_seat(member)
  if terms.is_organizer(member) { fail refused(:own_session) }
  @check_welcomed(member)
  @check_blind(member, terms)
}

fn State.check_room_for_seat(self, member: Str) {
  if @seats.count_by(it => it.owing_feedback, member) >= max_seats_owing_feedback {
    fail error.conflict("Send feedback for a seat that you have, or leave one.", code: "over_quota")
  }
}

// A playtest is only blind once, so a tester has one seat for a game, and at one revision.
fn State.check_blind(self, tester: Str, terms: Terms) {
  if @hosts_by_then(tester, terms) or @judgments.has((tester, terms.prototype)) {
    fail error.conflict("You'd know this game from hosting or judging it.", code: "not_blind")
  }

  if @assignments.get((tester, terms.prototype)) is some(earlier) {
    last_seat = @seat(earlier.seat)
    if last_seat.is_tester(tester) and not last_seat.is_canceled() {
      fail error.conflict("You've already had a seat for this game.", code: "already_seated")
    }

    if earlier.revision != terms.revision {
      fail error.conflict("You were assigned another revision of this game.", code: "not_blind")
    }
  }
}

fn State.assign(edit self, tester: Str, seat: Str, terms: Terms) {
  @assignments.put((tester, terms.prototype), Assignment { revision: terms.revision, seat })
}

// Whether they host a session of the game that starts no later than this one.
fn State.hosts_by_then(self, member: Str, terms: Terms) -> Bool {
  claim result == @is_earlier_host(member, terms)

  hosted = @sessions.all_with_key(it => it.hosting, (member, terms.prototype)).values()
  hosted.any(session => session.terms.starts <= terms.starts)
}
