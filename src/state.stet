// The stored tables. Only this module can change them, and its parts in state/ do that, a feature
// each. The other parts check those changes, in words of their own.
part state/accounts, state/prototypes, state/sessions, state/hosts, state/decisions, state/canceling
part state/seats, state/lines, state/blindness, state/judging
part acceptance, privacy, privacy_lemmas, rules
part rules/accounts, rules/rulebooks, rules/sessions, rules/hosts, rules/seats, rules/confirmations
part rules/disputes, rules/judging, rules/refunds, rules/blindness, rules/lines, rules/decisions

import error
import server/private_rows { Private }
import server/saved_state { Tx }
import server/store
import ./access
import ./credits { Account, welcome_credits }
import ./seat {
  Action, Actor, Attendance, Booking, Dispute, Feedback, Party, Refund, Refusal, Rejection, Ruling,
  Seat, Terms, grace,
}
import ./seat_views
import ./texts { Note, Report, Rulebook, Title }

// Its revisions are numbered from 1.
pub data Prototype { designer: Text, title: Title, summary: Note?, latest_revision: Size }

pub data PrototypeIndexes { designer: store.Index<Text> }

pub PrototypeIndexes is store.Indexes<Text, Prototype> {
  fn add_keys(edit self, _id: Text, prototype: Prototype) { @designer.add(prototype.designer) }
}

pub data Revision { rulebook: Rulebook }

pub type SeatCount = Int where 1 <= it <= 20

// Its place is the address where it's played.
pub data Session { terms: Terms, place: Note, is_canceled: Bool = false, minimum: Minimum? = none }

// An organizer is a session's designer or its host.
pub data SessionIndexes {
  starts: store.Index<Moment>,
  designer: store.Index<Text>,
  organizer: store.Index<Text>,
  hosting: store.Index<(Text, Text)>,  // by host and prototype, unless it's canceled
  decides: store.Due,
}

pub SessionIndexes is store.Indexes<Text, Session> {
  fn add_keys(edit self, _id: Text, session: Session) {
    Terms { designer, host, prototype, starts, .. } = session.terms
    if not session.is_canceled {
      @starts.add(starts)
      @hosting.add((host, prototype))
    }

    if session.decision() == :pending { @decides.add(session.minimum?.decide_at) }
    @designer.add(designer)
    @organizer.add(designer)
    if host != designer { @organizer.add(host) }
  }
}

pub data SeatIndexes {
  session: store.Index<Text>,
  tester: store.Index<Text>,
  taken: store.Index<Text>,                   // by session
  testing: store.Index<(Text, Text)>,         // by tester and prototype, unless it's canceled
  owing_feedback: store.Index<Text>,          // by tester
  owing_for_game: store.Index<(Text, Text)>,  // by tester and prototype
  needing_moderator: store.Index<Moment>,     // by when the session started
  expires: store.Due,
}

pub SeatIndexes is store.Indexes<Text, Seat> {
  fn add_keys(edit self, _id: Text, seat: Seat) {
    @session.add(seat.session)
    if seat.booking is some(booking) {
      @tester.add(booking.tester)
      if not seat.is_canceled() { @testing.add((booking.tester, seat.terms.prototype)) }
      if seat.status() == :taken { @taken.add(seat.session) }
      if booking.feedback is :missing and not seat.status().is_settled {
        @owing_feedback.add(booking.tester)
        @owing_for_game.add((booking.tester, seat.terms.prototype))
      }
    }

    if seat.open_matter() is not none { @needing_moderator.add(seat.terms.starts) }
    @expires.add(seat.expiry()?.at)
  }
}

// The one revision of a prototype that a tester may ever see, and the seat that they last took for
// it. It outlasts the seat, or a tester could read every revision by taking seats and leaving them.
pub data Assignment { revision: Int, seat: Text }

// The seat of a game that a moderator last judged. It outlasts their role, as what they know does.
pub data Judgment { seat: Text }

// What a member can add for free is on disk or has a small quota, or a few could fill memory.
// Accounts grow only as fast as the library allows sign-ups.
pub type State {
  pub readonly accounts: store.Table<Text, Account> = store.Table(),  // by member id
  pub readonly prototypes: store.Table<Text, Prototype, store.OnDisk, PrototypeIndexes> =
    store.Table(),
  // By prototype and number. Only access.read_rulebook can look inside one.
  pub readonly revisions: store.Table<(Text, Int), Private<Revision>, store.OnDisk> = store.Table(),
  pub readonly sessions: store.Table<Text, Session, store.InMemory, SessionIndexes> = store.Table(),
  pub readonly seats: store.Table<Text, Seat, store.InMemory, SeatIndexes> = store.Table(),
  // By tester and prototype.
  pub readonly assignments: store.Table<(Text, Text), Assignment, store.OnDisk> = store.Table(),
  // By moderator and prototype.
  pub readonly judgments: store.Table<(Text, Text), Judgment, store.OnDisk> = store.Table(),
  pub readonly spots: store.Table<SpotKey, Spot, store.InMemory, SpotIndexes> = store.Table(),
}

// Saved data has this table under its first name.
pub State is store.Tables { spots as "places" }

pub const database = saved_state.Database<State>.new()
