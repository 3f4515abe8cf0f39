// Offering sessions, and finding them.
import error
import json { Json }
import server/http { Created, Reply, Request, Response, SignedIn }
import server/jobs
import server/rules
import server/saved_state { Tx }
import server/verbs { Verbs }
import ./access
import ./paging { Listing, Wanted }
import ./seat { Actor, Terms }
import ./state { database, Decision, Minimum, SeatCount, Session, State }
import ./texts { Note }

pub fn add_routes(edit router: http.Router<Text>) {
  router.write("POST /sessions", offer)
  router.write("POST /sessions/:id/cancel", cancel)
  router.write("POST /sessions/:id/host", change_host)
  router.read("GET /sessions", list_upcoming)
  router.read("GET /sessions/:id", show)
  router.read("GET /me/sessions", list_own)
  router.background(() => jobs.when_due(database, s => s.sessions.times(it => it.decides), decide))
}

fn decide(edit state: State, edit tx: Tx, id: Str) { state.decide_if_due(tx, id) }

// Decides the sessions that came due while the service was down, so that no reply shows them
// pending. If that can't be saved, the server still has to start, and the job tries again.
pub fn decide_overdue() {
  now = Clock.now()
  overdue = database.state().sessions.all_by(it => it.decides.index).through(now).keys()
  for id in overdue {
    database.change(rules.no_caller(), (state, tx) => state.decide_if_due(tx, id)) catch e {
      return Log.line("couldn't decide the overdue sessions: {e}")
    }
  }
}

// Any member may see this much of any session, apart from its place.
data SessionView is Json {
  id: Text,
  prototype: Text,
  revision: Int,
  title: Text,
  summary: Text?,
  designer: Text,
  host: Text,
  starts: Moment,
  place: Text?,
  seats: Int,
  open_seats: Int,
  waiting: Int,
  is_canceled: Bool,
  min_testers: Int?,
  decide_at: Moment?,
  decision: Decision?,
}

fn view(state: State, viewer: Actor, id: Str, session: Session, now: Moment) -> SessionView {
  claim if state.may_know_place(viewer, id, session.terms) {
    result.place == session.place
  } else {
    result.place is none
  }

  terms = session.terms
  prototype = state.prototype(terms.prototype)
  seats = state.seats.all_with_key(it => it.session, id).values()
  SessionView {
    id,
    prototype: terms.prototype,
    revision: terms.revision,
    title: prototype.title,
    summary: prototype.summary,
    designer: state.account(terms.designer).name,
    host: state.account(terms.host).name,
    starts: terms.starts,
    place: if access.may_see_place(state, viewer, id, terms) { session.place } else { none },
    seats: seats.size,
    open_seats: seats.count(seat => seat.status() == :open),
    waiting: state.line_length(id, now),
    is_canceled: session.is_canceled,
    min_testers: session.minimum?.testers,
    decide_at: session.minimum?.decide_at,
    decision: session.decision(),
  }
}

// `host` is a member's id. Without one, the designer is the host.
data Offer is Json {
  prototype: Text,
  revision: Int,
  seats: SeatCount,
  starts: Moment,
  place: Note,
  host: Text? = none,
  min_testers: SeatCount? = none,
  decide_at: Moment? = none,
}

fn Offer.minimum(self) -> Minimum? {
  match (@min_testers, @decide_at) {
    (some(testers), some(decide_at)) => Minimum { testers, decide_at }
    (none, none) => none
    else => fail error.bad_request("Give both min_testers and decide_at, or neither.")
  }
}

fn offer(caller: SignedIn<Text>, request: Request, new: Offer) -> Response {
  database.write(request, caller, (state, tx) => {
    terms = Terms {
      designer: tx.user_id,
      host: new.host else tx.user_id,
      prototype: new.prototype,
      revision: new.revision,
      starts: new.starts,
    }

    session = Session { terms, place: new.place, minimum: new.minimum() }
    id = state.offer_session(edit tx, session, new.seats)
    Created(view(state, access.actor(tx), id, state.session(id), tx.now)).respond()
  })
}

fn cancel(caller: SignedIn<Text>, request: Request, id: Str) -> Response {
  database.write(request, caller, (state, tx) => {
    state.cancel_session(tx, id)
    http.json_of(200, view(state, access.actor(tx), id, state.session(id), tx.now))
  })
}

// `host` is a member's id.
data NewHost is Json { host: Text }

fn change_host(caller: SignedIn<Text>, request: Request, id: Str, new: NewHost) -> Response {
  database.write(request, caller, (state, tx) => {
    state.change_host(tx, id, new.host)
    http.json_of(200, view(state, access.actor(tx), id, state.session(id), tx.now))
  })
}

fn show(caller: SignedIn<Text>, request: Request, id: Str) -> SessionView {
  (viewer, now) = (access.viewer(caller), Clock.now())
  database.read(request, state => view(state, viewer, id, error.found(state.sessions.get(id)), now))
}

// Soonest first.
fn list_upcoming(caller: SignedIn<Text>, request: Request, wanted: Wanted) -> Listing<SessionView> {
  (viewer, now) = (access.viewer(caller), Clock.now())
  database.read(request, state => {
    upcoming = state.sessions.all_by(it => it.starts).after(now)
    Listing(
      upcoming.page(
        wanted.from,
        wanted.limit,
        (id, session) => view(state, viewer, id, session, now),
      )
    )
  })
}

// Those that the caller offered or hosts, newest first.
fn list_own(caller: SignedIn<Text>, request: Request, wanted: Wanted) -> Listing<SessionView> {
  (viewer, now) = (access.viewer(caller), Clock.now())
  database.read(request, state => {
    own = state.sessions.all_with_key(it => it.organizer, caller.id).reversed()
    Listing(
      own.page(wanted.from, wanted.limit, (id, session) => view(state, viewer, id, session, now))
    )
  })
}
