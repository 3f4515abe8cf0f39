// The routes for seats. seat.stet decides what each one may do.
import error
import json { Json }
import server/http { Created, Reply, Request, Response, SignedIn }
import server/verbs { Verbs }
import ./access
import ./paging { Listing, Wanted }
import ./seat { Action, Seat, Status }
import ./state { database, State }

pub fn add_routes(edit router: http.Router<Text>) {
  router.write("POST /sessions/:id/seats", take_seat)
  router.read("GET /sessions/:id/seats", list_at_session)
  router.read("GET /me/seats", list_own)
  router.read("GET /seats/:id", show)
  router.write("POST /seats/:id/leave", leave)
}

data SeatView is Json {
  id: Text,
  session: Text,
  prototype: Text,
  revision: Int,
  starts: Moment,
  status: Status,
  tester: Text?,
}

fn view(state: State, id: Str, seat: Seat) -> SeatView {
  SeatView {
    id,
    session: seat.session,
    prototype: seat.terms.prototype,
    revision: seat.terms.revision,
    starts: seat.terms.starts,
    status: seat.status(),
    tester: seat.booking.map(booking => state.account(booking.tester).name),
  }
}

// ## Reading

fn show(caller: SignedIn<Text>, request: Request, id: Str) -> SeatView {
  database.read(
    request,
    state => view(state, id, access.visible_seat(state, access.viewer(caller), id)),
  )
}

fn list_at_session(
  caller: SignedIn<Text>,
  request: Request,
  id: Str,
  wanted: Wanted,
) -> Listing<SeatView> {
  database.read(request, state => {
    access.check_oversees(access.viewer(caller), error.found(state.sessions.get(id)).terms)
    seats = state.seats.all_with_key(it => it.session, id)
    Listing(seats.page(wanted.from, wanted.limit, (seat_id, seat) => view(state, seat_id, seat)))
  })
}

fn list_own(caller: SignedIn<Text>, request: Request, wanted: Wanted) -> Listing<SeatView> {
  database.read(request, state => {
    own = state.seats.all_with_key(it => it.tester, caller.id).reversed()
    Listing(own.page(wanted.from, wanted.limit, (id, seat) => view(state, id, seat)))
  })
}

// ## Acting

fn take_seat(caller: SignedIn<Text>, request: Request, id: Str) -> Response {
  database.write(request, caller, (state, tx) => {
    seat_id = state.take_seat(tx, id)
    Created(view(state, seat_id, state.seat(seat_id))).respond()
  })
}

fn leave(caller: SignedIn<Text>, request: Request, id: Str) -> Response {
  act(caller, request, id, :leave)
}

fn act(caller: SignedIn<Text>, request: Request, id: Str, action: Action) -> Response {
  database.write(request, caller, (state, tx) => {
    _ = access.visible_seat(state, access.actor(tx), id)
    state.act_on_seat(tx, id, action)
    http.json_of(200, view(state, id, state.seat(id)))
  })
}
