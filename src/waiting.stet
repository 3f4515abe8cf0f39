// The routes for waiting lists. A member is only ever shown their own places.
import json { Json }
import server/http { Created, Reply, Request, Response, SignedIn }
import server/jobs
import server/saved_state { Tx }
import server/verbs { Verbs }
import ./paging { Listing, Wanted }
import ./state { database, PlaceKey, State }

pub fn add_routes(edit router: http.Router<Text>) {
  router.write("POST /sessions/:id/waiting", join)
  router.write("DELETE /sessions/:id/waiting", leave)
  router.read("GET /me/waiting", list_own)
  router.background(() => jobs.when_due(database, s => s.places.times(it => it.expires), expire))
}

fn expire(edit state: State, edit tx: Tx, key: PlaceKey) { state.expire_place(tx, key) }

data PlaceView is Json { session: Text, position: Int }

fn view(state: State, key: PlaceKey) -> PlaceView {
  PlaceView { session: key.0, position: state.position(key) }
}

fn join(caller: SignedIn<Text>, request: Request, id: Str) -> Response {
  database.write(request, caller, (state, tx) => {
    key = state.join_line(tx, id)
    Created(view(state, key)).respond()
  })
}

fn leave(caller: SignedIn<Text>, request: Request, id: Str) -> Response {
  database.write(request, caller, (state, tx) => {
    state.leave_line(tx, id)
    http.empty(204)
  })
}

// Soonest session first.
fn list_own(caller: SignedIn<Text>, request: Request, wanted: Wanted) -> Listing<PlaceView> {
  now = Clock.now()
  database.read(request, state => {
    own = state.places.all_by(it => it.soonest).under(caller.id).after((caller.id, now))
    Listing(own.page(wanted.from, wanted.limit, (key, _) => view(state, key)))
  })
}
