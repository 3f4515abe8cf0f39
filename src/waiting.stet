// The routes for waiting lists. A member is only ever shown their own spots.
import json { Json }
import server/http { Created, Reply, Request, Response, SignedIn }
import server/jobs
import server/saved_state { Tx }
import server/verbs { Verbs }
import ./paging { Listing, Wanted }
import ./state { database, SpotKey, State }

pub fn add_routes(edit router: http.Router<Text>) {
  router.write("POST /sessions/:id/waiting", join)
  router.write("DELETE /sessions/:id/waiting", leave)
  router.read("GET /me/waiting", list_own)
  router.background(() => jobs.when_due(database, s => s.spots.times(it => it.expires), expire))
}

fn expire(edit state: State, edit tx: Tx, key: SpotKey) { state.expire_spot(tx, key) }

data SpotView is Json { session: Text, position: Int }

fn view(state: State, key: SpotKey) -> SpotView {
  SpotView { session: key.0, position: state.position(key) }
}

fn join(caller: SignedIn<Text>, request: Request, id: Str) -> Response {
  database.write(request, caller, (state, tx) => {
    key = state.join_line(tx, id)
    Created(view(state, key)).respond()
  })
}

fn leave(caller: SignedIn<Text>, request: Request, id: Str) -> Response {
  database.write(request, caller, (state, tx) => {
    state.leave_line(tx, id)
    http.empty(204)
  })
}

// Soonest session first.
fn list_own(caller: SignedIn<Text>, request: Request, wanted: Wanted) -> Listing<SpotView> {
  now = Clock.now()
  database.read(request, state => {
    own = state.spots.all_by(it => it.soonest).under(caller.id).after((caller.id, now))
    Listing(own.page(wanted.from, wanted.limit, (key, _) => view(state, key)))
  })
}
