// The routes for seats. seat.stet decides what each one may do.
import error
import json { Json }
import server/http { Created, Reply, Request, Response, SignedIn }
import server/jobs
import server/saved_state { Tx }
import server/verbs { Verbs }
import ./access { Moderator }
import ./paging { Listing, Wanted }
import ./seat { Action, Party, Ruling }
import ./seat_views { SeatView, view }
import ./state { database, State }
import ./texts { Note, Report }

pub fn add_routes(edit router: http.Router<Text>) {
  router.write("POST /sessions/:id/seats", take_seat)
  router.read("GET /sessions/:id/seats", list_at_session)
  router.read("GET /me/seats", list_own)
  router.read("GET /seats/:id", show)
  router.write("POST /seats/:id/leave", leave)
  router.write("POST /seats/:id/attendance", report_attendance)
  router.write("POST /seats/:id/feedback", submit_feedback)
  router.write("POST /seats/:id/dispute", dispute)
  router.read("GET /moderation/seats", list_for_moderator)
  router.write("POST /moderation/seats/:id/confirm-feedback", confirm_feedback)
  router.write("POST /moderation/seats/:id/reject-feedback", reject_feedback)
  router.write("POST /moderation/seats/:id/ruling", decide)
  router.background(() => jobs.when_due(database, s => s.seats.times(it => it.expires), expire))
}

fn expire(edit state: State, edit tx: Tx, id: Str) { state.expire_seat(tx, id) }

// ## Reading

fn show(caller: SignedIn<Text>, request: Request, id: Str) -> SeatView {
  database.read(request, state => seat_views.one(state, access.viewer(caller), id))
}

fn list_at_session(
  caller: SignedIn<Text>,
  request: Request,
  id: Str,
  wanted: Wanted,
) -> Listing<SeatView> {
  database.read(request, state => seat_views.at_session(state, access.viewer(caller), id, wanted))
}

fn list_own(caller: SignedIn<Text>, request: Request, wanted: Wanted) -> Listing<SeatView> {
  database.read(request, state => seat_views.own(state, access.viewer(caller), wanted))
}

fn list_for_moderator(moderator: Moderator, request: Request, wanted: Wanted) -> Listing<SeatView> {
  viewer = access.viewer(moderator.caller)
  database.read(request, state => seat_views.to_judge(state, viewer, wanted))
}

// ## Acting

fn take_seat(caller: SignedIn<Text>, request: Request, id: Str) -> Response {
  database.write(request, caller, (state, tx) => {
    seat_id = state.take_seat(tx, id)
    Created(view(state, access.actor(tx), seat_id, state.seat(seat_id))).respond()
  })
}

fn leave(caller: SignedIn<Text>, request: Request, id: Str) -> Response {
  database.write(request, caller, (state, tx) => {
    http.json_of(200, seat_views.after_leaving(edit state, tx, id))
  })
}

data Attended is Json { attended: Bool }

fn report_attendance(
  caller: SignedIn<Text>,
  request: Request,
  id: Str,
  body: Attended,
) -> Response {
  act(caller, request, id, if body.attended { :confirm_attendance } else { :report_absence })
}

data NewFeedback is Json { text: Report }

fn submit_feedback(
  caller: SignedIn<Text>,
  request: Request,
  id: Str,
  body: NewFeedback,
) -> Response {
  act(caller, request, id, :submit_feedback(body.text))
}

data Confirmation is Json { version: Int = 1 }

fn confirm_feedback(
  moderator: Moderator,
  request: Request,
  id: Str,
  body: http.Later<Confirmation>,
) -> Response {
  confirmation = if request.has_body() { body.read() } else { Confirmation {} }
  judge(moderator, request, id, :confirm_feedback(confirmation.version))
}

data NewRejection is Json { version: Int = 1, reason: Note }

fn reject_feedback(
  moderator: Moderator,
  request: Request,
  id: Str,
  body: NewRejection,
) -> Response {
  judge(moderator, request, id, :reject_feedback(body.version, body.reason))
}

data Objection is Json { reason: Note }

fn dispute(caller: SignedIn<Text>, request: Request, id: Str, body: Objection) -> Response {
  act(caller, request, id, :dispute(body.reason))
}

data NewRuling is Json { number: Int = 1, winner: Party, reason: Note }

fn decide(moderator: Moderator, request: Request, id: Str, body: NewRuling) -> Response {
  ruling = Ruling { winner: body.winner, reason: body.reason }
  judge(moderator, request, id, :decide(body.number, ruling))
}

fn judge(moderator: Moderator, request: Request, id: Str, action: Action) -> Response {
  // The write checks this too, but a repeated request skips that and gets its stored reply.
  database.read(request, state => {
    seat = error.found(state.seats.get(id))
    state.check_owes_no_feedback(moderator.caller.id, seat.terms.prototype)
  })

  act(moderator.caller, request, id, action)
}

fn act(caller: SignedIn<Text>, request: Request, id: Str, action: Action) -> Response {
  // These affect the session's line too.
  require action is not :book | :leave

  database.write(request, caller, (state, tx) => {
    http.json_of(200, seat_views.after_action(edit state, tx, id, action))
  })
}
