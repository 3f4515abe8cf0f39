# Blind playtest session broker

An HTTP service where board game designers earn credits by testing other people's prototypes, and
spend them on blind playtests of their own.

## Run it

    stet build
    ADMIN_NAME=admin ADMIN_PASSWORD='a long admin password' tmp/main

It listens on `HOST` (127.0.0.1) and `PORT` (8080), and keeps its data in the folder `DATA` (data).
The admin is added on the first start. They're a moderator, and can appoint others. Give it
256 MB of memory or more (`STET_MEMORY`). Accounts, sessions and seats stay in memory for good, and
writes get 507 once it's full, so raise it as they grow. 256 MB holds about 45,000 sessions of five
seats, and far fewer with their feedback. Rulebooks are read from the disk, so watch its free space.

One admin can't disable or dismiss another, so guard the admin's password. A thief who has it can
welcome accounts, appoint moderators, judge seats, and disable any other member and cancel their
sessions. Changing it first ends their tokens. But if they change it, nothing in the service can
stop them: a restart doesn't reset it, and a new `ADMIN_NAME` only adds a second admin beside them.
What's left is to restore a backup from before the theft, which loses all that came after, and
change the password at once.

In another shell, Dee and Tom join and are welcomed. She offers three seats, and he takes one:

    post() { curl -s "127.0.0.1:8080$2" -H "Authorization: Bearer $1" --json "${3:-{\}}"; }
    enter() { curl -s "127.0.0.1:8080/$1" --json "{\"name\":\"$2\",\"password\":\"$3\"}"; }
    get() { curl -s "127.0.0.1:8080$2" -H "Authorization: Bearer $1"; }
    field() { python3 -c "import json, sys; print(json.load(sys.stdin)['$1'])"; }

    admin=$(enter login admin 'a long admin password' | field token)
    dee=$(enter join dee 'meeples all day' | field token)
    tom=$(enter join tom 'dice all night' | field token)

    post $admin /members/$(get $dee /me | field id)/welcome
    post $admin /members/$(get $tom /me | field id)/welcome
    game=$(post $dee /prototypes '{"title":"Tides","rulebook":"Draw two cards."}' | field id)
    session=$(post $dee /sessions '{"prototype":"'$game'","revision":1,"seats":3,
      "starts":"2040-06-01T19:00:00Z","place":"The back room"}' | field id)
    post $tom /sessions/$session/seats
    get $tom /prototypes/$game/revisions/1
    get $dee /me    # 2 credits available, 3 held

## How it works
- **The welcome.** Anyone can sign up, but until a moderator welcomes them, taking a seat or
  uploading a prototype or a revision gets 403 `not_welcomed`. That goes for moderators and the
  admin too, who can welcome themselves. The service can't spot a second account or a look-alike
  name, so it's for moderators to catch those at the welcome.
- **Where it is.** A session is shown without its `place` to an account that isn't welcomed, unless
  it's a moderator, or that session's designer, host or tester.
- **Credits.** A seat costs its designer one credit, which is held when it's offered, and pays its
  tester that credit. The welcome gives each newcomer five, once. Signing up gives none, so spare
  accounts can't mint them.
- **Hosts.** A designer may host, or name another member, who isn't asked but can cancel the session.
  Until it starts, the designer can swap the host for a member who has no seat at it. The old host
  is then treated as if they'd never been named. The seats, the line and the credits stay as they
  are, and it doesn't count as an offer. Naming a host, in an offer or a swap, gets 409 `not_blind`
  if they have a seat for that game, on any revision, at another session that starts at the same
  time or later. Seats that were left or canceled don't count, nor do places in a line. A host who
  was named under an older build stays, and naming the present host still gets 200.
- **Matching.** Seats go to whoever asks first, apart from the session's designer and host. A tester
  gets one seat per game. If they leave it or it's canceled, they can take another, but only for the
  same revision. Only the designer and the assigned testers can read a rulebook.
- **Waiting.** Anyone who could take a seat at a full session can join its line, and anyone else
  gets the refusal that they'd get for the seat. When a tester leaves, their seat goes at once to the
  first in line who isn't disabled and could take it then. Those passed over lose their places, and
  if nobody is left the seat opens. Getting a seat ends a member's other places for that game, and a
  line empties when its session starts or is canceled. Waiting holds no credit and assigns no
  revision. A session shows its line's length as `waiting`, and nobody sees who else is in it.
- **The least number of testers.** A session may have a `min_testers` and a `decide_at`. It then
  shows those, and a `decision`: `pending`, `on`, or `off` once it's canceled for any reason. If too
  few are seated at `decide_at`, even while the service is down, it's canceled and every seat is
  refunded as `too_few`. Otherwise it's `on`, and isn't decided again if testers leave.
- **Blindness.** A seat is refused with 409 `not_blind` to the host of an uncanceled session of that
  game that starts no later, and to anyone who has confirmed or rejected its feedback or ruled on
  one of its seats, whatever the revision. A moderator who has only read its feedback isn't barred,
  so they can read it and then take a seat, or leave theirs, read it and come back. Nor is one who
  only judged it under an older build, which kept no record of that.
- **Pay.** Once the session starts, the host reports attendance and the tester sends feedback, which
  a moderator confirms or rejects. The second confirmation pays the tester, and only then can the
  designer read the feedback. A moderator can't judge a seat that they designed, host or tested.
- **Versions.** Feedback's text is shown with its `version`: 1, and one more for each rewrite. A
  moderator names the version that they read, and gets 409 `stale_feedback` if another is waiting.
- **Moderators who reject.** A moderator who has rejected any version of a seat's feedback can't
  rule on that seat, or judge that version again (403 `not_impartial`), and their queue leaves those
  out. They can still read the seat, and judge a rewrite. If nobody else can rule, the dispute waits,
  with its credit held, until the admin appoints someone who can. So does feedback that a ruling sent
  back. Rejections under an older build weren't recorded, and bar nobody.
- **Moderators who test.** While a moderator has an unsettled seat for a game and has sent no
  feedback for it, they see only the status of others' feedback on any of its revisions. They can't
  judge its seats (403 `not_impartial`), and their queue leaves those out.
- **Refunds.** The credit goes back to the designer if the session is canceled, or starts with the
  seat empty. It also goes back a week after the host reports a no-show, unless that's corrected or
  disputed, and if the tester sends no feedback within a week of the start or of a rejection. Each
  setback gives the tester a new week. A seat's `expires` says when it's due to go back.
- **Disputes.** The tester or the designer can dispute an unsettled seat. That stops its pay and its
  refund until a moderator rules. A ruling for the designer refunds it. One for the tester confirms
  their attendance, and sends any rejected feedback back for review. Each side gets one dispute for
  a seat. A second from the same side, or any while one is open, gets 409 `already_disputed`, which
  uses up nothing. A seat's `dispute` is the latest, `earlier_dispute` is any before it, and each has
  its `number`, 1 or 2. A ruling names that number, and gets 409 `stale_dispute` if another is open.

## API
Send `Authorization: Bearer TOKEN` and JSON. An error is `{"error": CODE, "message": …}`. A list is
`{"items": […], "next": CURSOR}`, and takes `?from=CURSOR&limit=50`. To retry a write safely, send
the same `Idempotency-Key` header.

| Request | Who | Body, or what it does |
|-|-|-|
| `POST /join`, `POST /login` | anyone | `name`, `password`. Returns `id` and `token` |
| `POST /logout` | member | Ends the token |
| `POST /me/password` | member | `current_password`, `new_password`. Ends all their tokens, and returns a new `token` |
| `GET /me` | member | Credits `available`, `held`, `earned` and `spent` |
| `GET /members` | moderator | Everyone's account, with `is_welcomed` and `is_disabled` |
| `POST /members/:id/welcome` | moderator | Gives the first five credits, and lets them test and upload |
| `POST /members/:id/disable` | admin | Ends their tokens, and their logins get 403 `shut_out`. It cancels nothing, and their seats, sessions and credits settle as usual. An admin can't be disabled |
| `POST /members/:id/enable` | admin | Lets them log in again |
| `PUT`, `DELETE /moderators/:id` | admin | Appoints or dismisses a moderator |
| `POST /prototypes` | welcomed member | `title`, `rulebook`, optional `summary` |
| `GET /prototypes` | member | Their own |
| `POST /prototypes/:id/revisions` | welcomed designer | `rulebook` |
| `GET /prototypes/:id/revisions/:revision` | designer, assigned tester | The rulebook |
| `POST /sessions` | designer | `prototype`, `revision`, `seats`, `starts`, `place`, optional `host` (a member's id, or else the designer hosts). Optionally both `min_testers`, from 1 to `seats`, and `decide_at`, between now and `starts` |
| `GET /sessions`, `GET /sessions/:id` | member | Those to come, soonest first, or any one |
| `GET /me/sessions`, `GET /me/seats` | member | Those they offered or host, and their seats |
| `POST /sessions/:id/cancel` | designer, host, or the admin while either is disabled | Before it starts. The admin gets the same effects and refusals as the host would |
| `POST /sessions/:id/host` | designer | `host`, a member's id, which may be their own. Returns the session. 409 is `host_is_seated`, `not_blind`, or `closed` once it has started or is canceled |
| `POST /sessions/:id/seats` | welcomed member | Takes a seat, before it starts |
| `POST /sessions/:id/waiting` | welcomed member | Joins its line. Returns `session` and `position`, where 1 is next. 409 is `seat_open`, `already_waiting`, or `closed` once it has started or is canceled |
| `DELETE /sessions/:id/waiting` | member in its line | Leaves the line |
| `GET /me/waiting` | member | Their places, each with `session` and `position`, soonest session first |
| `GET /sessions/:id/seats` | designer, host, moderator | Its seats |
| `GET /seats/:id` | those, and its tester | `status` is `open`, `taken`, `disputed`, `paid` or `refunded` |
| `POST /seats/:id/leave` | tester | Before the session starts. The reply doesn't say who got the seat |
| `POST /seats/:id/attendance` | host | `attended`: true or false |
| `POST /seats/:id/feedback` | tester | `text` |
| `POST /seats/:id/dispute` | tester, designer | `reason` |
| `GET /moderation/seats` | moderator | The feedback and disputes that they can decide |
| `POST /moderation/seats/:id/confirm-feedback` | moderator | `version`, which is 1 if left out |
| `POST /moderation/seats/:id/reject-feedback` | moderator | `reason`, and `version` as above |
| `POST /moderation/seats/:id/ruling` | moderator | `winner`: `tester` or `designer`, `reason`, and the dispute's `number`, which is 1 if left out |
| `GET /healthz` | anyone | |

A rulebook can have 200,000 bytes, feedback 10,000, a title 200 and any other text 2,000. A session
has up to 20 seats, and starts before 25 December 9999 (UTC), so that its times fit RFC 3339. A
member can store 500 revisions, and hold 10 seats that they haven't sent feedback for. They can offer
100 sessions in all, counting canceled ones, plus 10 for each credit that they've spent, up to 2,000.
They can wait in 10 lines, and a line holds 20. Beyond any of those they get 409 `over_quota`.

## What's proved, and what's tested
The proofs trust the library's sign-in and store. They're about calls that return, so they don't
rule out a panic, which fails that one request. They also trust the counts behind a member's quotas
and a session's minimum: which seats and sessions are counted is only tested.

### What can never be saved
These are proved for every route and job (src/rules.stet), and checked again as each change is saved:
- A tester earns, and a designer spends, exactly one credit for each seat whose attendance and
  feedback are both confirmed. One credit is held for each unsettled seat. A settled seat never
  changes, and none is both paid and refunded.
- Nobody spends credits that are held or that they don't have. The only new credits are a
  moderator's five, once per account.
- No account takes a seat for its own game, or at a session that it hosts. A tester has one seat for
  a game, not counting any that they left or that were canceled.
- Only its designer changes a session's host, and never once it has started, been canceled or come
  up short at its decision. The new host is never one of its testers. The old host at once loses a
  host's right to cancel it or report attendance.
- Nobody takes a seat or stores a rulebook before they're welcomed.
- Whoever confirms, rejects or rules on a game's seat never takes a seat for that game afterwards.
- Nobody takes a seat while they host an uncanceled session of that game that starts no later, and
  nobody is named as the host of such a session while they have a seat that wasn't canceled.
- Nobody judges a game's seats while they hold one and have sent no feedback for it.
- No offer takes a designer past 100 sessions plus 10 for each credit spent, or past 2,000.
- A seat is left only by its tester, and goes only to a member who asks for it or is in its line.
  Both happen before the session starts. No attendance, feedback or dispute is recorded before then.
- A member joins a line only by their own request, at the back, and only if they aren't in it yet.
- Only the host reports an absence, and only the host or a ruling for the tester confirms attendance.
- Only the tester writes their feedback, and they can replace it only after a rejection. Only a
  moderator with no part in the seat confirms or rejects it, and that's always the text that was sent.
- Whoever rejects a version of a seat's feedback never rules on that seat afterwards, or confirms or
  rejects that version again.
- Feedback's version starts at 1, and goes up by one for each rewrite and for nothing else.
- Neither confirmation is ever taken back.
- Only the tester or the designer disputes a seat, once each, and not while a dispute is open. It's
  then neither paid nor refunded until a moderator with no part in it rules, and that ruling never
  changes. One for the designer refunds the seat. One for the tester confirms their attendance, and
  doesn't refund it.
- A seat is refunded only for the reason that it shows: it was canceled before the start (by its
  designer, its host, or the admin while one of those was disabled), its session was short at its
  decision, it was empty at the start, the designer won a ruling, or its tester missed their
  deadline while they were marked absent or owed feedback. That deadline is at least a week after
  the start, and after any report of absence, rejection or ruling.
- A session is marked canceled only along with all of its seats, and it stays canceled.
- A session's minimum never changes. It's `on` only if enough are seated once `decide_at` has come,
  and is never decided again.
- Once `decide_at` has come, none of the session's seats changes until it's decided. If it's short,
  its seats can only be refunded as `too_few`, so nobody is paid.
- A revision never changes, a seat stays tied to its revision, and a tester is only ever assigned
  one revision of a game. Only getting a seat assigns one, so waiting shows no rulebook.

Two more are checked as each change is saved, but aren't proved for every route:
- No seat goes to anyone, or opens, while someone ahead of them in its line could take it.
- A member loses their place only by leaving it, getting a seat for that game or being passed over,
  or when the session starts or is canceled.

### What's always accepted
A server that refused everything would keep those rules. So these are proved of the functions that
make each change (src/state.stet, src/lines.stet, src/hosts.stet), and src/acceptance.stet says
what's valid:
- An offer is accepted exactly when it's valid, and then adds that many open seats and holds that
  many credits.
- A booking is accepted exactly when it's valid, and assigns the tester that seat's revision.
- A ruling is accepted exactly when it's valid, and is saved as it was given. So is leaving a seat,
  reporting attendance, sending, confirming or rejecting feedback, a dispute, and a refund that's due.
- A seat that's left goes to the first in its line who isn't disabled and wouldn't be refused it,
  with the booking that they'd get by taking it. It opens only if there's no such member.
- Feedback is confirmed or rejected only by a verdict that names the version that's waiting, and a
  dispute is decided only by a ruling that names its number.
- A side that hasn't disputed a seat can do so after the other has, if the seat is still in play and
  that dispute has been ruled on.
- A booking or an action on a seat changes no other seat, and no unrelated part of that one. A
  deadline moves only for an absence, a rejection or a ruling for the tester, to a week from then.
- A valid cancellation is accepted, including the admin's. It marks the session canceled, and
  refunds all of its seats and no others.
- A change of host is accepted exactly when it's valid, and names the member who was asked for. It
  changes no account, nobody's place in a line, and nothing else about any seat or session, except
  to save a decision that's due. Naming the present host changes nothing.
- Once feedback is waiting for review, the two confirmations are accepted in either order, however
  late, with the same result, unless the seat has been disputed or its tester marked absent, or that
  moderator has rejected that version (src/seat.stet).

A route first reads the request, and checks that the caller may see any seat that it names. That a
valid request gets through those steps unchanged is only tested.

### What's kept hidden
- A stored rulebook is opened by just one function, which gives it only to its designer or a tester
  who was assigned that revision (src/access.stet).
- A seat's feedback, and why it was rejected, are for its tester, its designer once it's paid, and
  moderators who have no part in that seat and don't owe their first feedback on the game. For anyone
  else, changing those words changes nothing in the answer to `GET /seats/:id` or to an action on a
  seat, even a refusal. The version is shown just where the text is (src/privacy.stet).
- The reply to leaving a seat has no booking in it, so it doesn't name the next tester.
- `GET /seats/:id` and the three lists of seats give a seat only to its tester, designer or host, or
  a moderator. They give its feedback only to those who may read it (src/seat_views.stet).
- A session's `place` is filled in exactly when the viewer is welcomed, a moderator, or its designer,
  host or tester (src/sessions.stet).

The reasons for a dispute and its ruling aren't hidden. Everyone who can see the seat can read them,
along with any feedback that they quote.

The proofs trust each route to pass the real caller and role. That nothing else gives a secret away,
such as a list's order, a count or another route's refusal, is only tested: src/scenes/secrets.tests
compares every route's replies on two servers that differ in one feedback, rejection, rulebook or
place. Nothing checks how long a reply takes.

### Only tested
That each route asks for the right action, version and number and sends the right reply, that a
valid sign-up, welcome or upload is accepted, who appoints moderators, changing a password,
disabling a member, what a repeated request is sent, the quota on revisions, what's in each list,
and that the jobs make each refund and decision when it's due. So are that the admin's cancel gets
the host's refusals, who may join a line, its quotas and positions, that places end when they
should, and that nobody is shown who waits. Tests also cover races, crashes, disk faults, and
members who send more than fits in memory (test/flood.stet, test/flood_hosts.stet,
test/flood_uploads.stet, test/lines.stet).
