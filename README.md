# Blind playtest session broker

In a blind playtest, strangers learn a board game from its written rules alone, with no help from
its designer. It shows whether the rulebook works, and each person can do it only once for a game.

This HTTP service arranges blind playtests. A designer uploads a rulebook, and spends credits to
offer seats at a session. A tester takes a seat, plays the game and sends feedback. Once the
session's host has confirmed that they came, and a moderator has confirmed their feedback, the
tester is paid the seat's credit and the designer can read what they wrote. Testers then spend those
credits on playtests of their own games.

## Run a playtest
Build the service and start it. The admin's account is added on the first start. The admin is a
moderator, and can appoint others.

    stet build
    ADMIN_NAME=admin ADMIN_PASSWORD='a long admin password' tmp/main

Paste the rest into another shell, such as bash. It needs curl 7.82 or later, and python3. These
helpers send the requests and read the replies:

    post() { curl -s "127.0.0.1:8080$2" -H "Authorization: Bearer $1" --json "${3:-{\}}"; }
    get() { curl -s "127.0.0.1:8080$2" -H "Authorization: Bearer $1"; }
    enter() { curl -s "127.0.0.1:8080/$1" --json "{\"name\":\"$2\",\"password\":\"$3\"}"; }
    field() { python3 -c "import json, sys; print(json.load(sys.stdin)$(printf "['%s']" "$@"))"; }
    soon() { python3 -c "from time import *; print(strftime('%FT%TZ', gmtime(time() + 10)))"; }

Dee and Tom sign up, and the admin welcomes them, which gives each of them five credits:

    admin=$(enter login admin 'a long admin password' | field token)
    dee=$(enter join dee 'meeples all day' | field token)
    tom=$(enter join tom 'dice all night' | field token)
    post $admin /members/$(get $dee /me | field id)/welcome | field available    # 5
    post $admin /members/$(get $tom /me | field id)/welcome | field available    # 5

Dee uploads her game, and offers one seat at a session that she'll host in ten seconds. Tom takes
the seat before it starts, and can then read the rulebook:

    game=$(post $dee /prototypes '{"title":"Tides","rulebook":"Draw two cards."}' | field id)
    session=$(post $dee /sessions '{"prototype":"'$game'","revision":1,"seats":1,
      "starts":"'$(soon)'","place":"The back room"}' | field id)
    seat=$(post $tom /sessions/$session/seats | field id)
    get $dee /me | field held                                  # 1
    get $tom /prototypes/$game/revisions/1 | field rulebook    # Draw two cards.

Once the session has started, Tom sends his feedback, Dee confirms that he came, and the admin
confirms the feedback. That pays Tom, and Dee can read what he wrote:

    sleep 10
    post $tom /seats/$seat/feedback '{"text":"Who goes first?"}' | field status    # taken
    post $dee /seats/$seat/attendance '{"attended":true}' | field status           # taken
    post $admin /moderation/seats/$seat/confirm-feedback | field status            # paid
    get $tom /me | field available                                                 # 6
    get $dee /seats/$seat | field booking feedback text                            # Who goes first?

## How it works

### Members and credits
- **The welcome.** Anyone can sign up, but until a moderator welcomes them, taking a seat or
  uploading a prototype or a revision gets 403 `not_welcomed`. That goes for moderators and the
  admin too, who can welcome themselves. The service can't spot a second account or a look-alike
  name, so it's for moderators to catch those at the welcome.
- **Credits.** A seat costs its designer one credit, which is held when it's offered, and pays its
  tester that credit. The welcome gives each newcomer five, once. Signing up gives none, so spare
  accounts can't mint them.
- **Tokens.** A token lasts 30 days, and a member can have 20. Each login beyond that ends the token
  that was used longest ago, which then gets 401.
- **Disabling.** The admin can disable a member. That ends their tokens, and their logins get 403
  `shut_out` until they're enabled. It cancels nothing, so their sessions can still be booked, their
  seats count toward a session's minimum, and their credits settle as usual.

### Before a session
- **Finding one.** Any member can see a session's title, summary, time, designer and host. Its
  `place`, which is its address, is left out for an account that isn't welcomed, unless that's a
  moderator, or the session's designer, host or tester.
- **Hosts.** A designer may host, or name any other member, even one who is disabled or hasn't been
  welcomed. That member isn't asked, but can cancel the session. Until it starts, the designer can
  swap the host for a member who has no seat at it, and the old host is then treated as if they'd
  never been named. The seats, the line and the credits stay as they are, and a swap doesn't count
  as an offer.
- **Matching.** Seats go to whoever asks first, apart from the session's designer and host. A tester
  gets one seat per game. If they leave it or it's canceled, they can take another, but only for the
  same revision. Only the designer and the assigned testers can read a rulebook.
- **Blindness.** A seat is refused with 409 `not_blind` to the host of an uncanceled session of that
  game that starts no later. In the same way, a member can't be named as a host if they have a seat
  for that game at another session that starts at the same time or later. Seats that were left or
  canceled don't count, nor do spots in a line. A seat is also refused to anyone who has confirmed
  or rejected the game's feedback, or ruled on one of its seats. All of this holds across revisions.
  A moderator who has only read the feedback isn't barred, so they can read it and then take a seat,
  or leave theirs, read it and come back.
- **Waiting.** Anyone who could take a seat at a full session can have a spot in its line, and
  anyone else gets the refusal that they'd get for an open seat. When a tester leaves, their seat
  goes at once to the first in line who isn't disabled and could take it then. Those passed over
  lose their spots, and if nobody is left the seat opens. Getting a seat ends a member's other spots
  for that game, and a line empties when its session starts or is canceled. Waiting holds no credit
  and assigns no revision. A session shows its line's length as `waiting`, and nobody sees who else
  is in it.
- **The least number of testers.** A session may have a `min_testers` and a `decide_at`. It then
  shows those, and a `decision`: `pending`, `on`, or `off` once it's canceled for any reason. If too
  few are seated at `decide_at`, even while the service is down, it's canceled and every seat is
  refunded as `too_few`. Otherwise it's `on`, and isn't decided again if testers leave.
- **Canceling.** Before a session starts, its designer or host can cancel it, which refunds all of
  its seats. So can the admin, while one of those two is disabled.

### After it starts
- **Pay.** The host reports attendance and the tester sends feedback, which a moderator confirms or
  rejects. The second confirmation pays the tester, and only then can the designer read the
  feedback.
- **Versions.** A tester can rewrite their feedback only after a rejection. Its text is shown with
  its `version`, which starts at 1 and goes up by one for each rewrite. A moderator names the
  version that they read, and gets 409 `stale_feedback` if another is waiting.
- **Who may judge.** Three things bar a moderator from judging a seat. Each gets them 403
  `not_impartial`, and keeps the seat out of their queue. If every moderator is barred, the seat
  waits with its credit held until there's one who isn't.
  - They're its designer, host or tester.
  - They have an unsettled seat for that game, on any revision, and have sent no feedback for it.
    Until they do, they see only the status of others' feedback on the game.
  - They've rejected its feedback. They can't then judge that version again, or rule on any of the
    seat's disputes. They can still read the seat, and judge a rewrite.
- **Refunds.** The credit goes back to the designer if the session starts with the seat empty. It
  also goes back a week after the host reports a no-show, unless that's corrected or disputed, and
  if the tester sends no feedback within a week of the start or of a rejection. Each setback gives
  the tester a new week. A seat's `expires` says when it's due to go back.
- **Disputes.** The tester or the designer can dispute an unsettled seat. That stops its pay and its
  refund until a moderator rules. A ruling for the designer refunds it. One for the tester confirms
  their attendance, and sends any rejected feedback back for review. Each side gets one dispute for
  a seat. A second from the same side, or any while one is open, gets 409 `already_disputed`, which
  uses up nothing. A seat's `dispute` is the latest, `earlier_dispute` is any before it, and each
  has its `number`, 1 or 2. A ruling names that number, and gets 409 `stale_dispute` if another is
  open.

## API
Send `Authorization: Bearer TOKEN` and JSON. An error is `{"error": CODE, "message": …}`. A list is
`{"items": […], "next": CURSOR}`, and takes `?from=CURSOR&limit=50`, where `limit` is from 1 to 200.

To retry a write safely, send the same `Idempotency-Key` header. Two retries look like failures even
though the first try worked: `POST /join` gets 409 `taken`, and `POST /me/password` gets 401,
because its token has ended. After either, log in with the password that you chose.

| Request | Who | Body, or what it does |
|-|-|-|
| `POST /join`, `POST /login` | anyone | `name`, `password`. Returns `id` and `token` |
| `POST /logout` | member | Ends the token |
| `POST /me/password` | member | `current_password`, `new_password`. Ends all their tokens, and returns a new `token` |
| `GET /me` | member | Credits `available`, `held`, `earned` and `spent` |
| `GET /members` | moderator | Everyone's account, with `is_welcomed` and `is_disabled` |
| `POST /members/:id/welcome` | moderator | Gives the first five credits, and lets them test and upload |
| `POST /members/:id/disable` | admin | Shuts them out. An admin can't be disabled |
| `POST /members/:id/enable` | admin | Lets them log in again |
| `PUT`, `DELETE /moderators/:id` | admin | Appoints or dismisses a moderator |
| `POST /prototypes` | welcomed member | `title`, `rulebook`, optional `summary` |
| `GET /prototypes` | member | Their own |
| `POST /prototypes/:id/revisions` | welcomed designer | `rulebook` |
| `GET /prototypes/:id/revisions/:revision` | designer, assigned tester | The rulebook |
| `POST /sessions` | designer | `prototype`, `revision`, `seats`, `starts`, `place`, optional `host` (a member's id, or else the designer hosts). Optionally both `min_testers`, from 1 to `seats`, and `decide_at`, between now and `starts` |
| `GET /sessions`, `GET /sessions/:id` | member | Those to come, soonest first, or any one |
| `GET /me/sessions`, `GET /me/seats` | member | Those they offered or host, and their seats |
| `POST /sessions/:id/cancel` | designer, host, or the admin while either is disabled | Before it starts. 409 is `started` or `settled` |
| `POST /sessions/:id/host` | designer | `host`, a member's id, which may be their own. Returns the session, and naming the present host changes nothing. 409 is `host_is_seated`, `not_blind`, or `closed` once it has started or is canceled |
| `POST /sessions/:id/seats` | welcomed member | Takes a seat, before it starts |
| `POST /sessions/:id/waiting` | welcomed member | Joins its line. Returns `session` and `position`, where 1 is next. 409 is `seat_open`, `already_waiting`, or `closed` once it has started or is canceled |
| `DELETE /sessions/:id/waiting` | member in its line | Leaves the line |
| `GET /me/waiting` | member | Their spots, each with `session` and `position`, soonest session first |
| `GET /sessions/:id/seats` | designer, host, moderator | Its seats |
| `GET /seats/:id` | those, and its tester | `status` is `open`, `taken`, `disputed`, `paid` or `refunded` |
| `POST /seats/:id/leave` | tester | Before the session starts. The reply doesn't say who got the seat |
| `POST /seats/:id/attendance` | host | `attended`: true or false |
| `POST /seats/:id/feedback` | tester | `text` |
| `POST /seats/:id/dispute` | tester, designer | `reason` |
| `GET /moderation/seats` | moderator | The feedback and disputes that they can decide |
| `POST /moderation/seats/:id/confirm-feedback` | moderator | `version`, which is 1 if left out |
| `POST /moderation/seats/:id/reject-feedback` | moderator | `reason`, and `version` as above |
| `POST /moderation/seats/:id/ruling` | moderator | `winner`: `tester` or `designer`, `reason`, and the dispute's `number`, which is 1 if left out |
| `GET /healthz` | anyone | |

A rulebook can have 200,000 bytes, feedback 10,000, a title 200 and any other text 2,000. A session
has up to 20 seats, and starts before 25 December 9999 (UTC), so that its times fit RFC 3339.

A member can store 500 revisions, and hold 10 seats that they haven't sent feedback for. They can
offer 100 sessions in all, counting canceled ones, plus 10 for each credit that they've spent, up to
2,000. They can wait in 10 lines, and a line holds 20. Beyond any of those they get 409
`over_quota`.

## For operators
**Settings.** The service listens on `HOST` (127.0.0.1) and `PORT` (8080), and keeps its data in the
folder `DATA` (data). It reads `ADMIN_PASSWORD` only when it adds the admin, so a restart doesn't
undo a change of that password.

**Memory and disk.** Give it 256 MB of memory or more (`STET_MEMORY`). Accounts, sessions and seats
stay in memory for good, and writes get 507 once it's full, so raise it as they grow. 256 MB holds
about 45,000 sessions of five seats, and far fewer with their feedback. Rulebooks are read from the
disk and are never deleted, so watch its free space.

**The admin's password.** One admin can't disable or dismiss another, so guard it. A thief who has
it can welcome accounts, appoint moderators, judge seats, and disable any other member and cancel
their sessions. Changing it first ends their tokens. But if they change it, nothing in the service
can stop them, and a new `ADMIN_NAME` only adds a second admin beside them. You would then have to
restore a backup from before the theft, which loses all that came after, and change the password at
once.

**Older builds.** This build opens the data that older ones saved. An older build may refuse data
that a newer one saved, so take a backup before you upgrade. Some rules came later than others, and
don't reach back:
- A member who got a seat, a game or credits before a welcome was needed keeps them. They can finish
  that seat and offer sessions, but can't add a revision or take another seat until they're
  welcomed.
- A host who was named despite having a later seat for that game stays the host.
- A moderator who judged a game before that was recorded can still take a seat for it.
- A rejection from before those were recorded doesn't bar its moderator from judging that seat.

## What's proved, and what's tested
`stet prove` checks the proofs, and `stet test --scripts` runs the tests. There are three kinds of
proof:
- The rules in src/rules/ say what can be saved. Those listed as proved hold for every route and
  job, and are checked again as each change is saved.
- A server that refused everything would keep those rules, so src/acceptance.stet says which
  requests are valid. Where the lists below say that one is accepted, or what it changes, that's
  proved of the function that makes the change.
- src/privacy.stet says who may read feedback and addresses. That's proved of the functions that
  show a seat or a session.

The proofs trust the library's sign-in and store, and trust each route to pass the real caller and
role. They're about calls that return, so they don't rule out a panic, which fails that one request.
Those about bookings and lists of seats assume that a session's seats share its terms, and that each
tester has an account. Which seats and sessions count toward a quota or a minimum is only tested.

### Credits are paid once, and never lost
- A tester earns, and a designer spends, exactly one credit for each seat whose attendance and
  feedback are both confirmed. One credit is held for each unsettled seat. A settled seat never
  changes, and none is both paid and refunded.
- Nobody spends credits that are held or that they don't have. The only new credits are a
  moderator's five, once per account.
- No account takes a seat for its own game, or at a session that it hosts.
- An offer is accepted exactly when it's valid, and then adds that many open seats and holds that
  many credits. None takes a designer past 100 sessions plus 10 for each credit spent, or past
  2,000.

### A tester who does their part is paid
- Reporting attendance, sending, confirming or rejecting feedback, a dispute, a ruling and a refund
  that's due are each accepted exactly when they're valid, and saved as they were given. None
  changes another seat, or an unrelated part of that one.
- Once feedback is waiting for review, the seat accepts the two confirmations in either order,
  however late, with the same result. That leaves out a seat that has been disputed, a tester who is
  marked absent, and a moderator who has rejected that version.
- Only the host reports an absence, and only the host or a ruling for the tester confirms
  attendance. No attendance, feedback or dispute is recorded before the start, and neither
  confirmation is ever taken back.
- A seat is refunded only for the reason that it shows: it was canceled before the start, its
  session was short at its decision, it was empty at the start, the designer won a ruling, or its
  tester missed their deadline while they were marked absent or owed feedback.
- That deadline is at least a week after the start, and after any report of absence, rejection or
  ruling for the tester. No other action on a seat moves it, and those three move it only to a
  week from then.

### Feedback and disputes are judged fairly
- Only the tester writes their feedback, and they can replace it only after a rejection. Its version
  starts at 1, and goes up by one for each rewrite and for nothing else.
- Only a moderator with no part in the seat confirms or rejects feedback. That's always the text
  that was sent, and the verdict has to name the version that's waiting.
- Nobody judges a game's seats while they hold one and have sent no feedback for it.
- Whoever rejects a version of a seat's feedback never rules on that seat afterwards, or confirms or
  rejects that version again.
- Only the tester or the designer disputes a seat, once each, and not while a dispute is open. One
  side can still do so after the other's has been ruled on, if the seat is still in play.
- A disputed seat is neither paid nor refunded until a moderator with no part in it rules. The
  ruling has to name the dispute's number, and never changes. One for the designer refunds the seat.
  One for the tester confirms their attendance, and doesn't refund it.

### A playtest stays blind
- A revision never changes, a seat stays tied to its revision, and a tester is only ever assigned
  one revision of a game. Only getting a seat assigns one, so waiting shows no rulebook.
- A stored rulebook is opened by just one function, which gives it only to its designer or a tester
  who was assigned that revision.
- A tester has one seat for a game, not counting any that they left or that were canceled.
- Whoever confirms, rejects or rules on a game's seat never takes a seat for that game afterwards.
- Nobody takes a seat while they host an uncanceled session of that game that starts no later, and
  nobody is named as the host of such a session while they have a seat that wasn't canceled.

### Seats go to those who ask, in turn
- Nobody takes a seat or stores a rulebook before they're welcomed.
- A seat is left only by its tester, and goes only to a member who asks for it or is in its line.
  Both happen before the session starts.
- Taking a seat and leaving one are each accepted exactly when they're valid, and change no other
  seat. Taking one assigns the tester its revision.
- A member joins a line only by their own request, at the back, and only if they aren't in it yet.
- When a tester leaves, their seat goes to the first in its line who isn't disabled and wouldn't be
  refused it, with the booking that they'd get by taking it. It opens only if there's no such
  member.

Two more rules are checked as each change is saved, but aren't proved for every route:
- No seat goes to anyone, or opens, while someone ahead of them in its line could take it.
- A member loses their spot only by leaving it, getting a seat for that game or being passed over,
  or when the session starts or is canceled.

### A session changes only as it should
- Only its designer, its host, or the admin while one of those is disabled cancels a session. A
  cancel is accepted exactly when it's valid, and refunds all of that session's seats and no others.
  A session is marked canceled only along with all of its seats, and it stays canceled.
- Only its designer changes a session's host, and never once it has started, been canceled or come
  up short at its decision. The new host is never one of its testers. The old host at once loses a
  host's right to cancel it or report attendance.
- A change of host is accepted exactly when it's valid, and names the member who was asked for. It
  changes no account, nobody's spot in a line, and nothing else about any seat or session, except
  to save a decision that's due. Naming the present host changes nothing.
- A session's minimum never changes. It's `on` only if enough are seated once `decide_at` has come,
  and is never decided again.
- Once `decide_at` has come, none of the session's seats changes until it's decided. If it's short,
  its seats can only be refunded as `too_few`, so nobody is paid.

### Feedback, seats and addresses stay private
- A seat's feedback, and why it was rejected, are for its tester, its designer once it's paid, and
  moderators who have no part in that seat and don't owe their first feedback on the game. For
  anyone else, changing those words changes nothing in the answer to `GET /seats/:id` or to an
  action on a seat, even a refusal. The version is shown just where the text is.
- `GET /seats/:id` and the three lists of seats give a seat only to its tester, designer or host, or
  a moderator. They give its feedback only to those who may read it.
- The reply to leaving a seat has no booking in it, so it doesn't name the next tester.
- A session's `place` is filled in exactly when the viewer is welcomed, a moderator, or its
  designer, host or tester.

The reasons for a dispute and its ruling aren't hidden. Everyone who can see the seat can read them,
along with any feedback that they quote.

### What's only tested
- **Routes.** Tests check that each route reads a valid request, asks for the right action, version
  and number, and sends the right reply. They also check which refusal a request gets, the limits on
  texts and pages, and what a repeated request is sent.
- **Accounts and uploads.** Tests cover signing up, tokens, passwords, appointing moderators and
  disabling members. They also check that a valid welcome or upload is accepted, and the quota on
  revisions.
- **Lists and lines.** Tests check what's in each list, including a moderator's queue. They also
  check who may join a line, its quotas and positions, that spots end when they should, and that
  nobody is shown who waits.
- **Jobs.** Tests check that each refund and decision is made when it's due.
- **Other leaks.** To check that nothing else gives a secret away, such as a list's order, a count
  or another route's refusal, src/scenes/secrets.tests compares every route's replies on two servers
  that differ in one feedback, rejection, rulebook or place. Nothing checks how long a reply takes.
- **Faults and load.** The scenes in src/scenes/ cover races, crashes and disk faults. The scripts
  in test/ send the built server its largest inputs, and more than fits in its memory.
