# Reviews

## 7 January 2027, at eee6eed
**No bug found.**

### What I tried
All of it was over HTTP, on the built server.
- Odd names, times, ids, numbers and bodies, texts at their largest, and each list's cursors on the
  other lists and as other members.
- 170,000 random requests from eight callers at once, with six `kill -9`s and retries by key, over
  offers, lines, changes of host, decisions, verdicts and disputes. None got a 5xx, every balance
  matched its seats, and no seat that was reported paid was lost.
- Data saved by the builds at 21d2391 and 422885b. It reads the same, and takes a line, a new host
  and a payment.
- An outage across `decide_at` and the start, a second server on the same data, a journal cut in
  half, and an `ADMIN_NAME` that a member already has.
- 500 of the largest rulebooks, 59,000 sessions in 256 MB, and a restart with memory full.

I couldn't move the built server's clock, so I only read the code for the one-week deadlines and
the 30-day tokens.

### For the owner to decide
README.md or NOTES.md allows each of these, but each could hurt someone. I saw them all. Worst first:
1. **A host can be paid for a test that isn't blind.** H hosts the first session, and gets 409
   `not_blind` for the second. D takes over as host, H takes a seat at the second, and D names H for
   the first again. H hosts it, tests at the second, and is paid.
2. **A moderator can read a game's feedback and then test it.** One who was in a line read another
   tester's feedback, and then got the next seat that was left.
3. **Any welcomed member can read any rulebook that has an open seat, for free.** They take the seat
   and leave it, and can still read the rulebook. The seat then shows no trace of them.
4. **A designer can stall seated testers' pay by changing the host.** If they name a disabled
   member, nobody can report attendance, and the seat has no deadline once its feedback is in. Each
   tester has to dispute it. If they name the only moderator, the seat is in nobody's queue until
   there's another.
5. **A designer can use up the tester's dispute.** D disputes at the start, and loses. When the
   tester's feedback is later rejected, they get 409 `already_disputed`.
6. **A dispute can give feedback away.** A tester who quotes their rejected feedback in `reason`
   shows it to the designer, who hasn't paid, and to a moderator who still owes their own.
7. **A designer can be stopped from offering for good.** After 100 canceled sessions with nothing
   spent, each offer gets 409 `over_quota`. Only spending lifts that, and spending takes a session.
8. **A disabled designer's session still takes bookings,** and the admin gets 403 on canceling it.
9. **With memory full, a tester's feedback gets 507,** and nothing puts off their deadline. That took
   46,000 sessions with the longest `place`, in 256 MB.

Also, two retries with the same `Idempotency-Key` look like failures though the first try worked:
`POST /join` gets 409 `taken`, and `POST /me/password` gets 401. Logging in works after both.
