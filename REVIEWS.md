# Reviews

## 7 January 2027, a second look, at 36fef63
**No bug found.** I looked where the review below didn't.

### What I tried
On the built server:
- 51,000 random writes, with kills between them, against a model that I wrote from README.md. It
  agreed on which were accepted, and on the balances, lists, seats and rulebooks that members saw.
- Logins and logouts with a reused key, odd passwords, guessing, and the admin's own role.
- A verdict's body in chunks, under other content types, and with a repeated or odd `version`.
- 10,000 decisions that came due in an outage, which took 5 s at the start, and kills during that.
- Paging through 10,400 sessions, and through a moderator's queue of 2,000 of the longest disputes.
- The data's files missing, cut short, changed by a bit, linked to, and copied while in use. Each
  time it read the same, refused to start, or gave a 500 for just the damaged rulebook.
- README.md's example, as it's written.

In scenes that I didn't commit, with a simulated clock and disk:
- Each side of the one-week deadline, a dispute left for 400 days, and tokens and keys that expire.
- A full or failing disk across a decision and a deadline, and a clock that jumps ahead and back.

### For the owner to decide
These are besides the nine below. I saw them all. Each could be what you want, but could hurt
someone. Worst first:
1. **A moderator can rule on a dispute of their own rejection.** M, a tester at the same table,
   rejected T's feedback. T disputed that, and M ruled for the designer. T gets nothing, for good.
2. **Anyone who signs up can see when and where every session is.** An account that was never
   welcomed got "12 Elm St, door code 4411" from `GET /sessions`, with the designer's name.
3. **A moderator can be paid for another tester's words.** M sent "x" as feedback, which let them
   read T's. When the "x" was rejected, M sent T's text, and was paid once the admin confirmed it.
4. **A tester's week runs on while they can't answer.** One whose attendance was confirmed lost the
   seat as `no_feedback`, after eight days in which the disk failed. So did one who was disabled for
   eight days. A clock that was nine days ahead for five seconds refunded a session's seat before it
   was played, and its tester then got 409 `already_seated` for that game. No route undoes a refund.
5. **A line can give someone a seat too late to use it.** A tester left just before the start. The
   next in line then got 409 `started` on leaving, and `already_seated` for the game's next session.
6. **A tester can keep a designer's credit held with no end.** Having won a dispute over attendance,
   one sent the same rejected text every six days, 20 times. The designer got 409 `already_disputed`.
7. **A stolen admin password can't be taken back,** as README.md warns. Once it was changed, a
   restart didn't reset it, and a second admin got 403 `outranked` on disabling the first.
8. **A session can be `on` with nobody to play.** A disabled member's seat met the minimum, while
   another member waited in line, and neither the admin nor the designer could free it. Another
   session stayed `on` after its only tester left.
9. **A designer who cancels to mend a rulebook loses those testers.** Each gets 409 `not_blind` for
   the new revision, even if they never opened the old one.
10. **A moderator who judged a game under the build at 21d2391 can still take a seat for it.**

Also, NOTES.md says that a token lasts 30 days, but a member keeps only 20 tokens. Each login beyond
that ends the one that was used longest ago, which then gets 401. That's the library's default.

## 7 January 2027, at eee6eed
**No bug found.**

### What I tried
All of it was over HTTP, on the built server.
- Odd names, times, ids, numbers and bodies, texts at their largest, and each list's cursors on the
  other lists and as other members.
- 170,000 random requests from eight callers at once, with six `kill -9`s and retries by key, over
  offers, lines, changes of host, decisions, verdicts and disputes. None got a 5xx, every balance
  matched its seats, and no seat that was reported paid was lost.
- Data saved by the builds at 21d2391 and 422885b. It reads the same, and takes a line, a new host
  and a payment.
- An outage across `decide_at` and the start, a second server on the same data, a journal cut in
  half, and an `ADMIN_NAME` that a member already has.
- 500 of the largest rulebooks, 59,000 sessions in 256 MB, and a restart with memory full.

I couldn't move the built server's clock, so I only read the code for the one-week deadlines and
the 30-day tokens.

### For the owner to decide
README.md or NOTES.md allows each of these, but each could hurt someone. I saw them all. Worst first:
1. **A host can be paid for a test that isn't blind.** H hosts the first session, and gets 409
   `not_blind` for the second. D takes over as host, H takes a seat at the second, and D names H for
   the first again. H hosts it, tests at the second, and is paid.
2. **A moderator can read a game's feedback and then test it.** One who was in a line read another
   tester's feedback, and then got the next seat that was left.
3. **Any welcomed member can read any rulebook that has an open seat, for free.** They take the seat
   and leave it, and can still read the rulebook. The seat then shows no trace of them.
4. **A designer can stall seated testers' pay by changing the host.** If they name a disabled
   member, nobody can report attendance, and the seat has no deadline once its feedback is in. Each
   tester has to dispute it. If they name the only moderator, the seat is in nobody's queue until
   there's another.
5. **A designer can use up the tester's dispute.** D disputes at the start, and loses. When the
   tester's feedback is later rejected, they get 409 `already_disputed`.
6. **A dispute can give feedback away.** A tester who quotes their rejected feedback in `reason`
   shows it to the designer, who hasn't paid, and to a moderator who still owes their own.
7. **A designer can be stopped from offering for good.** After 100 canceled sessions with nothing
   spent, each offer gets 409 `over_quota`. Only spending lifts that, and spending takes a session.
8. **A disabled designer's session still takes bookings,** and the admin gets 403 on canceling it.
9. **With memory full, a tester's feedback gets 507,** and nothing puts off their deadline. That took
   46,000 sessions with the longest `place`, in 256 MB.

Also, two retries with the same `Idempotency-Key` look like failures though the first try worked:
`POST /join` gets 409 `taken`, and `POST /me/password` gets 401. Logging in works after both.
