# Notes

## Open questions
- **Should a tester need a welcome before taking a seat?** Anyone who signs up can take an open seat,
  and a no-show has no penalty. So one stranger can read every rulebook on offer, by taking each seat
  and leaving it, and its designer can't see that they did. A few accounts can fill every seat, and
  nobody can remove them. Needing a welcome would stop both, but newcomers would have to wait.
- **Is 2,000 sessions for each member too many?** Canceling returns the credits, but the session and
  its seats stay in memory. So one welcomed member can use up 10 MB for nothing, and about 25 of them
  fill a 256 MB server in a minute. Offers and feedback are then refused, while deadlines still run.
  A lower quota would also stop a busy designer. Deleting canceled sessions would hide from testers
  what became of their seats. Moving them to disk avoids both, but the proofs about booking,
  canceling and the lists of seats rest on indexes, which Stet's prover only follows in memory.
- **How is a stolen or abusive account stopped?** No route changes a password or disables an account.
  A new `ADMIN_PASSWORD` is ignored, and a new `ADMIN_NAME` adds an admin who can't dismiss the
  first. The library supports changing passwords and disabling members, if routes are wanted.
- **One person with two accounts** looks like two people, so they could test their own game. The
  service can't tell. Moderators are the defense: they hand out first credits and confirm every
  payment. Each account can also store 1 MB of rulebooks, and one address can open 600 an hour, so a
  stranger could fill the disk in days. Should sign-up need an invitation too?
- **May a designer host their own session?** The spec doesn't say. They may, and a tester whom they
  wrongly report absent can take it to a moderator.
- **Must a host agree to host?** They aren't asked. A host who doesn't want to can cancel the
  session.

## What must always hold
1. I'm paid for a seat exactly once, when both my attendance and my feedback are confirmed, in
   either order.
2. Nobody can spend credits that are held, or that they don't have.
3. No credit appears or vanishes. A seat's credit stays held until it goes to the tester or back to
   the designer, and then the seat never changes again.
4. Nobody earns credits by testing their own game, or confirms their own attendance or feedback.
5. As a tester I see only the revision that I was assigned, and its text never changes.
6. If I've done my part, I don't lose my credit because a host or a moderator is slow.
7. A confirmation is never taken back, and the feedback that's confirmed is what I sent.
8. Once my session starts, my seat can't be left or canceled. If it's disputed, it follows the ruling.
9. Only I, a moderator with no part in my seat, and a designer who has paid for it can learn what my
   feedback says, or why it was rejected.
10. A verdict falls only on the version of the feedback that it names.
11. While I hold a seat and owe my first feedback, I can't read or judge anyone else's on that game.

## Other rules
- A tester can still read their revision after they leave their seat, or it's settled or canceled.
- Any member can see a session's title, summary, place, designer and host. Only its designer, its
  host and the moderators see who is seated.
- Everyone who can see a seat can read its dispute and the ruling.
- A host can change "absent" to "attended", but not the other way.
- A seat has one deadline, so rejecting an absent tester's feedback also puts off their no-show's
  refund.
- If a host never reports on a tester who sent feedback, the credit stays held until the tester or
  the designer disputes the seat.
- Submitted feedback can't be edited unless it's rejected. Sending the same text again is a new
  version, but a ruling that sends it back for review isn't.
- While a seat is disputed, its tester can still send feedback, but nothing can be confirmed.
- A tester keeps their seat if they're later named as the host of an earlier session of that game.
- A seat that the admin may not judge waits until they may, or there's another moderator.
- A token lasts 30 days. Accounts, prototypes and revisions can't be deleted.
