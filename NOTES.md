# Notes

## Open questions
- **May a moderator judge a game that they also test?** Today they may, for every seat but their
  own. So a tester who is also a moderator can read the other testers' feedback, even at the same
  session and before writing theirs. Barring that could leave a small club with nobody to judge.
- **One person with two accounts** looks like two people, so they could test their own game. The
  service can't tell. Moderators are the defense: they hand out first credits and confirm every
  payment. Should sign-up need an invitation too?
- **May a designer host their own session?** The spec doesn't say. They may, and a tester whom they
  wrongly report absent can take it to a moderator.
- **Must a host agree to host?** They aren't asked. A host who doesn't want to can cancel the
  session.
- **Should rulebooks be kept from strangers?** Anyone who signs up can take an open seat, and so read
  that one revision. They aren't vetted first, and a no-show has no penalty.

## What must always hold
1. I'm paid for a seat exactly once, when both my attendance and my feedback are confirmed, in
   either order.
2. Nobody can spend credits that are held, or that they don't have.
3. No credit appears or vanishes. A seat's credit stays held until it goes to the tester or back to
   the designer, and then the seat never changes again.
4. Nobody earns credits by testing their own game, or confirms their own attendance or feedback.
5. As a tester I see only the revision that I was assigned, and its text never changes.
6. If I've done my part, I don't lose my credit because a host or a moderator is slow.
7. A confirmation is never taken back, and the feedback that's confirmed is what I sent.
8. Once my session starts, my seat can't be left or canceled. If it's disputed, it follows the ruling.
9. Only I, a moderator with no part in my seat, and a designer who has paid for it can learn what my
   feedback says, or why it was rejected.

## Other rules
- A tester can still read their revision after they leave their seat, or it's settled or canceled.
- Any member can see a session's title, summary, place, designer and host. Only its designer, its
  host and the moderators see who is seated.
- Everyone who can see a seat can read its dispute and the ruling.
- A host can change "absent" to "attended", but not the other way.
- Submitted feedback can't be edited unless it's rejected.
- While a seat is disputed, its tester can still send feedback, but nothing can be confirmed.
- A seat that the admin has a part in waits until there's another moderator.
- A token lasts 30 days. Accounts, prototypes and revisions can't be deleted.
