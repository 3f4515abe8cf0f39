# Notes

## Open questions
- **One person with two accounts** looks like two people, so they could test their own game. The
  service can't tell. Moderators are the defense: they hand out first credits and confirm every
  payment. Should sign-up need an invitation too?
- **May a designer host their own session?** The spec doesn't say. They may, and a tester whom they
  wrongly report absent can take it to a moderator.

## What must always hold
1. I'm paid for a seat exactly once, when both my attendance and my feedback are confirmed, in
   either order.
2. Nobody can spend credits that are held, or that they don't have.
3. No credit appears or vanishes. A seat's credit stays held until it goes to the tester or back to
   the designer, and then the seat never changes again.
4. Nobody earns credits by testing their own game, or confirms their own attendance or feedback.
5. As a tester I see only the revision that I was assigned, and its text never changes.
6. If I've done my part, I don't lose my credit because a host or a moderator is slow.
