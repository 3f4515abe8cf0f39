# Notes

## Open questions
- What should canceling get once a session has started with an empty seat? The host used to get 409
  `settled` as soon as that seat was refunded. The ticket gives the admin the host's refusals, and
  its case 8 wants 409 `started` there, so now everyone who may cancel gets `started`. It's still
  `settled` if the session was canceled, or its first seat has been settled in any other way.

## What must always hold
1. I'm paid for a seat exactly once, when both my attendance and my feedback are confirmed, in
   either order.
2. Nobody can spend credits that are held, or that they don't have.
3. No credit appears or vanishes. A seat's credit stays held until it goes to the tester or back to
   the designer, and then the seat never changes again.
4. Nobody earns credits by testing their own game, or confirms their own attendance or feedback.
5. As a tester I see only the revision that I was assigned, and its text never changes.
6. If I've done my part, I don't lose my credit because a host or a moderator is slow.
7. A confirmation is never taken back, and the feedback that's confirmed is what I sent.
8. Once my session starts, my seat can't be left or canceled. If it's disputed, it follows the ruling.
   A session that was short at its `decide_at` is off from then, even if that's saved after its start.
9. Only I, a moderator with no part in my seat, and a designer who has paid for it can learn what my
   feedback says, or why it was rejected.
10. A verdict falls only on the version of the feedback that it names.
11. While I hold a seat and owe my first feedback, I can't read or judge anyone else's on that game.
12. Nobody takes a seat or stores a rulebook before they're welcomed.
13. Once I've changed my password or been disabled, none of my earlier tokens ever works again.
14. Being disabled changes none of my seats, sessions or credits.
15. While I'm in a line and could take its seat, nobody behind me or outside the line gets it first.
16. Waiting shows me no rulebook, and never gets me a seat that I didn't ask for or would have been
    refused.
17. A session that's short at its decision pays nobody, and each of its credits goes back exactly once.
18. A session is decided once, by who was seated at its `decide_at`.
19. Only I can change who hosts my session, and only before it starts.
20. Once a host has been replaced, they have no say as host over that session or any of its seats.
21. My seat's dispute is never ruled on by a moderator who rejected my feedback for that seat, and
    nobody judges a version again once they've rejected it.
22. The other side can't use up my dispute, and a ruling falls only on the dispute that it names.
23. Nobody comes to hold both a seat for a game and the hosting of an uncanceled session of it that
    starts no later, in either order. So a session's tester can't be named its host, and a host who's
    in its line is passed over.
24. An account that isn't welcomed, isn't a moderator and has no part in my session can't learn its
    place.
25. Only I or my host can cancel my session, or the admin while one of us is disabled.

## Other rules
- A tester can still read their revision after they leave their seat, or it's settled or canceled.
- Any member can see a session's title, summary, time, designer and host. Only its designer, its
  host and the moderators see who is seated.
- A tester who was never welcomed still sees their session's place once their seat is settled or
  canceled, but not once they've left it.
- Everyone who can see a seat can read its disputes and their rulings.
- A host can change "absent" to "attended", but not the other way.
- A seat has one deadline, so rejecting an absent tester's feedback also puts off their no-show's
  refund.
- If a host never reports on a tester who sent feedback, the credit stays held until the tester or
  the designer disputes the seat.
- Submitted feedback can't be edited unless it's rejected. Sending the same text again is a new
  version, but a ruling that sends it back for review isn't.
- While a seat is disputed, its tester can still send feedback, but nothing can be confirmed.
- A verdict that names a version which its moderator rejected gets 403 `not_impartial`, even if a
  rewrite is waiting. They have to name the rewrite's version.
- A seat that the admin may not judge waits until they may, or there's another moderator.
- A member who got a seat, a game or credits before a welcome was needed keeps them. They can finish
  that seat and offer sessions, but can't add a revision or take another seat until they're welcomed.
- Disabling or enabling a member twice does no harm. A disabled moderator keeps their role, and a
  disabled designer's sessions can still be booked until they're canceled.
- The reply to leaving a seat never has a `booking`, even for a moderator. Its `status` is `taken` if
  someone in the line got the seat.
- A member who could no longer take a seat keeps their place, and counts in `waiting`, until a seat
  comes free and the line reaches them. Being passed over costs them only that place.
- A member who is named as a session's host keeps any place in its line. They're passed over if it
  reaches them while they're the host.
- A host needn't be welcomed, and may be disabled, whether they're named in the offer or later.
- A disabled tester's seat counts toward `min_testers`.
- A job saves each decision just after `decide_at`. Until it has, a short session's seats already
  refuse everything, and nobody can join its line or change its host. But it still shows `pending`,
  and its credits, testers and host aren't yet free for another session.
- `ADMIN_PASSWORD` is only read when the admin is added, so a restart doesn't undo a change.
- A token lasts 30 days. Accounts, prototypes and revisions can't be deleted.
