# Notes

## What must always hold
1. I'm paid for a seat exactly once, when both my attendance and my feedback are confirmed, in
   either order. A confirmation is never taken back, and if I've done my part, I don't lose my
   credit because a host or a moderator is slow.
2. No credit appears or vanishes, and nobody spends one that's held or that they don't have. A
   seat's credit stays held until it goes to the tester or back to the designer, and then the seat
   never changes again.
3. Nobody earns credits by testing their own game, or confirms their own attendance or feedback.
4. As a tester I see only the revision that I was assigned, and its text never changes. Waiting for
   a seat shows me no rulebook.
5. Nobody comes to hold both a seat for a game and the hosting of an uncanceled session of it that
   starts no later, in either order.
6. Only I, a moderator with no part in my seat, and a designer who has paid for it can learn what my
   feedback says, or why it was rejected. Nobody reads or judges it while they hold a seat for that
   game and owe their own first feedback.
7. A verdict falls only on the version of my feedback that it names, exactly as I sent it, and a
   ruling falls only on the dispute that it names.
8. The other side can't use up my dispute, and a disputed seat follows its ruling. A moderator who
   rejected my feedback for that seat never makes that ruling, or judges that version again.
9. Once my session starts, my seat can't be left or canceled, with one exception. A session with a
   minimum is decided once, by who was seated at its `decide_at`. If it was short, it's off from
   then, even if that's saved after its start: it pays nobody, and each credit goes back exactly
   once.
10. Only I or my host can cancel my session, or the admin while one of us is disabled.
11. Only I can change who hosts my session, and only before it starts. A host who has been replaced
    has no say as host over that session or any of its seats.
12. While I'm in a line and could take its seat, nobody behind me or outside the line gets it first.
    Waiting never gets me a seat that I didn't ask for or would have been refused.
13. Until they're welcomed, nobody takes a seat or stores a rulebook. Nor can they learn my
    session's place, unless they're a moderator or have a part in it.
14. Once I've changed my password or been disabled, none of my earlier tokens ever works again.
    Being disabled changes none of my seats, sessions or credits.

## Other rules
- A cancel that comes too late gets 409 `settled` if the session is canceled or was short at its
  decision, or if its first seat has been paid, or refunded for any reason but `unfilled`. Otherwise
  it gets 409 `started`.
- A verdict that names a version which its moderator rejected gets 403 `not_impartial`, even if a
  rewrite is waiting. They have to name the rewrite's version.
- A tester who was never welcomed still sees their session's place once their seat is settled or
  canceled, but not once they've left it.
- A tester can still read their revision after they leave their seat, or it's settled or canceled.
- A host can change "absent" to "attended", but not the other way.
- A seat has one deadline, so rejecting an absent tester's feedback also puts off their no-show's
  refund.
- If a host never reports on a tester who sent feedback, the credit stays held until the tester or
  the designer disputes the seat.
- Sending the same text again after a rejection is a new version, but a ruling that sends it back
  for review isn't.
- While a seat is disputed, its tester can still send feedback, but nothing can be confirmed.
- The reply to leaving a seat never has a `booking`, even for a moderator. Its `status` is `taken`
  if someone in the line got the seat.
- A member who could no longer take a seat, such as one who has been named the host, keeps their
  spot and counts in `waiting` until a seat comes free and the line reaches them. Being passed over
  costs them only that spot.
- A job saves each decision just after `decide_at`. Until it has, a short session's seats already
  refuse everything, and nobody can join its line or change its host. But it still shows `pending`,
  and its credits, testers and host aren't yet free for another session.
- Disabling or enabling a member twice does no harm, and a disabled moderator keeps their role.
- Accounts, prototypes and revisions can't be deleted.
