// Who may judge a seat. `Seat.may_be_judged_by` says what the seat itself shows, and this adds that
// a moderator who is testing a game writes their own feedback before they judge anyone else's.
part of state

// Whether the seat is waiting on a matter that's theirs to decide.
pub fn State.may_judge(self, member: Actor, seat: Seat) -> Bool {
  matter = seat.open_matter() else return false
  seat.may_be_judged_by(member, matter)
    and not @owes_first_feedback(member.id, seat.terms.prototype)
}

pub fn State.check_owes_no_feedback(self, moderator: Str, prototype: Str) {
  if @owes_first_feedback(moderator, prototype) {
    fail error.new(403, "Send your own feedback on this game first.", code: "not_impartial")
  }
}

// Whether they have an unsettled seat for the game, and have sent no feedback for it.
pub fn State.owes_first_feedback(self, member: Str, prototype: Str) -> Bool {
  claim result == @is_still_testing(member, prototype)

  @seats.count_by(it => it.owing_for_game, (member, prototype)) > 0
}
