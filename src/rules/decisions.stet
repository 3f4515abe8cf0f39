// The rules about the least number of testers.
part of state

fn decision_rules(before: State, after: State, edit tx: Tx) {
  State { sessions, seats, .. } = after

  decided_once = sessions.all_changes(before.sessions, (id, was, now) => {
    if was is none { return now?.minimum?.was_met != true }
    now?.minimum == was?.minimum
      or (was?.minimum is some(earlier)
        and now?.minimum == Minimum { ..earlier, was_met: true }
        and before.awaits_decision(tx, id)
        and not before.is_short(tx, id))
  })

  kept_decided_once =
    tx.keeps_rule("a session is on only by meeting its minimum, and for good", decided_once)
  proved require kept_decided_once

  decided_first = seats.all_changes(before.seats, (_, was, now) => {
    id = was?.session else return true
    if not before.awaits_decision(tx, id) { return true }
    if before.is_short(tx, id) {
      now?.refund == :too_few and sessions.get(id)?.is_canceled == true
    } else {
      sessions.get(id)?.minimum?.was_met == true
    }
  })

  kept_decided_first =
    tx.keeps_rule("once a decision is due, no seat changes without it", decided_first)
  proved require kept_decided_first
}

// Its time has come, and no decision has been saved.
fn State.awaits_decision(self, tx: Tx, id: Str) -> Bool {
  session = @sessions.get(id) else return false
  minimum = session.minimum else return false
  tx.now >= minimum.decide_at and not minimum.was_met and not session.is_canceled
}

fn State.is_short(self, tx: Tx, id: Str) -> Bool {
  needed = @sessions.get(id)?.minimum?.testers else return false
  @awaits_decision(tx, id) and @seats.count_by(it => it.taken, id) < needed
}
