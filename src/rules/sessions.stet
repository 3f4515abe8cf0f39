// The rules about offering a session, its terms, and marking it canceled.
part of state

fn session_rules(before: State, after: State, edit tx: Tx) {
  State { prototypes, sessions, seats, .. } = after

  own_sessions = sessions.all_changes(before.sessions, (_, was, now) => {
    now is some(session)
      and if was is some(earlier) {
        match_but_for_host(session.terms, earlier.terms)
      } else {
        session.terms.designer == tx.user_id
          and prototypes.get(session.terms.prototype)?.designer == tx.user_id
      }
  })

  kept_own_sessions =
    tx.keeps_rule("only its designer offers a game, and only the host may change", own_sessions)
  proved require kept_own_sessions

  within_quota = sessions.all_changes(before.sessions, (_, was, _) => {
    was is not none
      or sessions.count_by(it => it.designer, tx.user_id)
        <= sessions_allowed(before.accounts.get(tx.user_id))
  })

  kept_within_quota =
    tx.keeps_rule("nobody offers more sessions than their spending allows", within_quota)
  proved require kept_within_quota

  canceled_whole = sessions.all_changes(before.sessions, (id, was, now) => {
    if was?.is_canceled == true { return now?.is_canceled == true }
    now?.is_canceled != true
      or seats.all_with_key(it => it.session, id).values().all(seat => was_canceled(seat))
  })

  kept_canceled_whole =
    tx.keeps_rule("a session is canceled with all its seats, and for good", canceled_whole)
  proved require kept_canceled_whole

  seats_keep_terms = seats.all_changes(before.seats, (_, was, now) => {
    now is some(seat)
      and if was is some(earlier) {
        seat.session == earlier.session
          and follows_session(after, seat.session, earlier.terms, seat.terms)
      } else {
        seat.terms.designer == tx.user_id and sessions.get(seat.session)?.terms == seat.terms
      }
  })

  kept_seats_keep_terms = tx.keeps_rule("a seat keeps its session's terms", seats_keep_terms)
  proved require kept_seats_keep_terms
}

fn sessions_allowed(account: Account?) -> Int { 100 + 10 * min(account?.spent else 0, 190) }
