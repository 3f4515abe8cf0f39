// The rules that every change to the stored data has to follow, whichever route or job makes it.
// Each is proved, and is also checked as a change is saved.
part of state

pub State is saved_state.Stored {
  keeps_members = true

  fn rules(before: State, after: State, edit tx: Tx) {
    // A new table won't compile until it's listed here.
    State { accounts, prototypes, revisions, sessions, seats } = after

    // ## Credits

    accounts_stay = accounts.all_changes(before.accounts, (_, _, account) => account is not none)
    kept_accounts_stay = tx.keeps_rule("an account is never closed", accounts_stay)
    proved require kept_accounts_stay

    welcomed_once = accounts.all_changes(before.accounts, (_, was, now) => {
      (old_grant, new_grant) = (was?.granted else 0, now?.granted else 0)
      new_grant == old_grant
        or (old_grant == 0 and new_grant == welcome_credits and tx.role >= access.moderator_role)
    })

    kept_welcomed_once = tx.keeps_rule("only a moderator grants credits, and once", welcomed_once)
    proved require kept_welcomed_once

    no_overdraft = accounts.all_changes(before.accounts, (_, was, now) => {
      left = now?.available() else 0
      left >= 0 or left >= (was?.available() else 0)
    })

    kept_no_overdraft = tx.keeps_rule("nobody spends what's held or isn't theirs", no_overdraft)
    proved require kept_no_overdraft

    held_adds_up = seats.totals_match(
      before.seats,
      key: seat => seat.terms.designer,
      amount: _ => 1,
      totals: accounts,
      totals_before: before.accounts,
      total: account => account.held,
    )
    kept_held_adds_up = tx.keeps_rule("one credit is held for each unsettled seat", held_adds_up)
    proved require kept_held_adds_up

    // ## Rulebooks

    own_prototypes = prototypes.all_changes(before.prototypes, (_, was, now) => {
      now?.designer == tx.user_id and (was is none or was?.designer == tx.user_id)
    })

    kept_own_prototypes = tx.keeps_rule("a prototype stays its designer's", own_prototypes)
    proved require kept_own_prototypes

    only_added = revisions.all_changes(before.revisions, ((prototype, _), was, now) => {
      was is none and now?.owner == tx.user_id and prototypes.get(prototype)?.designer == tx.user_id
    })

    kept_only_added =
      tx.keeps_rule("only its designer adds a revision, and it never changes", only_added)
    proved require kept_only_added

    // ## Sessions

    own_sessions = sessions.all_changes(before.sessions, (_, was, now) => {
      now is some(session)
        and if was is some(earlier) {
          session.terms == earlier.terms
        } else {
          session.terms.designer == tx.user_id
            and prototypes.get(session.terms.prototype)?.designer == tx.user_id
        }
    })

    kept_own_sessions =
      tx.keeps_rule("only its designer offers a game, on terms that never change", own_sessions)
    proved require kept_own_sessions

    seats_keep_terms = seats.all_changes(before.seats, (_, was, now) => {
      now is some(seat)
        and if was is some(earlier) {
          seat.session == earlier.session and seat.terms == earlier.terms
        } else {
          seat.terms.designer == tx.user_id and sessions.get(seat.session)?.terms == seat.terms
        }
    })

    kept_seats_keep_terms = tx.keeps_rule("a seat keeps its session's terms", seats_keep_terms)
    proved require kept_seats_keep_terms
  }
}
