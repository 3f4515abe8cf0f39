// The rules that every change to the stored data has to follow, whichever route or job makes it.
// Each is proved, and is also checked as a change is saved.
part of state

pub State is saved_state.Stored {
  keeps_members = true

  fn rules(before: State, after: State, edit tx: Tx) {
    // A new table won't compile until it's listed here.
    State { accounts, prototypes, revisions } = after

    // ## Credits

    accounts_stay = accounts.all_changes(before.accounts, (_, _, account) => account is not none)
    kept_accounts_stay = tx.keeps_rule("an account is never closed", accounts_stay)
    proved require kept_accounts_stay

    welcomed_once = accounts.all_changes(before.accounts, (_, was, now) => {
      (old_grant, new_grant) = (was?.granted else 0, now?.granted else 0)
      new_grant == old_grant
        or (old_grant == 0 and new_grant == welcome_credits and tx.role >= access.moderator_role)
    })

    kept_welcomed_once = tx.keeps_rule("only a moderator grants credits, and once", welcomed_once)
    proved require kept_welcomed_once

    // ## Rulebooks

    own_prototypes = prototypes.all_changes(before.prototypes, (_, was, now) => {
      now?.designer == tx.user_id and (was is none or was?.designer == tx.user_id)
    })

    kept_own_prototypes = tx.keeps_rule("a prototype stays its designer's", own_prototypes)
    proved require kept_own_prototypes

    only_added = revisions.all_changes(before.revisions, ((prototype, _), was, now) => {
      was is none and now?.owner == tx.user_id and prototypes.get(prototype)?.designer == tx.user_id
    })

    kept_only_added =
      tx.keeps_rule("only its designer adds a revision, and it never changes", only_added)
    proved require kept_only_added
  }
}
