// The rules about accounts, the welcome and credits.
part of state

fn account_rules(before: State, after: State, edit tx: Tx) {
  State { accounts, revisions, seats, .. } = after

  accounts_stay = accounts.all_changes(before.accounts, (_, _, account) => account is not none)
  kept_accounts_stay = tx.keeps_rule("an account is never closed", accounts_stay)
  proved require kept_accounts_stay

  welcomed_once = accounts.all_changes(before.accounts, (_, was, now) => {
    (old_grant, new_grant) = (was?.granted else 0, now?.granted else 0)
    new_grant == old_grant
      or (old_grant == 0 and new_grant == 5 and tx.role >= access.moderator_role)
  })

  kept_welcomed_once = tx.keeps_rule("only a moderator grants credits, and once", welcomed_once)
  proved require kept_welcomed_once

  testers_welcomed = seats.all_changes(before.seats, (_, was, now) => {
    tester = newly_seated(was, now) else return true
    has_first_credits(before.accounts.get(tester))
  })

  designers_welcomed = revisions.all_changes(before.revisions, (_, _, _) => {
    has_first_credits(before.accounts.get(tx.user_id))
  })

  kept_welcomed_first = tx.keeps_rule(
    "only a welcomed member takes a seat or stores a rulebook",
    testers_welcomed and designers_welcomed,
  )
  proved require kept_welcomed_first

  no_overdraft = accounts.all_changes(before.accounts, (_, was, now) => {
    unspent(now) >= 0 or unspent(now) >= unspent(was)
  })

  kept_no_overdraft = tx.keeps_rule("nobody spends what's held or isn't theirs", no_overdraft)
  proved require kept_no_overdraft

  held_adds_up = seats.totals_match(
    before.seats,
    key: seat => seat.terms.designer,
    amount: seat => if is_settled(seat) { 0 } else { 1 },
    totals: accounts,
    totals_before: before.accounts,
    total: account => account.held,
  )
  kept_held_adds_up = tx.keeps_rule("one credit is held for each unsettled seat", held_adds_up)
  proved require kept_held_adds_up

  earned_adds_up = seats.totals_match(
    before.seats,
    key: seat => seat.booking?.tester else "",
    amount: seat => if has_both_confirmations(seat) { 1 } else { 0 },
    totals: accounts,
    totals_before: before.accounts,
    total: account => account.earned,
  )
  kept_earned_adds_up =
    tx.keeps_rule("a tester earns one credit per confirmed seat", earned_adds_up)
  proved require kept_earned_adds_up

  spent_adds_up = seats.totals_match(
    before.seats,
    key: seat => seat.terms.designer,
    amount: seat => if has_both_confirmations(seat) { 1 } else { 0 },
    totals: accounts,
    totals_before: before.accounts,
    total: account => account.spent,
  )
  kept_spent_adds_up =
    tx.keeps_rule("a designer spends one credit per confirmed seat", spent_adds_up)
  proved require kept_spent_adds_up
}

fn unspent(account: Account?) -> Int {
  Account { granted, earned, spent, held, .. } = account else return 0
  (granted + earned) - (spent + held)
}
