// The rules about prototypes, their revisions, and which revision a tester is assigned.
part of state

fn rulebook_rules(before: State, after: State, edit tx: Tx) {
  State { prototypes, revisions, seats, assignments, .. } = after

  own_prototypes = prototypes.all_changes(before.prototypes, (_, was, now) => {
    now?.designer == tx.user_id and (was is none or was?.designer == tx.user_id)
  })

  kept_own_prototypes = tx.keeps_rule("a prototype stays its designer's", own_prototypes)
  proved require kept_own_prototypes

  only_added = revisions.all_changes(before.revisions, ((prototype, _), was, now) => {
    was is none and now?.owner == tx.user_id and prototypes.get(prototype)?.designer == tx.user_id
  })

  kept_only_added =
    tx.keeps_rule("only its designer adds a revision, and it never changes", only_added)
  proved require kept_only_added

  one_revision = assignments.all_changes(before.assignments, ((tester, prototype), was, now) => {
    now is some(assignment)
      and (was is none or was?.revision == assignment.revision)
      and seats.get(assignment.seat) is some(seat)
      and seat.booking?.tester == tester
      and seat.terms.prototype == prototype
      and seat.terms.revision == assignment.revision
  })

  kept_one_revision =
    tx.keeps_rule("a tester is assigned their seat's revision, and never another", one_revision)
  proved require kept_one_revision
}
