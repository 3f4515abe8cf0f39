// Adding a prototype, and revising its rulebook.
part of state

const max_revisions = 500

pub fn State.prototype(self, id: Str) -> Prototype {
  @prototypes.get(id) else panic("a prototype is never removed")
}

// Returns its id.
pub fn State.add_prototype(
  edit self,
  edit tx: Tx,
  title: Title,
  summary: Note?,
  rulebook: Rulebook,
) -> Text {
  id = tx.new_id()
  @prototypes.insert(id, Prototype { designer: tx.user_id, title, summary, latest_revision: 0 })
  @add_revision(tx, id, rulebook)
  id
}

pub fn State.add_revision(edit self, tx: Tx, id: Str, rulebook: Rulebook) {
  prototype = access.own_prototype(self, tx, id)
  @check_welcomed(tx.user_id)
  @check_room_for_revision(tx.user_id)
  number = prototype.latest_revision + 1
  @revisions.insert((id, number), Private(prototype.designer, Revision { rulebook }))
  @prototypes.put(id, Prototype { ..prototype, latest_revision: number })
}

fn State.check_room_for_revision(self, designer: Str) {
  own = @prototypes.all_with_key(it => it.designer, designer).values()
  if own.sum(prototype => prototype.latest_revision) >= max_revisions {
    fail error.conflict("You may store {max_revisions} revisions in all.", code: "over_quota")
  }
}
