// The rules about changing a session's host.
part of state

fn host_rules(before: State, after: State, edit tx: Tx) {
  State { sessions, seats, .. } = after

  designer_names_host = sessions.all_changes(before.sessions, (id, was, now) => {
    earlier = was else return true
    now?.terms.host == earlier.terms.host
      or (tx.user_id == earlier.terms.designer
        and tx.now < earlier.terms.starts
        and not earlier.is_canceled
        and not before.is_short(tx, id))
  })

  named_before_play = seats.all_changes(before.seats, (_, was, now) => {
    was is none or now?.terms.host == was?.terms.host or is_before_play(tx, was)
  })

  kept_designer_names_host = tx.keeps_rule(
    "only its designer changes a session's host, and only before it starts",
    designer_names_host and named_before_play,
  )
  proved require kept_designer_names_host

  // The other rules ask a seat who its host is.
  host_replaced = sessions.all_changes(before.sessions, (id, was, now) => {
    host = now?.terms.host
    was is none
      or was?.terms.host == host
      or seats.all_with_key(it => it.session, id).values().all(seat => seat.terms.host == host)
  })

  kept_host_replaced = tx.keeps_rule("a replaced host keeps none of its seats", host_replaced)
  proved require kept_host_replaced
}
