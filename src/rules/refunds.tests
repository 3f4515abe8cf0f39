// These break each rule in refunds.stet on purpose.

const reason_rule: Str = "the reason for a refund is true"

test "no seat is both paid and refunded" {
  expect booked().broken_by("dee", state => state.force_refund(:canceled)) == ""
  expect marked(:confirmed, :submitted("Fun.")).broken_by("mod", state => {
    state.force_marks(:confirmed, :confirmed("Fun."), pays: true)
    state.edit_seat(it => it.refund = :canceled)
  }) == "no seat is both paid and refunded"
}

test "only a designer or a host cancels a seat, before it starts" {
  expect booked().broken_by_refund(starts - 1ms, each("dee", "hal"), :canceled) == ""
  expect booked().broken_by_refund(starts - 1ms, each("tom", "mod", ""), :canceled) == reason_rule
  expect sample().broken_by_refund(starts, "dee", :canceled) == reason_rule
}

test "the admin can't cancel a seat unless its designer or host is disabled" {
  tx = change_as_admin("admin", Moment.epoch())
  expect booked().broken_in(tx, state => state.force_refund(:canceled)) == reason_rule
}

test "an empty seat is refunded as unfilled once its session starts" {
  expect sample().broken_by_refund(starts - 1ms, "", :unfilled) == reason_rule
  refund = each(Refund.all)
  expect sample().broken_by_refund(starts, "", refund)
    == if refund == :unfilled { "" } else { reason_rule }
}

test "a played seat is refunded only by a missed deadline or a ruling" {
  expect marked(:absent, :missing).broken_by("", state => state.force_refund(:no_show))
    == reason_rule

  var overdue = marked(:absent, :submitted("Fun."))
  overdue.set_deadline(Moment.epoch())
  expect overdue.broken_by("", state => state.force_refund(:no_show)) == ""
  overdue.force_marks(each(:unreported, :confirmed), :submitted("Fun."))
  expect overdue.broken_by("", state => state.force_refund(:no_show)) == reason_rule
}

test "an overdue seat's refund names what its tester missed" {
  (overdue, missed) = each(
    (marked(:absent, :submitted("Fun.")), Refund.no_show),
    (marked(:confirmed, :missing), Refund.no_feedback),
    (marked(:unreported, :rejected("Fun.", "Say more.")), Refund.no_feedback),
  )
  refund = each(Refund.all)
  expect overdue.broken_by_refund(starts + 168h, "dee", refund)
    == if refund == missed { "" } else { reason_rule }
}

test "a seat is refunded as too_few only if its session is short at its decision" {
  expect needing(2).broken_at(each(decide_at, starts + 200h), "", state => {
    state.force_refund(:too_few)
    state.mark_canceled(true)
  }) == ""

  expect needing(2).broken_by_refund(decide_at - 1ms, "", :too_few) == reason_rule
  expect each(needing(1), booked()).broken_by_refund(decide_at, "", :too_few) == reason_rule
}

test "a seat that has been played isn't refunded as too_few, even if its session is short" {
  var state = needing(2)
  state.force_marks(each(:confirmed, :absent), each(:missing, :submitted("Fun.")))
  expect state.broken_at(each(starts, starts + 200h), "", after => {
    after.force_refund(:too_few)
    after.mark_canceled(true)
  }) == reason_rule
}
