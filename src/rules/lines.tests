// These break each rule in lines.stet on purpose.

test "a member joins a line themselves, once, and at the back" {
  rule = "a member joins a line themselves, once, and at the back"
  expect lined_up().broken_by("eve", state => state.force_spot(4, "eve")) == ""
  expect lined_up().broken_by("dee", state => state.force_spot(4, "eve")) == rule
  expect lined_up().broken_by("cat", state => state.force_spot(4, "cat")) == rule
  expect lined_up().broken_by("eve", state => state.force_spot(each(0, 3), "eve")) == rule
}

test "a spot in line gets its session's new host, and nothing else about it changes" {
  (spot, expected) = each(
    (Spot { member: "cat", terms: Terms { ..sample_terms(), host: "eve" } }, true),
    (Spot { member: "cat", terms: Terms { ..sample_terms(), host: "dan" } }, false),
    (Spot { member: "cat", terms: Terms { ..sample_terms(), host: "eve", revision: 2 } }, false),
    (Spot { member: "dee", terms: Terms { ..sample_terms(), host: "eve" } }, false),
  )
  broken = lined_up().broken_by("dee", state => {
    state.force_host("eve")
    state.spots.put(("friday", 2), spot)
  })

  expect broken
    == if expected { "" } else { "a member joins a line themselves, once, and at the back" }
}

test "a seat goes to the first in line who could take it" {
  rule = "a seat goes to the first in line who could take it"
  var state = lined_up()
  expect state.broken_by("tom", after => after.force_booking("cat")) == ""
  expect state.broken_by("tom", after => after.force_booking("dan")) == rule
  expect state.broken_by("tom", after => after.edit_seat(it => it.booking = none)) == rule

  state.edit_seat(it => it.booking = none)
  expect state.broken_by("eve", after => after.force_booking("eve")) == rule
}

test "nobody loses their spot without a reason" {
  rule = "nobody loses their spot without a reason"
  (member, number) = each(("sam", 1), ("cat", 2), ("dan", 3))
  key: SpotKey = ("friday", number)
  var state = lined_up()
  expect state.broken_by(member, after => after.spots.remove(key)) == ""
  expect state.broken_at(starts, "", after => after.spots.remove(key)) == ""
  expect state.broken_at(starts - 1ms, "", after => after.spots.remove(key)) == rule

  // Dan couldn't take the seat either, but the line doesn't get as far as him.
  state.record_judge("dan")
  broken = state.broken_by("tom", after => {
    after.force_booking("cat")
    after.spots.remove(key)
  })

  expect broken == if member == "dan" { rule } else { "" }
}
