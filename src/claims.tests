// These tests call State directly, on the sample in state.tests, so their times are exact.

test "a shelf life that equals the window is enough, and a microsecond less isn't" {
  var state = sample()
  expect state.grant(ann_2, "p1", 1, noon + 90m + 1us) fails :shelf_life(_, _)
  expect state.grant(ann_2, "p1", 1, noon + 90m).deadline == noon + 2h
}

test "a claim is over at its deadline, even if it hasn't been put back yet" {
  var state = sample()
  expect state.pick_up(ann_1, noon + 30m) fails :lapsed
  expect state.release(ann_1, noon + 30m) fails :lapsed
  expect state.grant(ann_1, "p1", 4, noon + 30m) fails :lapsed
  expect state.extend(ann_1, each(1m, 1h), noon + 30m) fails :lapsed
  expect state.pick_up(ann_1, noon + 30m - 1us).status == :collected
}

test "a sweep that comes a microsecond early changes nothing" {
  var state = sample()
  state.lapse(ann_1, noon + 30m - 1us)
  state.expire("p1", noon + 2h - 1us)
  expect state.revision == sample().revision
}

test "a pantry's quota is its own, and starts again each day" {
  var state = sample()
  state.post("big", 1_000_000, noon + 48h, "rice", noon)
  state.set_window("bo", 30m)
  for i in 2..=10_000 { _ = state.grant(("ann", "{i}"), "big", 1, noon) }

  expect state.grant(("ann", "more"), "big", 1, noon) fails :quota
  expect state.grant(ann_1, "p1", 4, noon).cases == 4
  expect state.grant(("bo", "more"), "big", 1, noon).cases == 1
  expect state.grant(("ann", "more"), "big", 1, noon + 12h).cases == 1
}

// ## Extensions

test "a trip can be extended until the food expires, and not a microsecond past that" {
  var state = sample()
  _ = state.grant(ann_2, "p1", 1, noon + 1us)
  expect state.extend(ann_2, 2h, noon + 29m) fails :shelf_life_to_extend(_, _)
  expect state.extend(ann_1, 2h, noon + 30m - 1us).deadline == noon + 2h
}

test "a sweep that was due before an extension changes nothing" {
  var state = sample()
  _ = state.extend(ann_1, 1h, noon + 29m)
  state.lapse(ann_1, each(noon + 30m, noon + 1h - 1us))
  expect state.status_of(ann_1) == :held
}

test "an extension goes by its own minutes, and not by the pantry's window or quota" {
  var state = sample()
  state.post("big", 1_000_000, noon + 48h, "rice", noon)
  for i in 2..10_000 { _ = state.grant(("ann", "{i}"), "big", 1, noon) }

  state.set_window("ann", 3h)
  expect state.extend(ann_1, 1h, noon).deadline == noon + 1h
  expect state.grant(("ann", "last"), "big", 1, noon).cases == 1
  expect state.extend(ann_1, 2h, noon).deadline == noon + 2h
  expect state.grant(("ann", "more"), "big", 1, noon) fails :quota
}

test "no time is added on a pallet that's marked expired, though the clock is set back" {
  var state = sample()
  state.expire("p1", noon + 2h)
  expect state.extend(ann_1, each(1h, 3h), noon) fails :expired
  expect state.extend(ann_1, 30m, noon).deadline == noon + 30m
}

test "however often a claim is extended, it keeps its place in a write-off's order" {
  var state = sample()
  ann_0: ClaimId = ("ann", "0")
  _ = state.grant(ann_0, "p1", 5, noon - each(0s, 1m))
  for trip in [40m, 50m, 60m] { _ = state.extend(each(ann_1, ann_0), trip, noon) }
  state.write_off("w", "p1", 6, noon)
  expect state.status_of(ann_0) == :cancelled and state.status_of(ann_1) == :held
}
