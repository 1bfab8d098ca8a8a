// These tests call State directly, on the sample in state.tests, so their times are exact.

test "a recall cancels a claim until its deadline, and lapses it from then on" {
  var state = sample()
  (now, ending) = each((noon + 30m - 1us, ClaimStatus.cancelled), (noon + 30m, ClaimStatus.lapsed))
  state.recall("p1", "mold", now)
  expect state.status_of(ann_1) == ending and state.pallet("p1").available == 10
}

test "recalled ranks after a missing window, and before expired" {
  var state = sample()
  state.expire("p1", noon + 2h)
  state.recall("p1", "mold", noon + 2h)
  expect state.grant(("bo", "1"), "p1", 1, noon + 2h) fails :no_window
  expect state.grant(ann_2, "p1", 1, noon + 2h) fails :recalled
  expect state.write_off("w", "p1", 11, noon + 2h) fails :recalled
}
