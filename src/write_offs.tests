// These tests call State directly, on the sample in state.tests, so their times are exact.
import sim

test "a write-off cancels the last claim granted, even if the clock stood still or went back" {
  var state = sample()
  ann_0: ClaimId = ("ann", "0")
  _ = state.grant(ann_0, "p1", 5, noon - each(0s, 1m))
  state.write_off("w", "p1", 6, noon)
  expect state.status_of(ann_0) == :cancelled and state.status_of(ann_1) == :held
  expect state.pallet("p1").available == 0
}

test "a write-off counts an overdue claim's cases as available, before it cancels a later claim" {
  var state = sample()
  _ = state.grant(ann_2, "p1", 6, noon + 10m)
  (now, first, second) = each(
    (noon + 30m - 1us, ClaimStatus.held, ClaimStatus.cancelled),
    (noon + 30m, ClaimStatus.lapsed, ClaimStatus.held),
  )
  expect state.write_off("w", "p1", 11, now) fails :not_enough_to_write_off(10)
  state.write_off("w", "p1", 4, now)
  expect state.status_of(ann_1) == first and state.status_of(ann_2) == second
}

// Grants claims of these sizes in turn, which leave `spare` cases available. Then it checks a
// write-off of `cases`, which leaves standing just the earliest claims that still fit.
fn check_write_off(sizes: [Int], spare: Int, cases: Int) {
  var state = sample()
  posted = sizes.sum() + spare
  state.post("big", posted, noon + 2h, "rice", noon)
  for i, size in sizes { _ = state.grant(("ann", "big-{i}"), "big", size, noon) }

  if cases > posted {
    expect state.write_off("w", "big", cases, noon) fails :not_enough_to_write_off(n)
      and n == posted
    return
  }

  state.write_off("w", "big", cases, noon)
  var claimed = 0, held = 0
  for i, size in sizes {
    claimed += size
    fits = claimed <= posted - cases
    expect state.status_of(("ann", "big-{i}")) == if fits { :held } else { :cancelled }
    if fits { held += size }
  }

  expect state.pallet("big").available == posted - cases - held
}

type Few = Int where 1 <= it <= 4
type ClaimCount = Int where 0 <= it <= 200

test "however many claims a write-off needs, it cancels just those" (
  count: ClaimCount,
  pattern: [Few; 3],
  spare: Few,
) {
  sizes = List.filled_by(count, i => pattern[i % 3])
  check_write_off(sizes, spare, cases: 1 + Sim.below(sizes.sum() + spare + 1))
}

test "a write-off can cancel thousands of claims, down to the last one" {
  check_write_off(List.filled(5_000, 1), spare: 0, cases: each(4_999, 5_000, 5_001))
}

test "a pallet can't be written off once its time has come, even if it isn't marked yet" {
  var state = sample()
  expect state.write_off("w", "p1", 11, noon + 2h) fails :expired
  state.write_off("w", "p1", 10, noon + 2h - 1us)
  state.write_off("w", "p1", 10, noon + 2h)
  expect state.pallet("p1").written_off == 10
}
