// These tests break each rule in `State.rules` on purpose, which the commands never do. The tests
// of State's parts, such as claims.tests, use this sample too.
const noon = Moment.from_seconds(1_799_236_800)
const ann_1: ClaimId = ("ann", "1")
const ann_2: ClaimId = ("ann", "2")

// The pallet p1 has 10 cases and expires at 14:00. Ann's trip takes 30m, and she claimed 4 at noon.
fn sample() -> State {
  var state = State {}
  state.post("p1", 10, noon + 2h, "pears", noon)
  state.set_window("ann", 30m)
  _ = state.grant(ann_1, "p1", 4, noon)
  state
}

fn State.anns_claim(self) -> Claim { @claims.get(ann_1) else panic("the sample has ann_1") }
fn State.status_of(self, id: ClaimId) -> ClaimStatus? { @claims.get(id)?.status }

// Returns whether the rules allow this edit of the sample, at this time.
fn is_allowed(now: Moment, make_edit: fn(edit State) fails Refusal) -> Bool {
  is_allowed_from(sample(), now, make_edit)
}

fn is_allowed_from(before: State, now: Moment, make_edit: fn(edit State) fails Refusal) -> Bool {
  var after = copy before, tx = saved_state.fake_tx("", now)
  make_edit(edit after)
  saved_state.run_rules(before, after, edit tx)
  tx.broken_rule is none
}

fn State.edit_p1(edit self, make_edit: fn(edit Pallet)) {
  var pallet = @pallet("p1")
  make_edit(edit pallet)
  @save_pallet("p1", pallet)
}

test "what was posted can't be changed" {
  expect not is_allowed(noon, state => state.edit_p1(pallet => { pallet.expires += 1h }))
}

test "a count can't change without a claim" {
  expect not is_allowed(noon, state => state.edit_p1(pallet => { pallet.available += 1 }))
}

test "a write-off can't be taken twice, or forgotten" {
  var before = sample()
  before.write_off("w", "p1", 2, noon)
  expect is_allowed_from(before, noon, state => state.write_off("x", "p1", 2, noon))
  expect not is_allowed_from(before, noon, state => state.edit_p1(pallet => {
    pallet.available -= 2
    pallet.written_off += 2
  }))

  expect not is_allowed_from(before, noon, state => {
    state.write_offs.remove("w")
    state.edit_p1(pallet => {
      pallet.available += 2
      pallet.written_off -= 2
    })
  })
}

test "a claim can't be cancelled for nothing, or once its deadline has come" {
  row = sample().anns_claim()
  expect not is_allowed(noon, state => state.put_back(ann_1, Claim { ..row, status: :cancelled }))
  expect is_allowed(noon + 29m, state => state.write_off("w", "p1", 7, noon))
  expect not is_allowed(noon + 30m, state => state.write_off("w", "p1", 7, noon))
}

test "a claim can't be granted by a clock that's behind" {
  expect is_allowed(noon + 90m, state => { _ = state.grant(ann_2, "p1", 1, noon) })
  expect not is_allowed(noon + 91m, state => { _ = state.grant(ann_2, "p1", 1, noon) })
}

// Saves Ann's claim with a new deadline, without the checks that `extend` makes.
fn State.move_deadline(edit self, deadline: Moment) {
  row = @anns_claim()
  @save_claim(ann_1, Claim { ..row, deadline, granted_revision: row.grant_order() })
}

test "a deadline can't move back, or past the food's expiry" {
  expect is_allowed(noon, state => state.move_deadline(noon + 2h))
  expect not is_allowed(noon, state => state.move_deadline(each(noon + 29m, noon + 2h + 1us)))
}

test "a claim can't be extended once it has ended, or once its deadline has come" {
  expect is_allowed(noon + 30m - 1us, state => state.move_deadline(noon + 1h))
  expect not is_allowed(noon + 30m, state => state.move_deadline(noon + 1h))

  var before = sample()
  row = before.pick_up(ann_1, noon)
  revived = Claim { ..row, status: :held, deadline: noon + 1h, granted_revision: row.grant_order() }
  expect not is_allowed_from(before, noon, state => state.save_claim(ann_1, revived))
}

test "an extension can't change a claim's place, or when it was granted" {
  row = sample().extend(ann_1, 1h, noon)
  expect is_allowed(noon, state => state.save_claim(ann_1, row))

  moved = each(Claim { ..row, granted_revision: none }, Claim { ..row, granted: noon + 1m })
  expect not is_allowed(noon, state => state.save_claim(ann_1, moved))
}

test "a new claim can't take an earlier place" {
  row = sample().anns_claim()
  (granted_revision, is_in_turn): (Int?, Bool) = each((none, true), (some(0), false))
  expect is_in_turn == is_allowed(noon, state => {
    state.save_claim(ann_2, Claim { ..row, granted_revision })
    state.edit_p1(pallet => { pallet.available -= 4 })
  })
}

test "a claim can't be picked up late" {
  expect is_allowed(noon + 29m, state => { _ = state.pick_up(ann_1, noon) })
  expect not is_allowed(noon + 30m, state => { _ = state.pick_up(ann_1, noon) })
}

test "a pallet that's marked expired can't be claimed or picked up, though the clock is set back" {
  var before = sample()
  before.expire("p1", noon + 2h)
  row = before.anns_claim()

  expect not is_allowed_from(before, noon, state => {
    state.save_claim(ann_1, Claim { ..row, status: :collected })
  })

  expect not is_allowed_from(before, noon, state => {
    state.save_claim(ann_2, row)
    state.edit_p1(pallet => { pallet.available -= 4 })
  })
}

test "a claim can't lapse early" {
  expect is_allowed(noon + 30m, state => state.lapse(ann_1, noon + 30m))
  expect not is_allowed(noon + 30m - 1ms, state => state.lapse(ann_1, noon + 30m))
}

test "a pallet can't expire early" {
  expect is_allowed(noon + 2h, state => state.expire("p1", noon + 2h))
  expect not is_allowed(noon + 2h - 1ms, state => state.expire("p1", noon + 2h))
}

test "an expired pallet can't open again, though cases can still go back to it" {
  var before = sample()
  before.expire("p1", noon + 2h)

  now = each(noon, noon + 2h)
  expect not is_allowed_from(before, now, state => state.edit_p1(it => { it.status = :open }))
  expect is_allowed_from(before, noon, state => state.release(ann_1, noon))
}

test "a recalled pallet stays recalled, and can't be claimed" {
  var before = sample()
  row = before.anns_claim()
  before.recall("p1", "mold", noon)

  status = each(PalletStatus.open, PalletStatus.expired)
  expect not is_allowed_from(before, noon + 2h, state => state.edit_p1(it => {
    it.status = status
  }))

  expect not is_allowed_from(before, noon, state => {
    state.save_claim(ann_2, row)
    state.edit_p1(pallet => { pallet.available -= 4 })
  })
}

test "a claim can't be forgotten" {
  expect not is_allowed(noon, state => {
    state.claims.remove(ann_1)
    state.edit_p1(pallet => { pallet.available += 4 })
  })
}

test "a claim that has been picked up can't be put back on offer" {
  var before = sample()
  row = before.pick_up(ann_1, noon)
  expect not is_allowed_from(before, noon, state => {
    state.save_claim(ann_1, Claim { ..row, status: :released })
    state.edit_p1(pallet => { pallet.available += 4 })
  })
}

test "a notice needs a recall, and can't be resized or forgotten" {
  var before = sample()
  _ = before.pick_up(ann_1, noon)
  notice = Notice { cases: 4, reason: "mold" }
  expect not is_allowed_from(before, noon, state => state.save_notice(("ann", "p1"), notice))
  expect is_allowed_from(before, noon, state => state.recall("p1", "mold", noon))

  before.recall("p1", "mold", noon)
  expect not is_allowed_from(before, noon, state => state.notices.remove(("ann", "p1")))
  expect not is_allowed_from(before, noon, state => {
    state.save_notice(("ann", "p1"), Notice { ..notice, cases: 3 })
  })
}

test "a new reason makes a notice pending, and a replaced one can't be forgotten or come back" {
  var before = sample()
  _ = before.pick_up(ann_1, noon)
  for reason in ["mold", "glass"] { before.recall("p1", reason, noon) }
  expect is_allowed_from(before, noon, state => state.recall("p1", "listeria", noon))

  expect not is_allowed_from(before, noon, state => state.renew_notices("p1", "mold"))
  expect not is_allowed_from(before, noon, state => {
    state.replaced_reasons.remove(("p1", "mold"))
  })

  expect not is_allowed_from(before, noon, state => {
    state.save_notice(("ann", "p1"), Notice { cases: 4, reason: "listeria" })
  })

  expect not is_allowed_from(before, noon, state => {
    state.recall("p1", "listeria", noon)
    state.acknowledge(("ann", "p1"))
  })
}

test "a change can't be kept from the clients" {
  expect is_allowed(noon + 2h, state => state.expire("p1", noon + 2h))
  expect not is_allowed(noon + 2h, state => {
    expect state.pallets.update("p1", pallet => { pallet.status = :expired })
  })
}
