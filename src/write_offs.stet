// The cases that the food bank has taken off its pallets.
part of state

// These are kept for good, so that a resend is always recognized.
pub data WriteOff { pallet: Label, cases: Cases }

// Takes cases off a pallet for good, cancelling held claims if too few are available. If the key
// has been used before, nothing changes.
pub fn State.write_off(edit self, key: WriteOffKey, label: Label, cases: Cases, now: Moment) {
  spec is_repeat = old @write_offs.row(key) is not none

  // Neither a repeat nor a refusal changes anything.
  claim if is_repeat or fails { identical(self, old self) }

  // A repeat is confirmed exactly when it's the same write-off, whatever has happened since.
  claim if old @write_offs.row(key) is some(first) {
    if first.pallet == label and first.cases == cases {
      succeeds
    } else {
      fails Refusal.write_off_key_reused
    }
  }

  // A new one is accepted exactly when the pallet is open and has the cases.
  claim if not is_repeat {
    if old @pallets.row(label) is some(food) {
      if food.status is :recalled {
        fails Refusal.recalled
      } else if food.status is :expired or food.expires <= now {
        fails Refusal.expired
      } else {
        succeeds == (cases <= food.available + old @cases_in_last_granted(label, limit: cases))
      }
    } else {
      fails Refusal.no_such_pallet
    }
  }

  // It's saved as it was given. The rules then see to it that just those cases are taken.
  claim if succeeds { @write_offs.row(key) == WriteOff { pallet: label, cases } }
  claim if succeeds and not is_repeat { @written_off(label) == old @written_off(label) + cases }

  // It only ends this pallet's held claims. Those that are overdue lapse, and the rest are
  // cancelled from the last granted, for no longer than it lacks cases.
  claim @only_withdrew(label, old self, now)
  claim if succeeds and not is_repeat { @has_nothing_overdue(label, now) }
  claim @cancelled_the_latest(label, old self)
  claim @had_to_cancel(@available(label), old self)

  request = WriteOff { pallet: label, cases }
  if @write_offs.get(key) is some(earlier) {
    if earlier != request { fail Refusal.write_off_key_reused }
    return
  }

  offer = @pallets.get(label) else fail Refusal.no_such_pallet
  offer.check_open(now)
  uncollected = offer.available + @cases_in_last_granted(label, limit: cases)
  if cases > uncollected { fail Refusal.not_enough_to_write_off(uncollected) }

  @lapse_overdue(label, now)
  @cancel_until_available(label, cases, now)

  var pallet = @pallet(label)
  pallet.available -= cases
  pallet.written_off += cases
  @save_pallet(label, pallet)
  @write_offs.insert(key, request)
}

// Returns up to `limit` of the pallet's held claims, the last granted first.
fn State.last_granted(self, label: Label, limit: Size) -> List<(ClaimId, Claim)> {
  claim every (id, row) in result { @holds(id, label) and @claims.row(id) == row }
  claim every i in 0..result.size {
    every j in i..result.size { result[j].1.grant_order() <= result[i].1.grant_order() }
  }

  claim every id: ClaimId {
    if @holds(id, label) and @claims.row(id) is some(row) {
      result.has((id, row))
        or (result.size == limit
          and every (_, later) in result { row.grant_order() <= later.grant_order() })
    }
  }

  held = @claims.all_by(it => it.held_on).under(label)
  prove @reaches_held(held.plan, label)
  backward = held.reversed()
  prove @reaches_held(backward.plan, label)
  backward.limit(limit).to_list()
}

// Whether a walk includes each of this pallet's held claims.
spec fn State.reaches_held(self, walk: store.WalkPlan<ClaimId, Claim>, label: Label) -> Bool {
  every id: ClaimId {
    if @holds(id, label) and @claims.row(id) is some(row) { walk.rows.get(id) == some(row) }
  }
}

// Counts the cases in up to `limit` of the pallet's held claims, which may not be all of them. Each
// has at least one, so a count that's under `limit` has left none out.
fn State.cases_in_last_granted(self, label: Label, limit: Cases) -> Int {
  @last_granted(label, limit).sum(((_, row)) => row.cases)
}

// Lapses any of this pallet's claims that are due, but that the timer hasn't reached yet.
fn State.lapse_overdue(edit self, label: Label, now: Moment) {
  claim @only_withdrew(label, old self, now) and @has_nothing_overdue(label, now)
  claim every id: ClaimId { not @has_cancelled(id, old self) }
  claim @only_moved_cases(old self)
  claim @keeps_revisions_sound(old self)

  due = @claims.all_by(it => it.lapses.index).through(now).to_list()
  prove every id: ClaimId {
    if @holds(id, label) and @claims.row(id) is some(row) and row.deadline <= now {
      due.has((id, row))
    }
  }

  prove every (id, row) in due { @claims.row(id) == row }
  for done, (id, row) in due {
    invariant @only_withdrew(label, old self, now)
    invariant every other: ClaimId { not @has_cancelled(other, old self) }
    invariant every i in 0..done { now < due[i].1.deadline or not @holds(due[i].0, label) }
    invariant @only_moved_cases(old self)
    invariant @keeps_revisions_sound(old self)

    if row.pallet == label { @lapse(id, now) }
  }
}

spec fn State.has_nothing_overdue(self, label: Label, now: Moment) -> Bool {
  every id: ClaimId {
    if @holds(id, label) and @claims.row(id) is some(row) { now < row.deadline }
  }
}

// Cancels the pallet's held claims, the last granted first, until it has this many cases available.
fn State.cancel_until_available(edit self, label: Label, cases: Cases, now: Moment) {
  proved require @has_nothing_overdue(label, now)

  // It never gives up early. If it still lacks cases, it has cancelled every held claim, or else
  // one for each case, which is always enough.
  claim cases <= @available(label)
    or every (id, _) in old @last_granted(label, limit: cases) { not @holds(id, label) }

  claim @only_withdrew(label, old self, now)
  claim @cancelled_the_latest(label, old self)
  claim @had_to_cancel(@available(label) - cases, old self)
  claim @only_moved_cases(old self)
  claim @keeps_revisions_sound(old self)

  latest = @last_granted(label, limit: cases)
  for done, (id, _) in latest {
    invariant @only_withdrew(label, old self, now)
    invariant every i in 0..done { not @holds(latest[i].0, label) }
    invariant every other: ClaimId {
      if @has_cancelled(other, old self) {
        done > 0 and latest[done - 1].1.grant_order() <= (old self).grant_order(other)
      }
    }

    invariant @cancelled_the_latest(label, old self)
    invariant @had_to_cancel(@available(label) - cases, old self)
    invariant @only_moved_cases(old self)
    invariant @keeps_revisions_sound(old self)

    if @pallet(label).available >= cases { return }
    @withdraw(id, now)
  }
}

spec fn State.has_cancelled(self, id: ClaimId, before: State) -> Bool {
  before.claims.row(id)?.status == :held and @claims.row(id)?.status == :cancelled
}

spec fn State.grant_order(self, held: ClaimId) -> Int { @claims.row(held)?.grant_order() else 0 }

// No claim that's still held on the pallet was granted after one that has been cancelled.
spec fn State.cancelled_the_latest(self, label: Label, before: State) -> Bool {
  every id: ClaimId {
    if @has_cancelled(id, before) {
      every kept: ClaimId {
        if @holds(kept, label) { before.grant_order(kept) <= before.grant_order(id) }
      }
    }
  }
}

// If any claims have been cancelled, the cases left over couldn't fill the earliest of them.
spec fn State.had_to_cancel(self, left_over: Int, before: State) -> Bool {
  every id: ClaimId { not @has_cancelled(id, before) } or any earliest: ClaimId {
    @has_cancelled(earliest, before)
      and before.claims.row(earliest) is some(row)
      and left_over < row.cases
      and every id: ClaimId {
        if @has_cancelled(id, before) { row.grant_order() <= before.grant_order(id) }
      }
  }
}
