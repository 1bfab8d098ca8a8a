// The cases that the food bank has taken off its pallets.
part of state

// These are kept for good, so that a resend is always recognized.
pub data WriteOff { pallet: Label, cases: Cases }

// Takes cases off a pallet for good, cancelling held claims if too few are available. If the key
// has been used before, nothing changes.
pub fn State.write_off(edit self, key: WriteOffKey, label: Label, cases: Cases, now: Moment) {
  request = WriteOff { pallet: label, cases }
  if @write_offs.get(key) is some(earlier) {
    if earlier != request { fail Refusal.write_off_key_reused }
    return
  }

  offer = @pallets.get(label) else fail Refusal.no_such_pallet
  offer.check_open(now)
  uncollected = offer.available + @held_cases(label)
  if cases > uncollected { fail Refusal.not_enough_to_write_off(uncollected) }

  @lapse_overdue(label, now)
  @cancel_until_available(label, cases)

  var pallet = @pallet(label)
  pallet.available -= cases
  pallet.written_off += cases
  @save_pallet(label, pallet)
  @write_offs.insert(key, request)
}

fn State.held_cases(self, label: Label) -> Size { @claims.sum_by(it => it.held_on, label) }

// Cancels the pallet's held claims, the last granted first, until it has this many cases available.
fn State.cancel_until_available(edit self, label: Label, cases: Cases) {
  while @pallet(label).available < cases {
    (id, row) = @last_granted(label) else panic("the held claims have enough cases")
    @put_back(id, Claim { ..row, status: :cancelled })
  }
}

// A held claim still has the revision that it was granted with. Unlike its time, that never ties or
// goes back.
fn State.last_granted(self, label: Label) -> (ClaimId, Claim)? {
  @claims.all_by(it => it.grant_order).under(label).reversed().limit(1).to_list().first()
}
