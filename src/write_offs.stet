// The cases that the food bank has taken off its pallets.
part of state

// These are kept for good, so that a resend is always recognized.
pub data WriteOff { pallet: Label, cases: Cases }

// Takes cases off a pallet for good, cancelling held claims if too few are available. If the key
// has been used before, nothing changes.
pub fn State.write_off(edit self, key: WriteOffKey, label: Label, cases: Cases, now: Moment) {
  request = WriteOff { pallet: label, cases }
  if @write_offs.get(key) is some(earlier) {
    if earlier != request { fail Refusal.write_off_key_reused }
    return
  }

  offer = @pallets.get(label) else fail Refusal.no_such_pallet
  offer.check_open(now)

  // Each claim has at least one case. So if this leaves any out, those that it has are enough.
  latest = @last_granted(label, limit: cases)
  uncollected = offer.available + latest.sum(((_, row)) => row.cases)
  if cases > uncollected { fail Refusal.not_enough_to_write_off(uncollected) }

  @lapse_overdue(label, now)
  @cancel_until_available(label, cases, latest.map(((id, _)) => id))

  var pallet = @pallet(label)
  pallet.available -= cases
  pallet.written_off += cases
  @save_pallet(label, pallet)
  @write_offs.insert(key, request)
}

// Cancels these claims in turn, until the pallet has enough cases available.
fn State.cancel_until_available(edit self, label: Label, cases: Cases, ids: [ClaimId]) {
  for id in ids {
    if @pallet(label).available >= cases { return }
    row = @claims.get(id) else panic("a claim is never removed")
    if row.status is :held { @put_back(id, Claim { ..row, status: :cancelled }) }
  }
}
