// The pallets that the food bank has posted.
part of state

pub data Pallet { contents: Contents, expires: Moment, posted: Cases, available: CaseCount }
  where available <= posted

// Posting the same pallet again changes nothing, so the food bank can retry after a lost reply.
pub fn State.post(
  edit self,
  label: Label,
  cases: Cases,
  expires: Moment,
  contents: Contents,
  now: Moment,
) {
  if @pallets.get(label) is some(earlier) {
    is_repeat =
      earlier.posted == cases and earlier.expires == expires and earlier.contents == contents
    if not is_repeat { fail Refusal.label_reused }
    return
  }

  if expires <= now { fail Refusal.expired }
  @pallets.insert(label, Pallet { contents, expires, posted: cases, available: cases })
}
