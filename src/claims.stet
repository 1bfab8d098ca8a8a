// The pantries' travel windows, and their claims on the pallets.
part of state

// Claims are kept for good, so this stops one runaway client from filling the server.
const max_claims_per_day = 10_000

pub type ClaimId = (Name, ClaimKey)

// A claim's cases are held until its deadline, which is when the pantry's trip should be over.
pub data Claim { pallet: Label, cases: Cases, granted: Moment, deadline: Moment }

pub data ClaimIndexes { pantry_and_day: store.Index<(Name, Moment)> }

pub ClaimIndexes is store.Indexes<ClaimId, Claim> {
  fn add_keys(edit self, id: ClaimId, row: Claim) {
    @pantry_and_day.add((id.0, row.granted.round_down(24h)))
  }
}

pub fn State.set_window(edit self, pantry: Name, window: Window) { @windows.put(pantry, window) }

// Returns the claim that now holds the cases. If the pantry has used this key before, nothing
// changes, and it gets the claim that it made then.
pub fn State.grant(edit self, id: ClaimId, label: Label, cases: Cases, now: Moment) -> Claim {
  if @claims.get(id) is some(earlier) {
    if earlier.pallet != label or earlier.cases != cases { fail Refusal.key_reused }
    return earlier
  }

  (pantry, _) = id
  var pallet = @pallets.get(label) else fail Refusal.no_such_pallet
  window = @windows.get(pantry) else fail Refusal.no_window
  pallet.check_shelf_life(window, now)
  if cases > pallet.available { fail Refusal.not_enough(pallet.available) }
  if @claims_today(pantry, now) >= max_claims_per_day { fail Refusal.quota }

  granted = Claim { pallet: label, cases, granted: now, deadline: now + window }
  pallet.available -= cases
  @pallets.put(label, pallet)
  @claims.insert(id, granted)
  granted
}

fn Pallet.check_shelf_life(self, window: Window, now: Moment) {
  left = @expires - now
  if @status is :expired or left <= 0s { fail Refusal.expired }
  if left < window { fail Refusal.shelf_life(left, window) }
}

fn State.claims_today(self, pantry: Name, now: Moment) -> Int {
  @claims.count_by(it => it.pantry_and_day, (pantry, now.round_down(24h)))
}
