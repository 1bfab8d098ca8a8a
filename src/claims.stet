// The pantries' travel windows, and their claims on the pallets.
part of state

// Claims are kept for good, so this stops one runaway client from filling the server.
const max_claims_per_day = 10_000

pub type ClaimId = (Name, ClaimKey)

pub type ClaimStatus = held | collected | released | lapsed | cancelled

// A claim's cases are held until its deadline, which is when the pantry's trip should be over.
pub data Claim {
  pallet: Label,
  cases: Cases,
  granted: Moment,
  deadline: Moment,
  status: ClaimStatus = :held,
  revision: Int = 0,
  granted_revision: Int? = none,  // See `grant_order`.
}

// A held claim's place in a write-off's order, which is the revision that it was granted with.
// Unlike its time, that never ties or goes back.
//
// It has two shapes because claims were being saved before they could be extended. Until then, a
// held claim was only ever saved once, so its `revision` was its place, and older data has nothing
// else. An extension has to take a new revision to be news, so it keeps the first one in
// `granted_revision`. A claim that has never been extended is still saved in the old shape.
fn Claim.grant_order(self) -> Int { @granted_revision else @revision }

// How many of its pallet's cases this claim keeps from other pantries.
fn Claim.cases_taken(self) -> CaseCount {
  match @status {
    :held | :collected => @cases
    :released | :lapsed | :cancelled => 0
  }
}

spec fn Claim.is_waiting(self, now: Moment) -> Bool { @status is :held and now < @deadline }

// This goes by the deadline, since `lapse` may run late.
fn Claim.check_held(self, now: Moment) {
  match @status {
    :held => if now >= @deadline { fail Refusal.lapsed }
    :collected => fail Refusal.collected
    :released => fail Refusal.released
    :lapsed => fail Refusal.lapsed
    :cancelled => fail Refusal.cancelled
  }
}

pub data ClaimIndexes {
  pantry_and_day: store.Index<(Name, Moment)>,
  held: store.Index<ClaimId>,
  held_on: store.Index<(Label, Int)>,
  collected_from: store.Index<Label>,
  lapses: store.Due,
  revision: store.Index<Int>,
  pantry_and_revision: store.Index<(Name, Int)>,
}

pub ClaimIndexes is store.Indexes<ClaimId, Claim> {
  fn add_keys(edit self, id: ClaimId, row: Claim) {
    @revision.add_unique(row.revision)
    @pantry_and_revision.add((id.0, row.revision))
    @pantry_and_day.add((id.0, row.granted.round_down(24h)))
    if row.status is :collected { @collected_from.add(row.pallet) }
    if row.status is :held {
      @held.add(id)
      @held_on.add((row.pallet, row.grant_order()))
      @lapses.add(row.deadline)
    }
  }
}

// Whether this one claim is the only claim or window that differs from `before`.
spec fn State.changed_only(self, id: ClaimId, before: State) -> Bool {
  identical(@windows, before.windows) and every other: ClaimId {
    other == id or @claims.row(other) == before.claims.row(other)
  }
}

pub fn State.set_window(edit self, pantry: Name, window: Window) { @windows.put(pantry, window) }

// Returns the claim that now holds the cases. If the pantry has used this key before, nothing
// changes, and it gets the claim that it made then, or is told how that ended.
pub fn State.grant(edit self, id: ClaimId, label: Label, cases: Cases, now: Moment) -> Claim {
  spec is_repeat = old @claims.row(id) is not none

  // Neither a repeat nor a refusal changes anything.
  claim if is_repeat or fails { identical(self, old self) }

  // A repeat is confirmed exactly when that same claim is still held.
  claim if old @claims.row(id) is some(first) {
    succeeds == (first.pallet == label and first.cases == cases and first.is_waiting(now))
      and if succeeds { result == first }
  }

  // A new claim is granted exactly when the food will last, the cases are there and the pantry is
  // within its quota. If the food won't last, that's the reason given.
  claim if not is_repeat {
    if old @pallets.row(label) is some(offer) and old @windows.row(id.0) is some(trip) {
      if offer.status is :recalled {
        fails Refusal.recalled
      } else if offer.status is :expired or offer.expires <= now {
        fails Refusal.expired
      } else if offer.expires - now < trip {
        fails Refusal.shelf_life(_, _)
      } else {
        succeeds == (cases <= offer.available and old @claims_today(id.0, now) < max_claims_per_day)
      }
    } else {
      fails
    }
  }

  // It takes just the cases that were asked for, and is saved under its key until the trip ends.
  claim if succeeds and not is_repeat {
    @available(label) == old @available(label) - cases
      and @claims.row(id) is some(saved)
      and saved == Claim { ..result, revision: saved.revision }
      and saved.status is :held
      and saved.pallet == label
      and saved.cases == cases
      and @windows.row(id.0) == some(saved.deadline - now)
      and saved.granted == now
      and old @revision < saved.grant_order() <= @revision
  }

  claim @changed_only(id, old self)

  if @claims.get(id) is some(earlier) {
    if earlier.pallet != label or earlier.cases != cases { fail Refusal.key_reused }
    earlier.check_held(now)
    return earlier
  }

  (pantry, _) = id
  var pallet = @pallets.get(label) else fail Refusal.no_such_pallet
  window = @windows.get(pantry) else fail Refusal.no_window
  pallet.check_shelf_life(window, now)
  if cases > pallet.available { fail Refusal.not_enough(pallet.available) }
  if @claims_today(pantry, now) >= max_claims_per_day { fail Refusal.quota }

  granted = Claim { pallet: label, cases, granted: now, deadline: now + window }
  pallet.available -= cases
  @save_pallet(label, pallet)
  @save_claim(id, granted)
  granted
}

fn State.claims_today(self, pantry: Name, now: Moment) -> Int {
  @claims.count_by(it => it.pantry_and_day, (pantry, now.round_down(24h)))
}

// Moves a held claim's deadline to the end of this trip, if that's later, and returns the claim.
// The trip is counted from the grant, so a repeat adds no time.
pub fn State.extend(edit self, id: ClaimId, trip: Trip, now: Moment) -> Claim {
  spec adds_time = old @claims.row(id) is some(first) and first.granted + trip > first.deadline

  // Neither a refusal nor a trip that ends no later changes anything.
  claim if fails or not adds_time { identical(self, old self) }

  // Only a claim that's waiting for pickup is confirmed. It gets more time exactly when the food
  // will last, and if it won't, that's the reason given.
  claim if old @claims.row(id) is some(waiting) and waiting.is_waiting(now) {
    if not adds_time {
      succeeds
    } else if old @pallets.row(waiting.pallet) is some(food) and food.status is not :recalled {
      if food.status is :expired or food.expires <= now {
        fails Refusal.expired
      } else if food.expires < waiting.granted + trip {
        fails Refusal.shelf_life_to_extend(_, _)
      } else {
        succeeds
      }
    } else {
      fails
    }
  } else {
    fails
  }

  // It stays the same claim, in the same place, and is saved with the deadline that's confirmed.
  claim if succeeds and old @claims.row(id) is some(before) {
    @claims.row(id) is some(saved)
      and saved == Claim { ..result, revision: saved.revision }
      and saved.deadline == if adds_time { before.granted + trip } else { before.deadline }
      and saved.status is :held
      and saved.pallet == before.pallet
      and saved.cases == before.cases
      and saved.granted == before.granted
      and saved.grant_order() == before.grant_order()
  }

  // A driver is never told of a deadline that has passed, or that comes before the trip ends.
  claim if succeeds {
    now < result.deadline and result.granted + trip <= result.deadline
  }

  claim @changed_only(id, old self) and identical(@pallets, old @pallets)

  row = @held_claim(id, now)
  deadline = row.granted + trip
  if deadline <= row.deadline { return row }

  pallet = @pallet(row.pallet)
  pallet.check_open(now)
  if pallet.expires < deadline {
    fail Refusal.shelf_life_to_extend(pallet.expires - row.granted, trip)
  }

  extended = Claim { ..row, deadline, granted_revision: row.grant_order() }
  @save_claim(id, extended)
  extended
}

pub fn State.release(edit self, id: ClaimId, now: Moment) {
  // A claim can be released exactly while it's waiting for pickup, and all of its cases go back.
  claim succeeds == (old @claims.row(id) is some(row) and row.is_waiting(now))
  claim if succeeds and old @claims.row(id) is some(row) {
    @claims.row(id)?.status == :released
      and @available(row.pallet) == old @available(row.pallet) + row.cases
  }

  claim @changed_only(id, old self)

  @put_back(id, Claim { ..@held_claim(id, now), status: :released })
}

// Ends a claim that nobody picked up, if its deadline has come.
pub fn State.lapse(edit self, id: ClaimId, now: Moment) {
  claim if old @claims.row(id) is some(due) and due.deadline <= now {
    @claims.row(id)?.status == :lapsed
      and @available(due.pallet) == old @available(due.pallet) + due.cases
  } else {
    identical(self, old self)
  }

  claim @changed_only(id, old self)

  row = @claims.get(id) else panic("a claim that's due is there")
  if row.status is not :held { panic("only a held claim is ever due") }
  if now < row.deadline { return }
  @put_back(id, Claim { ..row, status: :lapsed })
}

// Returns the claim to hand over. A second pickup is refused, so that it's handed over only once.
pub fn State.pick_up(edit self, id: ClaimId, now: Moment) -> Claim {
  claim succeeds
    == (old @claims.row(id) is some(waiting)
      and waiting.is_waiting(now)
      and old @pallets.row(waiting.pallet) is some(food)
      and food.status is :open
      and now < food.expires)
  claim if succeeds { @claims.row(id)?.status == :collected }
  claim @changed_only(id, old self)

  // The bank is told to hand over just what was claimed.
  claim if succeeds and old @claims.row(id) is some(granted) {
    result == Claim { ..granted, status: :collected }
  }

  var row = @held_claim(id, now)

  // A claim can outlive its pallet if the clock is set back before `lapse` has reached it.
  @pallet(row.pallet).check_open(now)

  row.status = :collected
  @save_claim(id, row)
  row
}

fn State.held_claim(self, id: ClaimId, now: Moment) -> Claim {
  row = @claims.get(id) else fail Refusal.no_such_claim
  row.check_held(now)
  row
}

// Saves a claim that has just ended without a pickup, and puts its cases back on offer.
fn State.put_back(edit self, id: ClaimId, ended: Claim) {
  var pallet = @pallet(ended.pallet)
  pallet.available += ended.cases
  @save_pallet(ended.pallet, pallet)
  @save_claim(id, ended)
}

fn State.save_claim(edit self, id: ClaimId, row: Claim) {
  @revision += 1
  @claims.put(id, Claim { ..row, revision: @revision })
}

// ## Withdrawing
// Write-offs and recalls both end claims in this way.

// Cancels a claim if it's still held, or lapses it if its deadline has come.
fn State.withdraw(edit self, id: ClaimId, now: Moment) {
  row = @claims.get(id) else panic("a claim is never removed")
  if row.status is not :held { return }
  @put_back(id, Claim { ..row, status: if now < row.deadline { :cancelled } else { :lapsed } })
}

// Whether a claim was held on this pallet.
spec fn State.holds(self, id: ClaimId, label: Label) -> Bool {
  @claims.row(id) is some(row) and row.status is :held and row.pallet == label
}

// Whether the only claims that differ from `before` were held on this pallet, and have been
// cancelled before their deadlines or have lapsed after them.
spec fn State.only_withdrew(self, label: Label, before: State, now: Moment) -> Bool {
  every id: ClaimId {
    @claims.row(id) == before.claims.row(id)
      or (before.holds(id, label)
        and before.claims.row(id) is some(row)
        and @claims.row(id) is some(ended)
        and ended == Claim { ..row, status: ended.status, revision: ended.revision }
        and ended.status == if now < row.deadline { :cancelled } else { :lapsed })
  }
}

// ## Reading

// Returns every pantry that has ever been granted a claim, reading one row of each.
pub fn State.pantries_with_claims(self) -> List<Name> {
  var pantries = List<Name>()
  loop {
    [(pantry, _)] = @claims.all().after(pantries.last()).limit(1).keys() else return pantries
    pantries.push(pantry)
  }
}

// Returns the next `limit` held claims that the caller may see, by pantry and then by key.
pub fn State.held_claims(
  self,
  caller: Caller,
  after: ClaimId?,
  limit: Size,
) -> List<(ClaimId, Claim)> {
  claim every (id, row) in result {
    may_see(caller, id.0) and @claims.row(id) == row and row.status is :held
  }

  held = @claims.all_by(it => it.held).after(after)
  match caller {
    :bank => held.limit(limit).to_list()
    :pantry(name) => held.under(name).limit(limit).to_list()
  }
}

// Like `pallets_changed`, for the claims that the caller may see.
pub fn State.claims_changed(
  self,
  caller: Caller,
  since: Int,
  limit: Size,
) -> List<(ClaimId, Claim)> {
  claim result.size <= limit
  claim every (id, row) in result {
    may_see(caller, id.0) and @claims.row(id) == row and row.revision > since
  }

  claim every id: ClaimId {
    if may_see(caller, id.0) and @claims.row(id) is some(changed) and changed.revision > since {
      result.has((id, changed))
        or (result.size == limit
          and every (_, earlier) in result { earlier.revision <= changed.revision })
    }
  }

  match caller {
    :bank => @claims.all_by(it => it.revision).after(since).limit(limit).to_list()
    :pantry(name) => {
      later = @claims.all_by(it => it.pantry_and_revision).after((name, since))
      prove @reaches_claims(later.plan, name, since)
      own = later.under(name)
      prove @reaches_claims(own.plan, name, since)
      own.limit(limit).to_list()
    }
  }
}

// Whether a walk includes each of this pantry's claims that has changed since a revision.
spec fn State.reaches_claims(
  self,
  walk: store.WalkPlan<ClaimId, Claim>,
  pantry: Name,
  since: Int,
) -> Bool {
  every id: ClaimId {
    if id.0 == pantry and @claims.row(id) is some(row) and row.revision > since {
      walk.rows.get(id) == some(row)
    }
  }
}
