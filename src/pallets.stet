// The pallets that the food bank has posted.
part of state

pub type PalletStatus = open | expired | recalled

pub data Pallet {
  contents: Contents,
  expires: Moment,
  posted: Cases,
  available: CaseCount,
  written_off: CaseCount = 0,
  status: PalletStatus = :open,
  revision: Int = 0,
} where available <= posted

pub data PalletIndexes { open: store.Index<Label>, expires: store.Due, revision: store.Index<Int> }

pub PalletIndexes is store.Indexes<Label, Pallet> {
  fn add_keys(edit self, label: Label, pallet: Pallet) {
    @revision.add_unique(pallet.revision)
    if pallet.status is :open {
      @open.add(label)
      @expires.add(pallet.expires)
    }
  }
}

fn Pallet.check_open(self, now: Moment) {
  if @status is :recalled { fail Refusal.recalled }
  if @status is :expired or @expires <= now { fail Refusal.expired }
}

fn Pallet.check_shelf_life(self, window: Window, now: Moment) {
  @check_open(now)
  left = @expires - now
  if left < window { fail Refusal.shelf_life(left, window) }
}

spec fn State.available(self, label: Label) -> Int { @pallets.row(label)?.available else 0 }
spec fn State.written_off(self, label: Label) -> Int { @pallets.row(label)?.written_off else 0 }

// Whether every pallet has the status and the written-off cases that it had `before`.
spec fn State.only_moved_cases(self, before: State) -> Bool {
  every label: Label {
    @pallets.row(label)?.status == before.pallets.row(label)?.status
      and @written_off(label) == before.written_off(label)
  }
}

// Posting the same pallet again changes nothing, so the food bank can retry after a lost reply.
pub fn State.post(
  edit self,
  label: Label,
  cases: Cases,
  expires: Moment,
  contents: Contents,
  now: Moment,
) {
  spec is_repeat = old @pallets.row(label) is not none

  // Neither a repeat nor a refusal changes anything.
  claim if is_repeat or fails { identical(self, old self) }

  // A repeat is confirmed exactly when it's the same pallet, even if it's no longer open.
  claim if old @pallets.row(label) is some(first) {
    if first.posted == cases and first.expires == expires and first.contents == contents {
      succeeds
    } else {
      fails Refusal.label_reused
    }
  }

  // A new pallet is accepted unless it has expired, and goes on offer whole, just as it was posted.
  claim if not is_repeat {
    if expires <= now {
      fails Refusal.expired
    } else {
      succeeds
        and @pallets.row(label) is some(saved)
        and saved.status is :open
        and saved.posted == cases
        and saved.available == cases
        and saved.expires == expires
        and saved.contents == contents
    }
  }

  // No other pallet changes, and nor does any claim or window.
  claim every other: Label {
    other == label or @pallets.row(other) == old @pallets.row(other)
  }

  claim identical(@claims, old @claims) and identical(@windows, old @windows)

  if @pallets.get(label) is some(earlier) {
    is_same =
      earlier.posted == cases and earlier.expires == expires and earlier.contents == contents
    if not is_same { fail Refusal.label_reused }
    return
  }

  if expires <= now { fail Refusal.expired }
  @save_pallet(label, Pallet { contents, expires, posted: cases, available: cases })
}

// Takes a pallet off offer for good, if its time has come. Its counts stay as they are.
pub fn State.expire(edit self, label: Label, now: Moment) {
  claim if old @pallets.row(label) is some(due) and due.expires <= now {
    @pallets.row(label)?.status == :expired and @available(label) == due.available
  } else {
    identical(self, old self)
  }

  claim identical(@claims, old @claims) and identical(@windows, old @windows)

  var pallet = @pallets.get(label) else panic("a pallet that's due is there")
  if pallet.status is :recalled { panic("a recalled pallet is never due") }
  if now < pallet.expires { return }
  pallet.status = :expired
  @save_pallet(label, pallet)
}

// Returns a pallet that's known to have been posted.
pub fn State.pallet(self, label: Label) -> Pallet {
  @pallets.get(label) else panic("a pallet is never removed")
}

fn State.save_pallet(edit self, label: Label, pallet: Pallet) {
  @revision += 1
  @pallets.put(label, Pallet { ..pallet, revision: @revision })
}

// ## Reading

// Returns the next `limit` open pallets, in the order of their labels.
pub fn State.open_pallets(self, after: Label?, limit: Size) -> List<(Label, Pallet)> {
  @pallets.all_by(it => it.open).after(after).limit(limit).to_list()
}

// Returns the first `limit` pallets that have changed since a revision, in the order of revisions.
pub fn State.pallets_changed(self, since: Int, limit: Size) -> List<(Label, Pallet)> {
  claim result.size <= limit
  claim every (label, pallet) in result {
    @pallets.row(label) == pallet and pallet.revision > since
  }

  // A change is only left out if the list is full of ones that came no later.
  claim every label: Label {
    if @pallets.row(label) is some(changed) and changed.revision > since {
      result.has((label, changed))
        or (result.size == limit
          and every (_, earlier) in result { earlier.revision <= changed.revision })
    }
  }

  @pallets.all_by(it => it.revision).after(since).limit(limit).to_list()
}
