// Withdraws unsafe food, and gives a notice to each pantry that has already collected some.
part of state

pub type NoticeId = (Name, Label)

pub type NoticeStatus = pending | done

// `cases` is all that the pantry collected from the pallet.
pub data Notice { cases: Cases, reason: Reason, status: NoticeStatus = :pending, revision: Int = 0 }

pub data NoticeIndexes {
  pending: store.Index<NoticeId>,
  revision: store.Index<Int>,
  pantry_and_revision: store.Index<(Name, Int)>,
}

pub NoticeIndexes is store.Indexes<NoticeId, Notice> {
  fn add_keys(edit self, id: NoticeId, notice: Notice) {
    @revision.add_unique(notice.revision)
    @pantry_and_revision.add((id.0, notice.revision))
    if notice.status is :pending { @pending.add(id) }
  }
}

// Takes a pallet off offer for good, ends its held claims and makes its notices. A repeat changes
// nothing.
pub fn State.recall(edit self, label: Label, reason: Reason, now: Moment) {
  var pallet = @pallets.get(label) else fail Refusal.no_such_pallet
  if pallet.status is :recalled { return }
  pallet.status = :recalled
  @save_pallet(label, pallet)

  for (id, row) in @claims.all_by(it => it.held_on).under(label).to_list() {
    @put_back(id, Claim { ..row, status: if now < row.deadline { :cancelled } else { :lapsed } })
  }

  for pantry, cases in @collected_totals(label) {
    if @notices.has((pantry, label)) { panic("a pallet has no notices until it's recalled") }
    @save_notice((pantry, label), Notice { cases, reason })
  }
}

// Returns how many of the pallet's cases each pantry has collected, if it has collected any.
fn State.collected_totals(self, label: Label) -> Map<Name, Int> {
  var totals = Map<Name, Int>()
  for (id, row) in @claims.all_with_key(it => it.collected_from, label).to_list() {
    totals.get_or_insert(id.0, 0) += row.cases
  }

  totals
}

// Records that the pantry has pulled the food. A repeat changes nothing.
pub fn State.acknowledge(edit self, id: NoticeId) {
  claim if old @notices.row(id) is none {
    fails Refusal.no_such_notice
  } else {
    succeeds and @notices.row(id)?.status == :done
  }

  claim if old @notices.row(id)?.status != :pending { identical(self, old self) }

  notice = @notices.get(id) else fail Refusal.no_such_notice
  if notice.status is :pending { @save_notice(id, Notice { ..notice, status: :done }) }
}

fn State.save_notice(edit self, id: NoticeId, notice: Notice) {
  @revision += 1
  @notices.put(id, Notice { ..notice, revision: @revision })
}

// ## Reading

// Returns the next `limit` pending notices that the caller may see, by pantry and then by label.
pub fn State.pending_notices(
  self,
  caller: Caller,
  after: NoticeId?,
  limit: Size,
) -> List<(NoticeId, Notice)> {
  claim every (id, notice) in result {
    may_see(caller, id) and @notices.row(id) == notice and notice.status is :pending
  }

  pending = @notices.all_by(it => it.pending).after(after)
  match caller {
    :bank => pending.limit(limit).to_list()
    :pantry(name) => pending.under(name).limit(limit).to_list()
  }
}

// Like `pallets_changed`, for the notices that the caller may see.
pub fn State.notices_changed(
  self,
  caller: Caller,
  since: Int,
  limit: Size,
) -> List<(NoticeId, Notice)> {
  claim result.size <= limit
  claim every (id, notice) in result {
    may_see(caller, id) and @notices.row(id) == notice and notice.revision > since
  }

  claim every id: NoticeId {
    if may_see(caller, id) and @notices.row(id) is some(changed) and changed.revision > since {
      result.has((id, changed))
        or (result.size == limit
          and every (_, earlier) in result { earlier.revision <= changed.revision })
    }
  }

  match caller {
    :bank => @notices.all_by(it => it.revision).after(since).limit(limit).to_list()
    :pantry(name) => {
      later = @notices.all_by(it => it.pantry_and_revision).after((name, since))
      prove @reaches_notices(later.plan, name, since)
      own = later.under(name)
      prove @reaches_notices(own.plan, name, since)
      own.limit(limit).to_list()
    }
  }
}

// Whether a walk includes each of this pantry's notices that has changed since a revision.
spec fn State.reaches_notices(
  self,
  walk: store.WalkPlan<NoticeId, Notice>,
  pantry: Name,
  since: Int,
) -> Bool {
  every id: NoticeId {
    if id.0 == pantry and @notices.row(id) is some(notice) and notice.revision > since {
      walk.rows.get(id) == some(notice)
    }
  }
}
