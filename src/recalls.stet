// Withdraws unsafe food, and gives a notice to each pantry that has already collected some.
part of state

pub type NoticeId = (Name, Label)

pub type NoticeStatus = pending | done

// `cases` is all that the pantry collected from the pallet.
pub data Notice { cases: Cases, reason: Reason, status: NoticeStatus = :pending, revision: Int = 0 }

pub data NoticeIndexes {
  pending: store.Index<NoticeId>,
  pallet: store.Index<Label>,
  revision: store.Index<Int>,
  pantry_and_revision: store.Index<(Name, Int)>,
}

pub NoticeIndexes is store.Indexes<NoticeId, Notice> {
  fn add_keys(edit self, id: NoticeId, notice: Notice) {
    @revision.add_unique(notice.revision)
    @pantry_and_revision.add((id.0, notice.revision))
    @pallet.add(id.1)
    if notice.status is :pending { @pending.add(id) }
  }
}

// Takes a pallet off offer for good, ends its held claims and makes its notices. A repeat only
// gives those notices its reason, if that's new.
pub fn State.recall(edit self, label: Label, reason: Reason, now: Moment) {
  spec is_repeat = old @pallets.row(label)?.status == :recalled
  spec is_superseded = is_repeat and old @replaced_reasons.row((label, reason)) is not none

  // Any pallet can be recalled, except for a reason that has been replaced.
  claim if old @pallets.row(label) is none {
    fails Refusal.no_such_pallet
  } else if is_superseded {
    fails Refusal.superseded
  } else {
    succeeds and @pallets.row(label)?.status == :recalled
  }

  // Neither a refusal nor the present reason changes anything.
  claim if fails or (is_repeat and old @all_notices_give(label, reason)) {
    identical(self, old self)
  }

  // None of its claims is still held, and whoever collected any of it has a notice.
  claim if succeeds and not is_repeat {
    every id: ClaimId { not @holds(id, label) } and @told_collectors(label, reason)
  }

  // The bank is never told OK while one of the pallet's notices gives some other reason.
  claim if succeeds and is_repeat { @all_notices_give(label, reason) }

  // No other claim or notice changes.
  claim @only_withdrew(label, old self, now)
  claim if is_repeat {
    @only_renewed(label, reason, old self)
      and identical(@pallets, old @pallets)
      and identical(@claims, old @claims)
  } else {
    @told_only_collectors(label, reason, old self)
  }

  var pallet = @pallets.get(label) else fail Refusal.no_such_pallet
  if pallet.status is :recalled {
    if @replaced_reasons.has((label, reason)) { fail Refusal.superseded }
    return @renew_notices(label, reason)
  }

  pallet.status = :recalled
  @save_pallet(label, pallet)
  @withdraw_all(label, now)
  @give_notices(label, reason)
}

// Ends all of the pallet's held claims.
fn State.withdraw_all(edit self, label: Label, now: Moment) {
  claim @only_withdrew(label, old self, now)
  claim every id: ClaimId { not @holds(id, label) }
  claim @only_moved_cases(old self)
  claim @keeps_revisions_sound(old self)

  ids = @claims.all_by(it => it.held_on).under(label).keys()
  for done, id in ids {
    invariant @keeps_revisions_sound(old self)
    invariant @only_withdrew(label, old self, now)
    invariant every i in 0..done { not @holds(ids[i], label) }
    invariant @only_moved_cases(old self)

    @withdraw(id, now)
  }
}

// Makes one notice for each pantry that has collected from the pallet.
fn State.give_notices(edit self, label: Label, reason: Reason) {
  claim @told_collectors(label, reason) and @told_only_collectors(label, reason, old self)
  claim @keeps_revisions_sound(old self)

  totals = @collected_totals(label)
  for pantry, cases in totals {
    invariant every name, total in totals {
      _rest.has(name)
        or (@notices.row((name, label)) is some(notice)
          and notice.is_pending_with(reason)
          and notice.cases == total)
    }

    invariant @told_only_collectors(label, reason, old self)
    invariant @keeps_revisions_sound(old self)

    if @notices.has((pantry, label)) { panic("a pallet has no notices until it's recalled") }
    @save_notice((pantry, label), Notice { cases, reason })
  }
}

// Makes the pallet's notices pending with this reason, unless it's the one that they have.
fn State.renew_notices(edit self, label: Label, reason: Reason) {
  claim @all_notices_give(label, reason) and @only_renewed(label, reason, old self)
  claim if old @all_notices_give(label, reason) { identical(self, old self) }
  claim @keeps_revisions_sound(old self)

  notices = @notices.all_with_key(it => it.pallet, label).to_list()
  for done, (id, notice) in notices {
    invariant every i in 0..done { @notices.row(notices[i].0)?.reason == reason }
    invariant @only_renewed(label, reason, old self)
    invariant if (old self).all_notices_give(label, reason) { identical(self, old self) }
    invariant @keeps_revisions_sound(old self)

    if notice.reason == reason { continue }
    @replaced_reasons.put((label, notice.reason), ())
    @save_notice(id, Notice { cases: notice.cases, reason })
  }
}

// Returns how many of the pallet's cases each pantry has collected, if it has collected any.
fn State.collected_totals(self, label: Label) -> Map<Name, Int> {
  claim every id: ClaimId {
    if @collected(id, label) > 0 {
      result.get(id.0) is some(total) and total >= @collected(id, label)
    }
  }

  claim every pantry, _ in result { @has_collected(pantry, label) }

  var totals = Map<Name, Int>()

  // This reads one claim at a time, since a full server has no room for a list of them.
  for row in @claims.all_with_key(it => it.collected_from, label) {
    invariant every id: ClaimId {
      if @collected(id, label) > 0 and not _rest.rows_left().has(id) {
        totals.get(id.0) is some(total) and total >= @collected(id, label)
      }
    }

    invariant every pantry, total in totals { total > 0 and @has_collected(pantry, label) }

    id = row.key()
    prove @collected(id, label) > 0
    totals.get_or_insert(id.0, 0) += row.value().cases
  }

  totals
}

// How many cases this claim has taken home from this pallet.
spec fn State.collected(self, id: ClaimId, label: Label) -> Int {
  row = @claims.row(id) else return 0
  if row.status is :collected and row.pallet == label { row.cases } else { 0 }
}

spec fn State.has_collected(self, pantry: Name, label: Label) -> Bool {
  any id: ClaimId { id.0 == pantry and @collected(id, label) > 0 }
}

spec fn Notice.is_pending_with(self, reason: Reason) -> Bool {
  @status is :pending and @reason == reason
}

spec fn State.all_notices_give(self, label: Label, reason: Reason) -> Bool {
  every id: NoticeId {
    if id.1 == label and @notices.row(id) is some(notice) { notice.reason == reason }
  }
}

// Each claim that was collected from the pallet is covered by a pending notice to its pantry.
spec fn State.told_collectors(self, label: Label, reason: Reason) -> Bool {
  every id: ClaimId {
    if @collected(id, label) > 0 {
      @notices.row((id.0, label)) is some(notice)
        and notice.is_pending_with(reason)
        and notice.cases >= @collected(id, label)
    }
  }
}

// The only notices that differ from `before` are new ones, to pantries that collected from the
// pallet.
spec fn State.told_only_collectors(self, label: Label, reason: Reason, before: State) -> Bool {
  every id: NoticeId {
    @notices.row(id) == before.notices.row(id)
      or (before.notices.row(id) is none
        and id.1 == label
        and before.has_collected(id.0, label)
        and @notices.row(id) is some(notice)
        and notice.is_pending_with(reason))
  }
}

// The only notices that differ from `before` are the pallet's that had another reason. They're
// pending with this one, for the same cases.
spec fn State.only_renewed(self, label: Label, reason: Reason, before: State) -> Bool {
  every id: NoticeId {
    @notices.row(id) == before.notices.row(id)
      or (id.1 == label
        and before.notices.row(id) is some(earlier)
        and earlier.reason != reason
        and @notices.row(id) is some(notice)
        and notice.is_pending_with(reason)
        and notice.cases == earlier.cases)
  }
}

// Records that the pantry has pulled the food. A repeat changes nothing.
pub fn State.acknowledge(edit self, id: NoticeId) {
  claim if old @notices.row(id) is none {
    fails Refusal.no_such_notice
  } else {
    succeeds and @notices.row(id)?.status == :done
  }

  claim if old @notices.row(id)?.status != :pending { identical(self, old self) }

  notice = @notices.get(id) else fail Refusal.no_such_notice
  if notice.status is :pending { @save_notice(id, Notice { ..notice, status: :done }) }
}

fn State.save_notice(edit self, id: NoticeId, notice: Notice) {
  @revision += 1
  @notices.put(id, Notice { ..notice, revision: @revision })
}

// ## Reading

pub fn State.pending_notice_count(self, pantry: Name) -> Size {
  @notices.all_by(it => it.pending).under(pantry).count()
}

// Returns the next `limit` pending notices that the caller may see, by pantry and then by label.
pub fn State.pending_notices(
  self,
  caller: Caller,
  after: NoticeId?,
  limit: Size,
) -> List<(NoticeId, Notice)> {
  claim every (id, notice) in result {
    may_see(caller, id.0) and @notices.row(id) == notice and notice.status is :pending
  }

  pending = @notices.all_by(it => it.pending).after(after)
  match caller {
    :bank => pending.limit(limit).to_list()
    :pantry(name) => pending.under(name).limit(limit).to_list()
  }
}

// Like `pallets_changed`, for the notices that the caller may see.
pub fn State.notices_changed(
  self,
  caller: Caller,
  since: Int,
  limit: Size,
) -> List<(NoticeId, Notice)> {
  claim result.size <= limit
  claim every (id, notice) in result {
    may_see(caller, id.0) and @notices.row(id) == notice and notice.revision > since
  }

  claim every id: NoticeId {
    if may_see(caller, id.0) and @notices.row(id) is some(changed) and changed.revision > since {
      result.has((id, changed))
        or (result.size == limit
          and every (_, earlier) in result { earlier.revision <= changed.revision })
    }
  }

  match caller {
    :bank => @notices.all_by(it => it.revision).after(since).limit(limit).to_list()
    :pantry(name) => {
      later = @notices.all_by(it => it.pantry_and_revision).after((name, since))
      prove @reaches_notices(later.plan, name, since)
      own = later.under(name)
      prove @reaches_notices(own.plan, name, since)
      own.limit(limit).to_list()
    }
  }
}

// Whether a walk includes each of this pantry's notices that has changed since a revision.
spec fn State.reaches_notices(
  self,
  walk: store.WalkPlan<NoticeId, Notice>,
  pantry: Name,
  since: Int,
) -> Bool {
  every id: NoticeId {
    if id.0 == pantry and @notices.row(id) is some(notice) and notice.revision > since {
      walk.rows.get(id) == some(notice)
    }
  }
}
