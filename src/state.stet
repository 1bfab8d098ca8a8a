// The stored data, and the rules that every change to it has to follow.
part pallets, claims, write_offs, recalls, revisions, privacy

import server/saved_state
import server/store
import ./access { Caller, may_see }
import ./commands
import ./protocol { PantryCommand }
import ./refusal { Refusal }
import ./terms {
  CaseCount, Cases, ClaimKey, Contents, Label, Name, Reason, Trip, Window, WriteOffKey,
}

pub type State {
  pub readonly pallets: store.Table<Label, Pallet, store.InMemory, PalletIndexes> = store.Table(),
  pub readonly windows: store.Table<Name, Window> = store.Table(),
  pub readonly claims: store.Table<ClaimId, Claim, store.InMemory, ClaimIndexes> = store.Table(),
  pub readonly write_offs: store.Table<WriteOffKey, WriteOff> = store.Table(),
  pub readonly notices: store.Table<NoticeId, Notice, store.InMemory, NoticeIndexes> =
    store.Table(),

  // The reasons that each pallet's notices used to give, so that a late resend is recognized.
  pub readonly replaced_reasons: store.Table<(Label, Reason), ()> = store.Table(),

  // Each pallet, claim or notice that's saved takes the next revision, so that clients hear of it.
  pub readonly revision: Int = 0,
}

pub State is store.Tables

pub const database = saved_state.Database<State>.new()

pub fn State.new() -> State { State {} }

pub State is saved_state.Stored {
  // These are proved of every change. They also run after each, which isn't saved if one is broken.
  fn rules(before: State, after: State, edit tx: saved_state.Tx) {
    kept_posts =
      tx.keeps_rule("what was posted is never changed or removed", posts_are_fixed(before, after))
    proved require kept_posts

    kept_counts = tx.keeps_rule(
      "available, held, collected and written-off cases add up to what was posted",
      counts_add_up(before, after),
    )
    proved require kept_counts

    kept_write_offs = tx.keeps_rule(
      "each write-off is taken once, and never changed or forgotten",
      write_offs_are_taken_once(before, after),
    )
    proved require kept_write_offs

    kept_shelf_life = tx.keeps_rule(
      "no claim is granted or extended on food that expires before the trip ends",
      food_outlasts_trips(before, after, tx.now),
    )
    proved require kept_shelf_life

    kept_pickups = tx.keeps_rule(
      "a claim is only picked up before its deadline",
      pickups_are_in_time(before, after, tx.now),
    )
    proved require kept_pickups

    kept_food_safe = tx.keeps_rule(
      "expired or recalled food is never promised or handed over",
      unsafe_food_stays_in(before, after, tx.now),
    )
    proved require kept_food_safe

    kept_lapses = tx.keeps_rule(
      "a claim only lapses once its deadline has come",
      lapses_are_due(before, after, tx.now),
    )
    proved require kept_lapses

    kept_cancellations = tx.keeps_rule(
      "a claim is only cancelled before its deadline, and by a write-off or a recall",
      cancellations_have_cause(before, after, tx.now),
    )
    proved require kept_cancellations

    kept_expiry = tx.keeps_rule(
      "a pallet only expires once its time has come, and never opens again",
      expiry_is_due_and_final(before, after, tx.now),
    )
    proved require kept_expiry

    kept_recalls = tx.keeps_rule("a recall is for good", recalls_are_final(before, after))
    proved require kept_recalls

    kept_claims = tx.keeps_rule(
      "a claim is never forgotten, and only changes by being extended in time or by ending once",
      claims_only_extend_or_end(before, after, tx.now),
    )
    proved require kept_claims

    kept_notices = tx.keeps_rule(
      "a recall makes a notice, which is kept, and only changes by being done or by a new reason",
      notices_follow_recalls(before, after),
    )
    proved require kept_notices

    kept_reasons = tx.keeps_rule(
      "a reason that has been replaced is never forgotten, and never comes back",
      reasons_never_return(before, after),
    )
    proved require kept_reasons

    kept_news = tx.keeps_rule(
      "each change to a pallet, a claim or a notice has a new revision",
      changes_are_news(before, after),
    )
    proved require kept_news

    // This one, from revisions.stet, is only proved. Only the tests that break a rule on purpose
    // skip proofs.
    if not tx.skips_proof {
      proved require if before.has_sound_revisions() { after.has_sound_revisions() }
    }
  }
}

fn posts_are_fixed(before: State, after: State) -> Bool {
  after.pallets.all_changes(before.pallets, (_, old_pallet, new_pallet) => {
    earlier = old_pallet else return true
    new_pallet is some(later)
      and later.posted == earlier.posted
      and later.expires == earlier.expires
      and later.contents == earlier.contents
  })
}

fn counts_add_up(before: State, after: State) -> Bool {
  after.claims.totals_match(
    before.claims,
    key: row => row.pallet,
    amount: row => row.cases_taken(),
    totals: after.pallets,
    totals_before: before.pallets,
    total: pallet => pallet.posted - pallet.available - pallet.written_off,
  )
}

fn write_offs_are_taken_once(before: State, after: State) -> Bool {
  after.write_offs.all_old_rows(before.write_offs, _ => false)
    and after.write_offs.totals_match(
      before.write_offs,
      key: row => row.pallet,
      amount: row => row.cases,
      totals: after.pallets,
      totals_before: before.pallets,
      total: pallet => pallet.written_off,
    )
}

fn food_outlasts_trips(before: State, after: State, now: Moment) -> Bool {
  after.claims.all_changes(before.claims, (id, old_row, new_row) => {
    row = new_row else return true
    if old_row?.deadline == row.deadline { return true }
    pallet = after.pallets.get(row.pallet) else return false
    if pallet.expires < row.deadline { return false }

    // A new claim is also judged by its pantry's window.
    if old_row is not none { return true }
    after.windows.get(id.0) is some(window) and pallet.expires - now >= window
  })
}

fn pickups_are_in_time(before: State, after: State, now: Moment) -> Bool {
  after.claims.all_changes(before.claims, (_, _, new_row) => {
    row = new_row else return true
    row.status is not :collected or now < row.deadline
  })
}

// A pallet that has been marked expired or recalled isn't open, whatever the clock says.
fn unsafe_food_stays_in(before: State, after: State, now: Moment) -> Bool {
  after.claims.all_changes(before.claims, (_, _, new_row) => {
    row = new_row else return true
    if row.status is :released | :lapsed | :cancelled { return true }
    after.pallets.get(row.pallet) is some(pallet)
      and pallet.status is :open
      and now < pallet.expires
  })
}

// An early lapse would offer cases that a pantry is on its way to collect.
fn lapses_are_due(before: State, after: State, now: Moment) -> Bool {
  after.claims.all_changes(before.claims, (_, _, new_row) => {
    row = new_row else return true
    row.status is not :lapsed or row.deadline <= now
  })
}

fn cancellations_have_cause(before: State, after: State, now: Moment) -> Bool {
  after.claims.all_changes(before.claims, (_, _, new_row) => {
    row = new_row else return true
    if row.status is not :cancelled { return true }
    earlier = before.pallets.get(row.pallet) else return false
    later = after.pallets.get(row.pallet) else return false
    now < row.deadline and (later.written_off > earlier.written_off or later.status is :recalled)
  })
}

// An expired pallet's count can still change, even after the clock has been set back.
fn expiry_is_due_and_final(before: State, after: State, now: Moment) -> Bool {
  after.pallets.all_changes(before.pallets, (_, old_pallet, new_pallet) => {
    pallet = new_pallet else return true
    if old_pallet?.status == :expired { return pallet.status is not :open }
    pallet.status is not :expired or pallet.expires <= now
  })
}

fn recalls_are_final(before: State, after: State) -> Bool {
  after.pallets.all_changes(before.pallets, (_, old_pallet, new_pallet) => {
    old_pallet?.status != :recalled or new_pallet?.status == :recalled
  })
}

fn claims_only_extend_or_end(before: State, after: State, now: Moment) -> Bool {
  after.claims.all_changes(before.claims, (_, old_row, new_row) => {
    later = new_row else return false
    earlier = old_row else return later.granted_revision is none
    if earlier.status is not :held { return false }
    if later.status is not :held {
      return later == Claim { ..earlier, status: later.status, revision: later.revision }
    }

    now < earlier.deadline < later.deadline
      and later == Claim {
        ..earlier,
        deadline: later.deadline,
        revision: later.revision,
        granted_revision: earlier.grant_order(),
      }
  })
}

fn notices_follow_recalls(before: State, after: State) -> Bool {
  after.notices.all_changes(before.notices, (id, old_notice, new_notice) => {
    later = new_notice else return false
    if old_notice is some(earlier) {
      if later.reason != earlier.reason {
        return later.status is :pending and later.cases == earlier.cases
      }

      return earlier.status is :pending
        and later == Notice { ..earlier, status: :done, revision: later.revision }
    }

    later.status is :pending
      and before.pallets.get(id.1)?.status != :recalled
      and after.pallets.get(id.1)?.status == :recalled
  })
}

// Otherwise, a recall that's sent again could undo a later warning.
fn reasons_never_return(before: State, after: State) -> Bool {
  after.replaced_reasons.all_changes(before.replaced_reasons, (_, _, kept) => kept is not none)
    and after.notices.all_changes(before.notices, (id, old_notice, new_notice) => {
      earlier = old_notice else return true
      later = new_notice else return false
      later.reason == earlier.reason
        or (after.replaced_reasons.has((id.1, earlier.reason))
          and not before.replaced_reasons.has((id.1, later.reason)))
    })
}

fn changes_are_news(before: State, after: State) -> Bool {
  before.revision <= after.revision
    and after.pallets.all_changes(before.pallets, (_, _, new_pallet) => {
      new_pallet is some(pallet) and before.revision < pallet.revision <= after.revision
    })
    and after.claims.all_changes(before.claims, (_, _, new_row) => {
      new_row is some(row) and before.revision < row.revision <= after.revision
    })
    and after.notices.all_changes(before.notices, (_, _, new_notice) => {
      new_notice is some(notice) and before.revision < notice.revision <= after.revision
    })
}
