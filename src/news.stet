// Tells a client about pallets, claims and notices as they change.
//
// Each saved row has a revision, and a client's Feed is just how far through those it has got. So
// nothing queues up for a slow client, and it holds up nobody else. If a row changes several times
// before the client is ready, it's sent only the latest.
import ./access { Caller, may_see }
import ./lines
import ./state { Claim, ClaimId, Notice, NoticeId, Pallet, State }
import ./terms { Label }

pub type BatchSize = Size where it >= 1

// The client has been sent every row that it may see, up to these revisions.
pub type Feed { caller: Caller, pallets_through: Int, claims_through: Int, notices_through: Int }

data Batch {
  claims: List<(ClaimId, Claim)>,
  pallets: List<(Label, Pallet)>,
  notices: List<(NoticeId, Notice)>,
}

// Whether the client has yet to be sent this pallet, claim or notice as it is in `state`.
spec fn Feed.owes_pallet(self, state: State, label: Label) -> Bool {
  state.pallets.row(label) is some(pallet) and pallet.revision > @pallets_through
}

spec fn Feed.owes_claim(self, state: State, id: ClaimId) -> Bool {
  may_see(@caller, id.0) and state.claims.row(id) is some(row) and row.revision > @claims_through
}

spec fn Feed.owes_notice(self, state: State, id: NoticeId) -> Bool {
  may_see(@caller, id.0) and state.notices.row(id) is some(row) and row.revision > @notices_through
}

// Each change takes a later revision than `state` has, so this means that it will be owed.
spec fn Feed.is_not_ahead_of(self, state: State) -> Bool {
  @pallets_through <= state.revision
    and @claims_through <= state.revision
    and @notices_through <= state.revision
}

// Starts with whatever happens after `state`.
pub fn Feed.new(caller: Caller, state: State) -> Feed {
  claim result.caller == caller and result.is_not_ahead_of(state)

  start = state.revision
  Feed { caller, pallets_through: start, claims_through: start, notices_through: start }
}

pub fn Feed.is_behind(self, state: State) -> Bool {
  // A feed only rests when it owes nothing.
  claim if state.has_sound_revisions() and not result {
    every label: Label { not @owes_pallet(state, label) }
      and every id: ClaimId { not @owes_claim(state, id) }
      and every id: NoticeId { not @owes_notice(state, id) }
  }

  min(min(@pallets_through, @claims_through), @notices_through) < state.revision
}

// Returns the next lines, about at most `batch_size` rows of each kind. There may be none.
pub fn Feed.advance(edit self, state: State, batch_size: BatchSize) -> Text {
  batch = @next_batch(state, batch_size)
  lines.claims(batch.claims) + lines.pallets(batch.pallets) + lines.notices(batch.notices)
}

fn Feed.next_batch(edit self, state: State, size: BatchSize) -> Batch {
  // Nothing is skipped: whatever was owed is either in this batch or still owed.
  claim if state.has_sound_revisions() {
    every label: Label {
      if (old self).owes_pallet(state, label) and state.pallets.row(label) is some(pallet) {
        result.pallets.has((label, pallet)) or @owes_pallet(state, label)
      }
    }
  }

  claim if state.has_sound_revisions() {
    every id: ClaimId {
      if (old self).owes_claim(state, id) and state.claims.row(id) is some(row) {
        result.claims.has((id, row)) or @owes_claim(state, id)
      }
    }
  }

  claim if state.has_sound_revisions() {
    every id: NoticeId {
      if (old self).owes_notice(state, id) and state.notices.row(id) is some(notice) {
        result.notices.has((id, notice)) or @owes_notice(state, id)
      }
    }
  }

  // It moves on until it has caught up, and never gets ahead.
  claim @pallets_through > old @pallets_through or @pallets_through == state.revision
  claim @claims_through > old @claims_through or @claims_through == state.revision
  claim @notices_through > old @notices_through or @notices_through == state.revision
  claim if state.has_sound_revisions() { @is_not_ahead_of(state) }

  claims = state.claims_changed(@caller, @claims_through, size)
  pallets = state.pallets_changed(@pallets_through, size)
  notices = state.notices_changed(@caller, @notices_through, size)

  // Only a full batch can have left anything out.
  @claims_through = claims.get(size - 1)?.1.revision else state.revision
  @pallets_through = pallets.get(size - 1)?.1.revision else state.revision
  @notices_through = notices.get(size - 1)?.1.revision else state.revision
  Batch { claims, pallets, notices }
}
