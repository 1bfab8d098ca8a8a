// What news.stet relies on about revisions. `State.rules` proves that every change keeps it true.
part of state

// No row is ahead of the state, and no two in a table share a revision. So a batch of news can end
// at any row.
pub spec fn State.has_sound_revisions(self) -> Bool {
  @has_sound_pallet_revisions() and @has_sound_claim_revisions() and @has_sound_notice_revisions()
}

spec fn State.keeps_revisions_sound(self, before: State) -> Bool {
  if before.has_sound_revisions() { @has_sound_revisions() }
}

spec fn State.has_sound_pallet_revisions(self) -> Bool {
  every label: Label {
    if @pallets.row(label) is some(row) {
      row.revision <= @revision and every other: Label {
        other == label or @pallets.row(other)?.revision != row.revision
      }
    }
  }
}

spec fn State.has_sound_claim_revisions(self) -> Bool {
  every id: ClaimId {
    if @claims.row(id) is some(row) {
      row.revision <= @revision
        and every other: ClaimId { other == id or @claims.row(other)?.revision != row.revision }
    }
  }
}

spec fn State.has_sound_notice_revisions(self) -> Bool {
  every id: NoticeId {
    if @notices.row(id) is some(row) {
      row.revision <= @revision
        and every other: NoticeId { other == id or @notices.row(other)?.revision != row.revision }
    }
  }
}

pub proof fn new_state_has_sound_revisions() { claim State.new().has_sound_revisions() }
