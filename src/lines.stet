// The lines that the server sends.
import time
import ./refusal { Refusal }
import ./state { Claim, ClaimId, Notice, NoticeId, Pallet }
import ./terms { ClaimKey, Label }

pub const ok: Text = "OK\n"

pub fn refused(refusal: Refusal) -> Text { "ERR {refusal.explanation()}\n" }

pub fn ok_claim(key: ClaimKey, row: Claim) -> Text {
  "OK {key} {row.pallet} {row.cases} {time.format(row.deadline)}\n"
}

pub fn pallets(rows: [(Label, Pallet)]) -> Text {
  rows.map(((label, row)) => pallet_status(label, row)).join("")
}

pub fn claims(rows: [(ClaimId, Claim)]) -> Text {
  rows.map(((id, row)) => claim_status(id, row)).join("")
}

pub fn notices(rows: [(NoticeId, Notice)]) -> Text {
  rows.map(((id, row)) => notice_status(id, row)).join("")
}

// The pallet's line comes first, since it names the food.
pub fn notice_with_pallet(id: NoticeId, notice: Notice, pallet: Pallet) -> Text {
  pallet_status(id.1, pallet) + notice_status(id, notice)
}

fn pallet_status(label: Label, row: Pallet) -> Text {
  counts = "{row.available} {row.posted}"
  "PALLET {label} {row.status.name} {counts} {time.format(row.expires)} {row.contents}\n"
}

fn claim_status(id: ClaimId, row: Claim) -> Text {
  (pantry, key) = id
  "CLAIM {pantry} {key} {row.status.name} {row.pallet} {row.cases} {time.format(row.deadline)}\n"
}

fn notice_status(id: NoticeId, row: Notice) -> Text {
  (pantry, label) = id
  "NOTICE {pantry} {label} {row.status.name} {row.cases} {row.reason}\n"
}
