// The lines that the server sends.
import time
import ./refusal { Refusal }
import ./state { Claim, Pallet }
import ./terms { ClaimKey, Label }

pub const ok: Text = "OK\n"

pub fn refused(refusal: Refusal) -> Text { "ERR {refusal.explanation()}\n" }

pub fn ok_claim(key: ClaimKey, row: Claim) -> Text {
  "OK {key} {row.pallet} {row.cases} {time.format(row.deadline)}\n"
}

pub fn pallet(label: Label, row: Pallet) -> Text {
  counts = "{row.available} {row.posted}"
  "PALLET {label} {row.status.name} {counts} {time.format(row.expires)} {row.contents}\n"
}
