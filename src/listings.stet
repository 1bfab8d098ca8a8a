// Sends lists of any length. Each batch is read just before it's sent, so a slow client holds only
// one batch in memory, and sees only what's on disk.
//
// A sweep may be late, as it is while the disk is full. So these go by the clock, as the commands
// do, and leave out a pallet or a claim whose time has come.
import server/listener
import ./access { Caller }
import ./lines
import ./state { ClaimId, NoticeId, database }
import ./terms { Label }

pub const batch_size = 50

pub fn send_open_pallets(edit connection: listener.Connection) {
  var last_sent: Label? = none
  loop {
    batch = database.state().open_pallets(last_sent, batch_size)
    (last_label, _) = batch.last() else return
    last_sent = last_label
    now = Clock.now()
    connection.send(lines.pallets(batch.filter(((_, pallet)) => now < pallet.expires)))
  }
}

pub fn send_held_claims(edit connection: listener.Connection, caller: Caller) {
  var last_sent: ClaimId? = none
  loop {
    batch = database.state().held_claims(caller, last_sent, batch_size)
    (last_id, _) = batch.last() else return
    last_sent = last_id
    now = Clock.now()
    connection.send(lines.claims(batch.filter(((_, row)) => now < row.deadline)))
  }
}

pub fn send_pending_notices(edit connection: listener.Connection, caller: Caller) {
  var last_sent: NoticeId? = none
  loop {
    batch = database.state().pending_notices(caller, last_sent, batch_size)
    (last_id, _) = batch.last() else return
    last_sent = last_id
    pairs = batch.map(((id, notice)) => {
      lines.notice_with_pallet(id, notice, database.state().pallet(id.1))
    })

    connection.send(pairs.join(""))
  }
}
