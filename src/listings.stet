// Sends lists of any length. Each batch is read just before it's sent, so a slow client holds only
// one batch in memory, and sees only what's on disk.
import server/listener
import ./lines
import ./state { database }
import ./terms { Label }

pub const batch_size = 50

pub fn send_open_pallets(edit connection: listener.Connection) {
  var last_sent: Label? = none
  loop {
    batch = database.state().open_pallets(last_sent, batch_size)
    (last_label, _) = batch.last() else return
    last_sent = last_label
    connection.send(batch.map(((label, pallet)) => lines.pallet(label, pallet)).join(""))
  }
}
