// Fills the built server's memory, and checks that only a request that would add a claim or a
// pallet gets try_later for it.
import ./real_server {
  Client, far_off, fill_memory, log_in, log_in_pantries, run_as, run_at_once, start_server,
  stop_server,
}

// Returns whether the request got try_later. It panics if that was refused for any other reason.
fn lacks_room(edit client: Client, request: Str) -> Bool {
  client.send(request)
  reply = client.reply()
  if reply.starts_with("OK") { return false }
  if not reply.starts_with("ERR try_later ") { panic("{request} got {reply}") }
  true
}

// Returns false if there was room for the new claim or the new pallet.
fn check_replies() -> Bool {
  run_as("bank", ["POST s 5 {far_off} pears", "POST big 1000000 {far_off} rice"])
  run_as("ann", ["WINDOW 60", "CLAIM k s 2"])

  var others = log_in_pantries(20)
  run_at_once(edit others, ["WINDOW 60"])
  fill_memory(edit others, i => "CLAIM {i.zero_pad(60)} big 1")

  var ann = log_in("ann"), bank = log_in("bank")
  if not lacks_room(edit ann, "CLAIM j s 1") { return false }
  ann.check("CLAIM j s 4", "ERR not_enough ")
  ann.check("CLAIM k s 1", "ERR key_reused ")
  ann.check("WINDOW 45", "OK")
  if not lacks_room(edit bank, "POST t 1 {far_off} eggs") { return false }
  bank.check("POST s 6 {far_off} pears", "ERR label_reused ")

  bank.check("WRITEOFF w s 1", "OK")
  news = "PALLET s open 2 5 {far_off} pears"
  ann.check_line(news)
  bank.check_line(news)
  for edit pantry in others {
    while pantry.line() != news {}
  }

  true
}

// The server gives a little memory back after a burst of claims, at a time of its own. In about one
// run of 30 that comes in the middle of the check, so it's no longer full, and this starts again.
fn main() {
  for _ in 0..5 {
    server = start_server(memory: "32M")
    stayed_full = check_replies()
    stop_server(server)
    if stayed_full { return }
  }

  panic("a full server kept taking new claims or pallets")
}
