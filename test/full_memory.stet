// Fills the built server's memory, and checks that a recall of up to 50 held claims and 50 notices
// is still saved.
import ./real_server {
  Client, ask_at_once, far_off, fill_memory, log_in, log_in_pantries, long_names, run_as,
  run_at_once, start_server, stop_server,
}

fn fill_with_claims(first_key: Int = 0) {
  var pantries = log_in_pantries(20)
  run_at_once(edit pantries, ["WINDOW 60"])
  fill_memory(edit pantries, i => "CLAIM {(first_key + i).zero_pad(60)} big 1")
}

fn fill_with_pallets(label_prefix: Str, contents: Str) {
  var desks: List<Client> = [log_in("bank")]
  fill_memory(edit desks, i => "POST {label_prefix}-{i} 1 {far_off} {contents}")
}

// Six pantries each collect a case of s, and the first holds two more.
fn share_out_small_pallet() {
  run_as("bank", ["POST s 10 {far_off} pears"])
  for i in 0..6 {
    run_as("pantry-{i}", ["WINDOW 60", "CLAIM s s 1"])
    run_as("bank", ["PICKUP pantry-{i} s"])
  }

  run_as("pantry-0", ["CLAIM held-1 s 1", "CLAIM held-2 s 1"])
}

fn check_small_recall() {
  var bank = log_in("bank")
  reason = "listeria at the packer, so throw it away and warn the households"
  bank.check("RECALL s {reason}", "OK")
  for key in ["held-1", "held-2"] { bank.check("PICKUP pantry-0 {key}", "ERR cancelled ") }

  notices = bank.listing("NOTICES")
  for i in 0..6 {
    if not notices.has("NOTICE pantry-{i} s pending 1 {reason}") { panic("a notice is missing") }
  }
}

// 50 pantries each collect a case and hold another. Names, keys and text are as long as they can
// be.
fn share_out_largest_pallet(label: Str) {
  run_as("bank", ["POST {label} 100 {far_off} {"x".repeat(500)}"])
  (collected, held) = ("c{label[1..]}", "h{label[1..]}")
  for name in long_names() {
    run_as(name, ["WINDOW 60", "CLAIM {collected} {label} 1", "CLAIM {held} {label} 1"])
  }

  run_as("bank", long_names().map(name => "PICKUP {name} {collected}"))
}

fn check_largest_recall(label: Str, reason: Str) {
  run_as("bank", ["RECALL {label} {reason}"])
  for name in long_names() {
    var pantry = log_in(name)
    notice = "NOTICE {name} {label} pending 1 {reason}"
    if not pantry.listing("PING").has(notice) { panic("a pantry wasn't told") }
    if pantry.listing("CLAIMS").any(it => it.contains(label)) { panic("a claim is still held") }
    pantry.check("ACK {label}", "OK")
  }
}

// None of these needs much room, so they work while new claims don't.
fn check_resends_and_endings() {
  (first, second) = (0.zero_pad(60), 1.zero_pad(60))
  run_as("pantry-0", ["CLAIM {first} big 1", "EXTEND {first} 90", "RELEASE {second}"])
  run_as("bank", ["POST big 1000000 {far_off} rice", "PICKUP pantry-0 {first}"])
}

// Each extension takes a little memory, and most when the claims are taken out of order.
fn extend_claims() {
  var pantries = log_in_pantries(20)
  requests = List.filled_by(4_000, i => "EXTEND {(i * 1_237 % 4_000).zero_pad(60)} {100 + i}")
  for batch in requests.chunks(100) { _ = ask_at_once(edit pantries, batch) }
}

fn check_full_server(memory: Text) {
  server = start_server(memory)
  run_as("bank", ["POST big 1000000 {far_off} rice"])
  share_out_small_pallet()
  (largest, last) = ("p".repeat(64), "q".repeat(64))
  for label in [largest, last] { share_out_largest_pallet(label) }

  fill_with_claims()
  check_small_recall()

  // Neither more claims nor more pallets can take the room that the next recall needs.
  for round, reason in ["y".repeat(500), "z".repeat(500)] {
    fill_with_claims(first_key: (round + 1) * 10_000)
    fill_with_pallets(label_prefix: "more-{round}", contents: reason)
    check_largest_recall(largest, reason)
  }

  check_resends_and_endings()

  // Nor can extensions, or pantries that stay connected.
  extend_claims()
  var listeners = log_in_pantries(35)
  run_at_once(edit listeners, ["LIST", "CLAIMS"])
  check_largest_recall(last, "y".repeat(500))
  run_at_once(edit listeners, ["PING"])
  stop_server(server)
}

fn main() {
  for memory in ["64M", "32M"] { check_full_server(memory) }
}
