// Fills the built server's memory with claims, and checks that a recall is still saved.
import exec
import net
import settings
import ./real_server { Client, ask_at_once, far_off, log_in, run_as, start_server }

// The clients send numbered requests, until a hundred in a row from each have got try_later.
fn fill_memory(take clients: List<Client>, request: fn(Int) -> Text) {
  var sent = 0
  loop {
    replies = ask_at_once(edit clients, List.filled_by(100, i => request(sent + i)))
    sent += 100
    refusals = replies.filter(reply => not reply.starts_with("OK"))
    if not refusals.all(reply => reply.starts_with("ERR try_later ")) { panic("a wrong refusal") }
    if refusals.size == replies.size { return }
  }
}

fn fill_with_claims(port: net.Port) {
  var pantries = List.filled_by(20, i => log_in(port, "pantry-{i}"))
  _ = ask_at_once(edit pantries, ["WINDOW 60"])
  fill_memory(pantries, i => "CLAIM {i.zero_pad(60)} big 1")
}

// Six pantries each collect a case of s, and the first holds two more.
fn share_out_small_pallet(port: net.Port) {
  run_as(port, "bank", ["POST s 10 {far_off} pears"])
  for i in 0..6 {
    run_as(port, "pantry-{i}", ["WINDOW 60", "CLAIM s s 1"])
    run_as(port, "bank", ["PICKUP pantry-{i} s"])
  }

  run_as(port, "pantry-0", ["CLAIM held-1 s 1", "CLAIM held-2 s 1"])
}

fn check_small_recall(port: net.Port) {
  var bank = log_in(port, "bank")
  reason = "listeria at the packer, so throw it away and warn the households"
  bank.check("RECALL s {reason}", "OK")
  for key in ["held-1", "held-2"] { bank.check("PICKUP pantry-0 {key}", "ERR cancelled ") }

  notices = bank.listing("NOTICES")
  for i in 0..6 {
    if not notices.has("NOTICE pantry-{i} s pending 1 {reason}") { panic("a notice is missing") }
  }
}

fn main() {
  port = settings.port("PORT") else panic("PORT isn't set")
  server = start_server(port, memory: "64M")
  run_as(port, "bank", ["POST big 1000000 {far_off} rice"])
  share_out_small_pallet(port)
  fill_with_claims(port)
  check_small_recall(port)
  _ = exec.stop(server, :term, 10s)
}
