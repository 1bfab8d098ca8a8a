// Has the built server cancel more claims at once than its memory allows.
import ./real_server {
  far_off, log_in, log_in_pantries, run_as, run_at_once, start_server, stop_server,
}

const claim_count = 100_000

fn hold_claims() {
  run_as("bank", ["POST big {claim_count} {far_off} rice"])
  var pantries = log_in_pantries(10)
  claims = List.filled_by(claim_count / 10, i => "CLAIM {i.zero_pad(60)} big 1")
  for batch in (["WINDOW 600"] + claims).chunks(100) { run_at_once(edit pantries, batch) }
}

// Returns how many claims are held on the pallet, or none if it's recalled and none is held.
fn held_claims() -> Int? {
  var bank = log_in("bank")
  held = bank.listing("CLAIMS").size
  if not bank.listing("LIST").is_empty() { return held }
  if held > 0 { panic("a claim is held on a recalled pallet") }
  none
}

// A request to cancel every claim may fail, but it's whole or absent, and the bank is told. Nor
// does it lose the reply to the request before.
fn check_too_large(request: Str) {
  var bank = log_in("bank")
  bank.send("PING\n{request}")
  if bank.reply() != "OK" { panic("the reply before {request} was lost") }
  reply = bank.reply()
  held = held_claims() else 0
  is_true = match reply.words().list() {
    ["OK"] => held == 0
    ["ERR", "try_later", ..] => held == claim_count
    ["ERR", "unsure", ..] | ["BYE", "failed"] => held == 0 or held == claim_count
    else => false
  }

  if not is_true { panic("{request} got {reply}") }
}

fn main() {
  server = start_server(memory: "256M")
  hold_claims()
  check_too_large("WRITEOFF all big {claim_count}")
  for _ in 0..2 { check_too_large("RECALL big mold") }

  // This is what README.md says to do next.
  if held_claims() == claim_count {
    run_as("bank", List.filled_by(9, i => "WRITEOFF part-{i} big {claim_count / 10}"))
  }

  run_as("bank", ["RECALL big mold"])
  if held_claims() is not none { panic("the pallet wasn't recalled") }
  stop_server(server)
}
