// Has the built server cancel more claims at once than its memory allows.
import exec
import net
import settings
import ./real_server { ask_at_once, far_off, log_in, run_as, start_server }

const claim_count = 100_000

fn hold_claims(port: net.Port) {
  run_as(port, "bank", ["POST big {claim_count} {far_off} rice"])
  var pantries = List.filled_by(10, i => log_in(port, "pantry-{i}"))
  claims = List.filled_by(claim_count / 10, i => "CLAIM {i.zero_pad(60)} big 1")
  for batch in (["WINDOW 600"] + claims).chunks(100) {
    replies = ask_at_once(edit pantries, batch)
    if not replies.all(reply => reply.starts_with("OK")) { panic("a claim was refused") }
  }
}

// Returns how many claims are held on the pallet, or none if it's recalled and none is held.
fn held_claims(port: net.Port) -> Int? {
  var bank = log_in(port, "bank")
  held = bank.listing("CLAIMS").size
  if not bank.listing("LIST").is_empty() { return held }
  if held > 0 { panic("a claim is held on a recalled pallet") }
  none
}

// A request to cancel every claim may fail, but it's whole or absent, and the bank is told. Nor
// does it lose the reply to the request before.
fn check_too_large(port: net.Port, request: Str) {
  var bank = log_in(port, "bank")
  bank.send("PING\n{request}")
  if bank.reply() != "OK" { panic("the reply before {request} was lost") }
  reply = bank.reply()
  held = held_claims(port) else 0
  is_true = match reply.words().list() {
    ["OK"] => held == 0
    ["ERR", "try_later", ..] => held == claim_count
    ["ERR", "unsure", ..] | ["BYE", "failed"] => held == 0 or held == claim_count
    else => false
  }

  if not is_true { panic("{request} got {reply}") }
}

fn main() {
  port = settings.port("PORT") else panic("PORT isn't set")
  server = start_server(port, memory: "256M")
  hold_claims(port)
  check_too_large(port, "WRITEOFF all big {claim_count}")
  for _ in 0..2 { check_too_large(port, "RECALL big mold") }

  // This is what README.md says to do next.
  if held_claims(port) == claim_count {
    run_as(port, "bank", List.filled_by(9, i => "WRITEOFF part-{i} big {claim_count / 10}"))
  }

  run_as(port, "bank", ["RECALL big mold"])
  if held_claims(port) is not none { panic("the pallet wasn't recalled") }
  _ = exec.stop(server, :term, 10s)
}
