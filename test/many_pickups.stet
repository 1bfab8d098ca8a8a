// Fills the built server's memory with claims that have all been picked up, and recalls their
// pallet. That only makes a few notices, so it has to be saved.
import ./real_server {
  far_off, fill_memory, log_in, log_in_pantries, pantry_names, run_as, run_at_once, start_server,
  stop_server,
}

// With short keys, the most claims fit.
fn fill_with_claims(count: Size) {
  var pantries = log_in_pantries(count)
  run_at_once(edit pantries, ["WINDOW 60"])
  fill_memory(edit pantries, i => "CLAIM {i} big 1")
}

// Returns the keys of the claims that the pantry holds.
fn held_keys(name: Str) -> List<Text> {
  var pantry = log_in(name)
  pantry.listing("CLAIMS").map(line => line.words().get(2) else panic("a claim has a key"))
}

fn main() {
  server = start_server(memory: "32M")
  run_as("bank", ["POST big 1000000 {far_off} rice"])
  names = pantry_names(20)
  fill_with_claims(names.size)

  var expected = List<Text>()
  for name in names {
    keys = held_keys(name)
    run_as("bank", keys.map(key => "PICKUP {name} {key}"))
    expected.push("NOTICE {name} big pending {keys.size} mold")
  }

  var bank = log_in("bank")
  bank.check("RECALL big mold", "OK")
  notices = bank.listing("NOTICES")
  if not expected.all(notice => notices.has(notice)) { panic("a notice is missing") }
  stop_server(server)
}
