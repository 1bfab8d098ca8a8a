// Fills the built server's memory with claims that have all been picked up, and recalls their
// pallet. That only makes a few notices, so it has to be saved.
import exec
import net
import settings
import ./real_server { far_off, fill_memory, log_in, run_as, start_server }

// Returns the keys of the claims that the pantry holds.
fn held_keys(port: net.Port, name: Str) -> List<Text> {
  var pantry = log_in(port, name)
  pantry.listing("CLAIMS").map(line => line.words().get(2) else panic("a claim has a key"))
}

fn main() {
  port = settings.port("PORT") else panic("PORT isn't set")
  server = start_server(port, memory: "32M")
  run_as(port, "bank", ["POST big 1000000 {far_off} rice"])
  names = List.filled_by(20, i => "pantry-{i}")
  for name in names { run_as(port, name, ["WINDOW 60"]) }

  // With short keys, the most claims fit.
  fill_memory(names.map(name => log_in(port, name)), i => "CLAIM {i} big 1")

  var expected = List<Text>()
  for name in names {
    keys = held_keys(port, name)
    run_as(port, "bank", keys.map(key => "PICKUP {name} {key}"))
    expected.push("NOTICE {name} big pending {keys.size} mold")
  }

  var bank = log_in(port, "bank")
  bank.check("RECALL big mold", "OK")
  notices = bank.listing("NOTICES")
  if not expected.all(notice => notices.has(notice)) { panic("a notice is missing") }
  _ = exec.stop(server, :term, 10s)
}
