// Splits the largest pallet into a million claims, and extends each to a week. Then it cancels half
// with one write-off and the rest with one recall. Each is far more than the store allows in one
// change by default. It takes some minutes and gigabytes. Run it in an empty folder, with PROGRAM
// and PORT as test/real_server.stet describes.
import ../test/real_server {
  crash_and_restart, far_off, log_in, pantry_count, pantry_names, run_as, start_server, stop_server,
}

const cases = 1_000_000

fn main() {
  var server = start_server()
  label = "p".repeat(64)
  run_as("bank", ["POST {label} {cases} {far_off} {"x".repeat(500)}"])

  names = pantry_names(pantry_count)
  keys = List.filled_by(cases / pantry_count, i => i.zero_pad(64))
  for name in names {
    run_as(name, ["WINDOW 600"] + keys.map(key => "CLAIM {key} {label} 1"))
  }

  // The first to be granted are extended last, and still outlast the write-off.
  for name in names.reversed() { run_as(name, keys.map(key => "EXTEND {key} 10080")) }

  run_as("bank", ["WRITEOFF w {label} {cases / 2}"])
  run_as("pantry-0", ["EXTEND {keys[0]} 10080"])
  run_as("bank", ["RECALL {label} mold"])

  server = crash_and_restart(server)
  var bank = log_in("bank")
  if not bank.listing("CLAIMS").is_empty() { panic("a claim is still held") }
  bank.check("PICKUP pantry-0 {keys[0]}", "ERR cancelled ")
  stop_server(server)
}
