// Splits the largest pallet into a million claims, and extends each to a week. Then it cancels half
// with one write-off and the rest with one recall. Each is far more than the store allows in one
// change by default. It takes some minutes and gigabytes. Run it in an empty folder, with PROGRAM
// and PORT as test/real_server.stet describes.
import ../test/real_server {
  crash_and_restart, far_off, log_in, pantry_count, run_as, start_server, stop_server,
}

const cases = 1_000_000

fn main() {
  first_server = start_server()
  label = "p".repeat(64)
  var poster = log_in("bank")
  poster.run_all(["POST {label} {cases} {far_off} {"x".repeat(500)}"])

  keys = List.filled_by(cases / pantry_count, i => i.zero_pad(64))
  for i in 0..pantry_count {
    var pantry = log_in("pantry-{i}")
    pantry.run_all(["WINDOW 600"] + keys.map(key => "CLAIM {key} {label} 1"))
  }

  // The first to be granted are extended last, and still outlast the write-off.
  for i in reverse 0..pantry_count {
    var pantry = log_in("pantry-{i}")
    pantry.run_all(keys.map(key => "EXTEND {key} 10080"))
  }

  run_as("bank", ["WRITEOFF w {label} {cases / 2}"])
  run_as("pantry-0", ["EXTEND {keys[0]} 10080"])
  run_as("bank", ["RECALL {label} mold"])

  server = crash_and_restart(first_server)
  var bank = log_in("bank")
  bank.send("CLAIMS\nPICKUP pantry-0 {keys[0]}")
  if bank.line() != "OK" { panic("a claim is still held") }
  if not bank.line().starts_with("ERR cancelled ") { panic("a claim wasn't cancelled") }
  stop_server(server)
}
