// Splits the largest pallet into a million claims, and cancels half with one write-off and the rest
// with one recall. Each is far more than the store allows in one change by default. It takes some
// minutes and gigabytes. Run it in an empty folder, with PROGRAM and PORT as for test/run.stet.
import exec
import settings
import ../test/real_server { far_off, log_in, pantry_count, start_server }

const cases = 1_000_000

fn main() {
  port = settings.port("PORT") else panic("PORT isn't set")
  first_server = start_server(port)
  label = "p".repeat(64)
  var poster = log_in(port, "bank")
  poster.run_all(["POST {label} {cases} {far_off} {"x".repeat(500)}"])

  keys = List.filled_by(cases / pantry_count, i => i.zero_pad(64))
  for i in 0..pantry_count {
    var pantry = log_in(port, "pantry-{i}")
    pantry.run_all(["WINDOW 600"] + keys.map(key => "CLAIM {key} {label} 1"))
  }

  for request in ["WRITEOFF w {label} {cases / 2}", "RECALL {label} mold"] {
    var desk = log_in(port, "bank")
    desk.run_all([request])
  }

  _ = exec.stop(first_server, :kill, 10s)
  server = start_server(port)
  var bank = log_in(port, "bank")
  bank.send("CLAIMS\nPICKUP pantry-0 {keys[0]}")
  if bank.line() != "OK" { panic("a claim is still held") }
  if not bank.line().starts_with("ERR cancelled ") { panic("a claim wasn't cancelled") }
  _ = exec.stop(server, :term, 10s)
}
