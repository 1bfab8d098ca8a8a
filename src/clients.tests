// Helpers for tests that run the real main on a simulated network, disk and clock.
import time
import server/scenarios { checkpoint, close, write_bytes }

pub const far_off = "2999-01-01T00:00:00.000Z"

const tokens =
  ["bank", "ann", "bo", "cy"].map(name => "{name}:token-for-{name}-0123456789").join(",")

// Starts the server, and connects the bank and the pantries ann and bo.
pub fn with_server(main: concurrent fn() -> u8, scenario: fn()) {
  scenarios.run(main, settings: ["TOKENS={tokens}", "--listen", "127.0.0.1:8090"], () => {
    for name in ["bank", "ann", "bo"] { log_in(name) }
    scenario()
  })
}

// Opens a new connection with this name. "ann" and "ann/2" both log in as ann.
pub fn log_in(connection: Str) {
  (name, _) = connection.cut('/')
  expect ask(connection, "LOGIN token-for-{name}-0123456789").starts_with("OK")
}

pub fn reconnect(connection: Str) {
  close(connection)
  log_in(connection)
}

// Sends a request on the named connection, which stays open. Returns the reply, which is empty if
// there wasn't one.
pub fn ask(connection: Str, request: Str) -> Text {
  write_bytes(connection, "{request}\n", 10s).bytes().utf8_lossy().trim_end()
}

// Like `ask`, but returns just "OK" or a refusal's code.
pub fn outcome(connection: Str, request: Str) -> Text {
  reply = ask(connection, request)
  match reply.words().list() {
    ["ERR", code, ..] => code
    ["OK", ..] => "OK"
    else => reply
  }
}

// Posts a pallet of pears that expires this long from now.
pub fn post(label: Str, cases: Int, shelf_life: Duration) {
  expires = time.format(Moment.from_ms(checkpoint().at) + shelf_life)
  expect ask("bank", "POST {label} {cases} {expires} pears") == "OK"
}

// Returns how many cases LIST shows as available, or none if it doesn't show the pallet.
pub fn available(label: Str) -> Int? {
  log_in("cy/list")
  listing = ask("cy/list", "LIST")
  close("cy/list")
  line = try listing.lines().first_where(line => line.starts_with("PALLET {label} "))
  (try line.words().get(3)).to_int()
}
