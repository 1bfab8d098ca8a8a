// Helpers for tests that run the real main on a simulated network, disk and clock.
import server/scenarios { close, write_bytes }

pub const far_off = "2999-01-01T00:00:00.000Z"

const tokens =
  ["bank", "ann", "bo", "cy"].map(name => "{name}:token-for-{name}-0123456789").join(",")

// Starts the server, and connects the bank and the pantries ann and bo.
pub fn with_server(main: concurrent fn() -> u8, scenario: fn()) {
  scenarios.run(main, settings: ["TOKENS={tokens}", "--listen", "127.0.0.1:8090"], () => {
    for name in ["bank", "ann", "bo"] { log_in(name) }
    scenario()
  })
}

// Opens a new connection with this name. "ann" and "ann/2" both log in as ann.
pub fn log_in(connection: Str) {
  (name, _) = connection.cut('/')
  expect ask(connection, "LOGIN token-for-{name}-0123456789").starts_with("OK")
}

pub fn reconnect(connection: Str) {
  close(connection)
  log_in(connection)
}

// Sends a request on the named connection, which stays open. Returns the reply, which is empty if
// there wasn't one.
pub fn ask(connection: Str, request: Str) -> Text {
  write_bytes(connection, "{request}\n", 10s).bytes().utf8_lossy().trim_end()
}

// Like `ask`, but a refusal is cut down to its code.
pub fn outcome(connection: Str, request: Str) -> Text {
  reply = ask(connection, request)
  if reply.words().list() is ["ERR", code, ..] { code } else { reply }
}
