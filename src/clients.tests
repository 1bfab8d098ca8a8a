// Helpers for tests that run the real main on a simulated network, disk and clock.
import time
import server/scenarios { Reply, checkpoint, close, write_bytes, write_bytes_until }

pub const far_off = "2999-01-01T00:00:00.000Z"

pub fn tokens_for(names: [Text]) -> Text {
  names.map(name => "{name}:token-for-{name}-0123456789").join(",")
}

pub const tokens = tokens_for(["bank", "ann", "bo", "cy"])

// Starts the server, and connects the bank and the pantries ann and bo.
pub fn with_server(main: concurrent fn() -> u8, scenario: fn()) {
  scenarios.run(main, settings: ["TOKENS={tokens}", "--listen", "127.0.0.1:8090"], () => {
    for name in ["bank", "ann", "bo"] { log_in(name) }
    scenario()
  })
}

// Opens a new connection with this name. "ann" and "ann/2" both log in as ann.
pub fn log_in(connection: Str) {
  (name, _) = connection.cut('/')
  expect ask(connection, "LOGIN token-for-{name}-0123456789").starts_with("OK")
}

pub fn reconnect(connection: Str) {
  close(connection)
  log_in(connection)
}

// Sends requests on the named connection, which stays open. Returns the replies without any news,
// so it's empty if there weren't any.
pub fn ask(connection: Str, request: Str) -> Text {
  count = request.lines().count(line => not line.is_blank())
  received =
    write_bytes_until(connection, "{request}\n", 10s, so_far => replies_in(so_far).size >= count)
  replies_in(received).join("\n")
}

fn replies_in(received: Reply) -> List<Text> {
  text = received.bytes().utf8_lossy()
  lines = text.lines().map(line => copy line)
  lines.filter(line => line.cut(' ').0 is not "PALLET" | "CLAIM" | "NOTICE")
}

// Sends text, and returns every line that has arrived or soon does.
pub fn exchange(connection: Str, text: Str) -> Text {
  write_bytes(connection, text, 1s).bytes().utf8_lossy().trim_end()
}

pub fn hear(connection: Str) -> Text { exchange(connection, "") }

// Like `ask`, but returns just "OK" or a refusal's code.
pub fn outcome(connection: Str, request: Str) -> Text {
  reply = ask(connection, request)
  match reply.words().list() {
    ["ERR", code, ..] => code
    ["OK", ..] => "OK"
    else => reply
  }
}

// Posts a pallet of pears that expires this long from now.
pub fn post(label: Str, cases: Int, shelf_life: Duration) {
  expires = time.format(Moment.from_ms(checkpoint().at) + shelf_life)
  expect ask("bank", "POST {label} {cases} {expires} pears") == "OK"
}

// Returns how many cases LIST shows as available, or none if it doesn't show the pallet.
pub fn available(label: Str) -> Int? {
  log_in("cy/list")
  listing = exchange("cy/list", "LIST\n")
  close("cy/list")
  line = try listing.lines().first_where(line => line.starts_with("PALLET {label} "))
  (try line.words().get(3)).to_int()
}
