// Helpers for tests that run the real main on a simulated network, disk and clock.
//
// A connection is named after its client, so "ann" and "ann/2" are both Ann's.
import tasks
import time
import server/scenarios {
  Reply, checkpoint, close, power_loss, start, wait, write_bytes, write_bytes_until,
}
import ./main

pub const far_off = "2999-01-01T00:00:00.000Z"

// ## Starting the server

fn token(name: Str) -> Text { "token-for-{name}-0123456789" }

pub fn tokens_for(names: [Text]) -> Text { names.map(name => "{name}:{token(name)}").join(",") }

pub const tokens = tokens_for(["bank", "ann", "bo", "cy"])

// Starts the server, and connects the bank and the pantries ann and bo.
pub fn with_server(scenario: fn()) {
  scenarios.run(main.main, settings: ["TOKENS={tokens}", "--listen", "127.0.0.1:8090"], () => {
    for name in ["bank", "ann", "bo"] { log_in(name) }
    scenario()
  })
}

// Starts with the pallet p1, which has 10 cases and two hours left. Ann's and Bo's trips take 30m.
pub fn with_pallet(scenario: fn()) {
  with_server(() => {
    post("p1", 10, 2h)
    for pantry in ["ann", "bo"] { expect outcome(pantry, "WINDOW 30") == "OK" }
    scenario()
  })
}

// Starts with p1 recalled for mold, after Ann and Bo have each collected 4 cases.
pub fn with_notices(scenario: fn()) {
  with_pallet(() => {
    for pantry in ["ann", "bo"] { collect(pantry, "k", "p1", 4) }
    expect outcome("bank", "RECALL p1 mold") == "OK"
    scenario()
  })
}

// Everyone is connected, and the pantries' trips take an hour. Each also has a connection, such as
// "ann/2", that only listens.
pub fn with_everyone(scenario: fn()) {
  with_server(() => {
    for connection in ["cy", "bank/2", "ann/2", "bo/2", "cy/2"] { log_in(connection) }
    for pantry in ["ann", "bo", "cy"] { expect outcome(pantry, "WINDOW 60") == "OK" }
    scenario()
  })
}

// ## Logging in

// Returns the request that logs in as this connection's client.
pub fn login(connection: Str) -> Text { "LOGIN {token(connection.cut('/').0)}" }

// Opens a new connection with this name.
pub fn log_in(connection: Str) { expect outcome(connection, login(connection)) == "OK" }

// Opens a new connection, and returns all that its login brings.
pub fn greeting(connection: Str) -> List<Text> {
  exchange(connection, "{login(connection)}\n").lines().map(line => copy line)
}

pub fn reconnect(connection: Str) {
  close(connection)
  log_in(connection)
}

// Starts the server again, once it has been killed or has lost power.
pub fn start_and_reconnect(connections: [Text]) {
  start([])
  for connection in connections { reconnect(connection) }
}

// Loses whatever wasn't synced, and then reconnects the clients of `with_server`.
pub fn restart_after_power_loss() {
  power_loss()
  start_and_reconnect(["bank", "ann", "bo"])
}

// ## Requests

// Sends requests on the named connection, which stays open. Returns the replies without any news,
// so it's empty if there weren't any.
pub fn ask(connection: Str, request: Str) -> Text {
  count = request.lines().count(line => not line.is_blank())
  received =
    write_bytes_until(connection, "{request}\n", 10s, so_far => replies_in(so_far).size >= count)
  replies_in(received).join("\n")
}

fn replies_in(received: Reply) -> List<Text> {
  text = received.bytes().utf8_lossy()
  lines = text.lines().map(line => copy line)
  lines.filter(line => line.cut(' ').0 is not "PALLET" | "CLAIM" | "NOTICE")
}

// Like `ask`, but returns just "OK" or a refusal's code.
pub fn outcome(connection: Str, request: Str) -> Text {
  reply = ask(connection, request)
  match reply.words().list() {
    ["ERR", code, ..] => code
    ["OK", ..] => "OK"
    else => reply
  }
}

// Sends requests all at once, and expects each to get OK.
pub fn run_all(connection: Str, requests: [Text]) {
  replies = ask(connection, requests.join("\n")).lines()
  expect replies.size == requests.size and replies.all(reply => reply.starts_with("OK"))
}

// Sends text, and returns every line that has arrived or soon does.
pub fn exchange(connection: Str, text: Str) -> Text {
  write_bytes(connection, text, 1s).bytes().utf8_lossy().trim_end()
}

// Posts a pallet of pears that expires this long from now.
pub fn post(label: Str, cases: Int, shelf_life: Duration) {
  expect ask("bank", "POST {label} {cases} {from_now(shelf_life)} pears") == "OK"
}

// The pantry claims these cases, and the bank hands them over.
pub fn collect(pantry: Str, key: Str, label: Str, cases: Int) {
  expect outcome(pantry, "CLAIM {key} {label} {cases}") == "OK"
  expect outcome("bank", "PICKUP {pantry} {key}") == "OK"
}

// Makes a claim for a pantry with this window, and returns when it was granted.
pub fn granted_at(pantry: Str, request: Str, window: Duration) -> Moment {
  deadline = ask(pantry, request).words().get(4) else panic("a grant has a deadline")
  (time.parse(deadline) else panic("a deadline is a time")) - window
}

// ## Listings

// Logs in, and returns the word at this position in each line of a listing.
pub fn listed(connection: Str, request: Str, word: Size) -> List<Text> {
  log_in(connection)
  lines = exchange(connection, "{request}\n").lines()
  expect lines.last() == "OK"
  lines[..lines.size - 1].map(line => line.words().list()[word])
}

// Returns how many cases LIST shows as available, or none if it doesn't show the pallet.
pub fn available(label: Str) -> Int? {
  log_in("cy/list")
  listing = exchange("cy/list", "LIST\n")
  close("cy/list")
  line = try listing.lines().first_where(line => line.starts_with("PALLET {label} "))
  (try line.words().get(3)).to_int()
}

// ## News

pub fn hear(connection: Str) -> Text { exchange(connection, "") }

// Returns the lines that have arrived, each up to any time that came from the clock.
pub fn headlines(connection: Str) -> List<Text> { without_times(hear(connection)) }

// Cuts each line at any time that came from the clock, which starts in 2027.
pub fn without_times(text: Str) -> List<Text> {
  text.lines().map(line => copy line.cut_text(" 2027-").0)
}

// Returns what the bank, ann, bo and cy have heard since the last call.
pub fn everyones_news() -> List<List<Text>> {
  tasks.map(["bank/2", "ann/2", "bo/2", "cy/2"], headlines)
}

pub fn expect_no_news() { expect everyones_news() == [[], [], [], []] }

// Posts about twice what the network holds for a client, and returns the labels.
pub fn post_until_idle_clients_stall() -> List<Text> {
  labels = List.filled_by(250, i => "q{i}")
  posts = labels.map(label => "POST {label} 5 {far_off} {"x".repeat(500)}")
  for batch in posts.chunks(25) {
    expect ask("bank", batch.join("\n")).lines() == List.filled(25, "OK")
  }

  labels
}

// ## The clock

pub fn now() -> Moment { Moment.from_ms(checkpoint().at) }

// Returns a time as the protocol writes it.
pub fn from_now(delay: Duration) -> Text { time.format(now() + delay) }

pub fn wait_until(moment: Moment) { wait(moment - now()) }
