// Checks the built server on real sockets and a real disk, with many clients and the largest lines.
// It's run in an empty folder, with the program's path in PROGRAM and a free port in PORT.
import exec
import net
import settings
import streams

const pantry_count = 200
const pallet_count = 5_000
const max_open_files = 512  // The server's limit, which is low enough for one client to reach.
const far_off = "2999-01-01T00:00:00.000Z"

type Client { socket: net.Conn, reader: streams.LineReader }

fn token(name: Str) -> Text { "token-for-{name}-0123456789" }

// Returns none if the server turns the client away.
fn try_to_log_in(port: net.Port, name: Str) -> Client? {
  var client = Client {
    socket: net.connect("127.0.0.1", port),
    reader: streams.LineReader.new(2_000),
  }

  client.send("LOGIN {token(name)}")
  if client.line().starts_with("OK") { client } else { none }
}

fn log_in(port: net.Port, name: Str) -> Client {
  try_to_log_in(port, name) else panic("{name} couldn't log in")
}

fn Client.send(self, line: Str) { @socket.add("{line}\n".bytes) }

fn Client.line(edit self) -> Text {
  if not @socket.next_line(edit @reader) { panic("the server closed a connection") }
  @reader.line().utf8_lossy()
}

// Skips news.
fn Client.reply(edit self) -> Text {
  loop {
    line = @line()
    if line.starts_with("OK") or line.starts_with("ERR") { return line }
  }
}

fn start_server(port: net.Port) -> exec.Child {
  program = Env.get("PROGRAM") else panic("PROGRAM isn't set")
  names = List.filled_by(pantry_count, i => "pantry-{i}") + ["bank"]
  tokens = names.map(name => "{name}:{token(name)}").join(",")
  script = "ulimit -n {max_open_files} && exec \"$0\" --listen 127.0.0.1:{port}"
  command = exec.any_program("/bin/sh", ["-c", script, copy Str(program)])
  options = exec.Start {
    output: :pipe,
    error: :inherit,
    env: [exec.Variable { name: "TOKENS", value: tokens }],
  }

  :started(server) = exec.start(command, options) else panic("the server didn't start")
  if Exec.stream(server, :output)?.next() is none { panic("the server didn't start") }
  server
}

// Every pantry claims 3 of the pallet's 301 cases at once. Returns their replies.
fn rush(port: net.Port) -> List<Text> {
  var pantries = List<Client>(), replies = List<Text>()
  for i in 0..pantry_count { pantries.push(log_in(port, "pantry-{i}")) }
  for pantry in pantries { pantry.send("WINDOW 60\nCLAIM k rush 3") }
  for edit pantry in pantries {
    if pantry.reply() != "OK" { panic("a window was refused") }
    replies.push(pantry.reply())
  }

  replies
}

fn check_largest_listing(port: net.Port) {
  var bank = log_in(port, "bank")
  labels = List.filled_by(pallet_count, i => i.zero_pad(64))
  contents = "x".repeat(500)
  for label in labels {
    bank.send("POST {label} 1000000 {far_off} {contents}")
    if bank.reply() != "OK" { panic("a post was refused") }
  }

  var pantry = log_in(port, "pantry-0")
  pantry.send("LIST")
  for label in labels {
    if pantry.line() != "PALLET {label} open 1000000 1000000 {far_off} {contents}" {
      panic("LIST is wrong")
    }
  }

  if pantry.line() != "PALLET rush open 1 301 {far_off} pears" { panic("the count is wrong") }
  if pantry.line() != "OK" { panic("LIST didn't end") }
}

// One pantry keeps reconnecting, and never closes a connection.
fn check_runaway_pantry(port: net.Port) {
  var clients = List<Client>()
  loop { clients.push(try_to_log_in(port, "pantry-1") else break) }
  for name in ["bank", "pantry-2", "pantry-3"] { clients.push(log_in(port, name)) }
  for edit client in clients {
    client.send("PING")
    if client.reply() != "OK" { panic("a client that had logged in wasn't served") }
  }
}

fn main() {
  port = settings.port("PORT") else panic("PORT isn't set")
  first_server = start_server(port)
  var bank = log_in(port, "bank"), watcher = log_in(port, "pantry-0")
  bank.send("POST rush 301 {far_off} pears")
  if bank.reply() != "OK" { panic("a post was refused") }

  replies = rush(port)
  if replies.count(reply => reply.starts_with("OK k rush 3 ")) != 100 { panic("wrong grants") }
  if replies.count(reply => reply.starts_with("ERR not_enough ")) != 100 { panic("wrong refusals") }
  while watcher.line() != "PALLET rush open 1 301 {far_off} pears" {}

  _ = exec.stop(first_server, :kill, 10s)
  server = start_server(port)
  if rush(port) != replies { panic("a resent claim got a different reply") }

  check_largest_listing(port)
  check_runaway_pantry(port)
  if exec.stop(server, :term, 10s) is not :exited(0) { panic("the server didn't stop cleanly") }
}
