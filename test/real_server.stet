// Starts the built server for a script, and talks to it. A script is run in an empty folder, with
// the program's path in PROGRAM and a free port in PORT.
import exec
import io
import net
import settings
import streams

pub const pantry_count = 200
const max_open_files = 512  // The server's limit, which is low enough for one client to reach.
const data_folder = "script-data"
pub const far_off = "2999-01-01T00:00:00.000Z"

pub type Client { socket: net.Conn, reader: streams.LineReader }

pub fn pantry_names(count: Size) -> List<Text> { List.filled_by(count, i => "pantry-{i}") }

// These are more pantries, whose names are as long as a name can be.
pub fn long_names() -> List<Text> { List.filled_by(50, i => i.zero_pad(64)) }

fn token(name: Str) -> Text { "token-for-{name}-0123456789" }

fn port() -> net.Port { settings.port("PORT") else panic("PORT isn't set") }

// ## Starting and stopping

// `memory` is a limit such as "64M".
pub fn start_server(memory: Text? = none) -> exec.Child {
  program = Env.get("PROGRAM") else panic("PROGRAM isn't set")
  names = pantry_names(pantry_count) + long_names() + ["bank", "ann", "bo", "cy"]
  tokens = names.map(name => "{name}:{token(name)}").join(",")
  script = "ulimit -n {max_open_files} && exec \"$0\" --listen 127.0.0.1:{port()}"
  command = exec.any_program("/bin/sh", ["-c", script, copy Str(program)])
  var env: List<exec.Variable> = [
    exec.Variable { name: "TOKENS", value: tokens },
    exec.Variable { name: "DATA", value: data_folder },
  ]
  if memory is some(limit) {
    env.push(exec.Variable { name: "STET_MEMORY", value: limit })
  }

  options = exec.Start { output: :pipe, error: :inherit, env }

  :started(server) = exec.start(command, options) else panic("the server didn't start")
  if Exec.stream(server, :output)?.next() is none { panic("the server didn't start") }
  server
}

pub fn crash_and_restart(take server: exec.Child) -> exec.Child {
  _ = exec.stop(server, :kill, 10s)
  start_server()
}

// This clears its data, so the next server starts afresh.
pub fn stop_server(take server: exec.Child) {
  if exec.stop(server, :term, 10s) is not :exited(0) { panic("the server didn't stop cleanly") }
  io.remove_tree(data_folder)
}

// ## Logging in

pub fn connect() -> Client {
  Client { socket: net.connect("127.0.0.1", port()), reader: streams.LineReader.new(2_000) }
}

// Leaves the reply to be read.
pub fn begin_login(name: Str) -> Client {
  client = connect()
  client.send("LOGIN {token(name)}")
  client
}

// Returns none if the server turns the client away.
pub fn try_to_log_in(name: Str) -> Client? {
  var client = begin_login(name)
  if client.line().starts_with("OK") { client } else { none }
}

pub fn log_in(name: Str) -> Client { try_to_log_in(name) else panic("{name} couldn't log in") }

pub fn log_in_pantries(count: Size) -> List<Client> {
  pantry_names(count).map(name => log_in(name))
}

// ## Requests

pub fn Client.send(self, line: Str) { @socket.add("{line}\n".bytes) }

pub fn Client.line(edit self) -> Text {
  if not @socket.next_line(edit @reader) { panic("the server closed a connection") }
  @reader.line().utf8_lossy()
}

// Skips news.
pub fn Client.reply(edit self) -> Text {
  loop {
    line = @line()
    if line.cut(' ').0 is not "PALLET" | "CLAIM" | "NOTICE" { return line }
  }
}

// Sends a request, and panics unless its reply begins like this.
pub fn Client.check(edit self, request: Str, expected: Str) {
  @send(request)
  reply = @reply()
  if not reply.starts_with(expected) { panic("{request} got {reply}") }
}

// Panics unless the next line, even if it's news, is just this.
pub fn Client.check_line(edit self, expected: Str) {
  line = @line()
  if line != expected { panic("expected {expected}, but got {line}") }
}

// Sends a request, and returns every line that comes before its OK.
pub fn Client.listing(edit self, request: Str) -> List<Text> {
  @send(request)
  var lines = List<Text>()
  loop {
    line = @line()
    if line == "OK" { return lines }
    lines.push(line)
  }
}

// Sends requests that all have to get OK, a hundred at a time.
fn Client.run_all(edit self, requests: [Text]) {
  for batch in requests.chunks(100) {
    @send(batch.join("\n"))
    for request in batch {
      reply = @reply()
      if not reply.starts_with("OK") { panic("{request} got {reply}") }
    }
  }
}

// Every client sends these requests, all at once. Returns all of the replies.
pub fn ask_at_once(edit clients: List<Client>, requests: [Text]) -> List<Text> {
  for client in clients { client.send(requests.join("\n")) }
  var replies = List<Text>()
  for edit client in clients {
    for _ in requests { replies.push(client.reply()) }
  }

  replies
}

// Like `ask_at_once`, for requests that all have to get OK.
pub fn run_at_once(edit clients: List<Client>, requests: [Text]) {
  for reply in ask_at_once(edit clients, requests) {
    if not reply.starts_with("OK") { panic("a request got {reply}") }
  }
}

// The clients send numbered requests, until a hundred in a row from each have got try_later.
pub fn fill_memory(edit clients: List<Client>, request: fn(Int) -> Text) {
  var sent = 0
  loop {
    replies = ask_at_once(edit clients, List.filled_by(100, i => request(sent + i)))
    sent += 100
    refusals = replies.filter(reply => not reply.starts_with("OK"))
    if not refusals.all(reply => reply.starts_with("ERR try_later ")) { panic("a wrong refusal") }
    if refusals.size == replies.size { return }
  }
}

// Runs these requests on a connection of their own.
pub fn run_as(name: Str, requests: [Text]) {
  var client = log_in(name)
  client.run_all(requests)
}
