// Starts the built server for a script, and talks to it.
import exec
import net
import streams

pub const pantry_count = 200
const max_open_files = 512  // The server's limit, which is low enough for one client to reach.
pub const far_off = "2999-01-01T00:00:00.000Z"

pub type Client { socket: net.Conn, reader: streams.LineReader }

fn token(name: Str) -> Text { "token-for-{name}-0123456789" }

// Returns none if the server turns the client away.
pub fn try_to_log_in(port: net.Port, name: Str) -> Client? {
  var client = Client {
    socket: net.connect("127.0.0.1", port),
    reader: streams.LineReader.new(2_000),
  }

  client.send("LOGIN {token(name)}")
  if client.line().starts_with("OK") { client } else { none }
}

pub fn log_in(port: net.Port, name: Str) -> Client {
  try_to_log_in(port, name) else panic("{name} couldn't log in")
}

pub fn Client.send(self, line: Str) { @socket.add("{line}\n".bytes) }

pub fn Client.line(edit self) -> Text {
  if not @socket.next_line(edit @reader) { panic("the server closed a connection") }
  @reader.line().utf8_lossy()
}

// Skips news.
pub fn Client.reply(edit self) -> Text {
  loop {
    line = @line()
    if line.starts_with("OK") or line.starts_with("ERR") { return line }
  }
}

// Sends requests that all have to get OK, a hundred at a time.
pub fn Client.run_all(edit self, requests: [Text]) {
  for batch in requests.chunks(100) {
    @send(batch.join("\n"))
    for request in batch {
      reply = @reply()
      if not reply.starts_with("OK") { panic("{request} got {reply}") }
    }
  }
}

pub fn start_server(port: net.Port) -> exec.Child {
  program = Env.get("PROGRAM") else panic("PROGRAM isn't set")
  names = List.filled_by(pantry_count, i => "pantry-{i}") + ["bank"]
  tokens = names.map(name => "{name}:{token(name)}").join(",")
  script = "ulimit -n {max_open_files} && exec \"$0\" --listen 127.0.0.1:{port}"
  command = exec.any_program("/bin/sh", ["-c", script, copy Str(program)])
  options = exec.Start {
    output: :pipe,
    error: :inherit,
    env: [exec.Variable { name: "TOKENS", value: tokens }],
  }

  :started(server) = exec.start(command, options) else panic("the server didn't start")
  if Exec.stream(server, :output)?.next() is none { panic("the server didn't start") }
  server
}
