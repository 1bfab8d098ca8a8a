// Handles one connection: it identifies the client, and then answers each request in turn.
import error
import net
import server/config
import server/listener
import ./access { Caller }
import ./commands
import ./protocol { Request }
import ./refusal { Refusal }

const max_line_size = 1_024

pub const options: listener.Options = listener.Options {
  idle_timeout: 30s,  // This only applies until the client has logged in.
  read_timeout: 30s,
  request_read_timeout: 30s,
  shutdown_timeout: 4s,
  files_per_connection: 0,
}

pub fn handle_connection(edit connection: listener.Connection, tokens: config.Tokens) {
  connection.mark_idle()
  greeting = connection.read_line(max_line_size)
  caller = access.identify(
    connection.socket,
    protocol.parse_login(greeting),
    tokens,
  ) catch refusal {
    return connection.send(refusal_line(refusal))
  }

  connection.send(match caller {
    :bank => "OK bank\n"
    :pantry(name) => "OK pantry {name}\n"
  })

  connection.idle_timeout = forever  // A client may only listen. TCP keepalive drops a dead one.
  serve_requests(edit connection, caller)
}

fn serve_requests(edit connection: listener.Connection, caller: Caller) {
  loop {
    connection.mark_idle()  // A shutdown doesn't wait for a connection that is between requests.
    line = connection.read_line(max_line_size)
    if line.trim().is_empty() { continue }

    reply = respond(caller, protocol.parse(line)) catch e {
      match e {
        // The client may be speaking another protocol, so its later lines mustn't run as commands.
        Refusal(:unknown_command) => return connection.send(refusal_line(:unknown_command))
        Refusal(refusal) => refusal_line(refusal)
        error.Error(failure) => {
          Log.line("can't save a change: {failure}")
          refusal_line(if failure.had_no_effect() { :try_later } else { :unsure })
        }
      }
    }

    connection.send(reply)
  }
}

fn refusal_line(refusal: Refusal) -> Text { "ERR {refusal.explanation()}\n" }

fn respond(caller: Caller, request: Request) -> Text {
  match request {
    :ping => "OK\n"
    :by_bank(command) => {
      if caller is not :bank { fail Refusal.forbidden }
      commands.run_for_bank(command)
    }
  }
}

// The listener calls this whenever a connection ends, unless handle_connection returned normally.
pub fn send_goodbye(socket: net.Conn, reason: listener.EndReason) {
  match reason {
    :full => _ = Net.write(socket, "BYE full\n")
    :draining => _ = Net.write(socket, "BYE shutdown\n")
    :idle => _ = Net.write(socket, "BYE timeout\n")
    :too_long => _ = Net.write(socket, "BYE too_long\n")
    :stopped(_) | :closed | :aborted => {}
  }
}
