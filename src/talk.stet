// Handles one connection. A write gets its reply only once it's safely on disk.
import error
import net
import server/listener
import server/rules
import ./protocol { Request }
import ./refusal { Refusal }
import ./state { database }

const max_line_size = 1_024

pub const options: listener.Options = listener.Options {
  read_timeout: 30s,
  request_read_timeout: 30s,
  shutdown_timeout: 4s,
  files_per_connection: 0,
}

pub fn handle_connection(edit connection: listener.Connection) {
  loop {
    connection.mark_idle()  // A shutdown doesn't wait for a connection that is between requests.
    line = connection.read_line(max_line_size)
    reply = respond(protocol.parse(line)) catch e {
      match e {
        // The client may be speaking another protocol, so its later lines mustn't run as commands.
        Refusal(:unknown_command) => return connection.send(refusal_line(:unknown_command))
        Refusal(refusal) => refusal_line(refusal)
        error.Error(failure) => {
          Log.line("can't save a change: {failure}")
          refusal_line(if failure.had_no_effect() { :try_later } else { :unsure })
        }
      }
    }

    connection.send(reply)
  }
}

fn refusal_line(refusal: Refusal) -> Text { "ERR {refusal.explanation()}\n" }

fn respond(request: Request) -> Text {
  match request {
    :post(label, cases, expires, contents) => {
      database.change(
        rules.no_caller(),
        (state, tx) => state.post(label, cases, expires, contents, tx.now),
      )
      "OK\n"
    }
  }
}

// The listener calls this whenever a connection ends, unless handle_connection returned normally.
pub fn send_goodbye(socket: net.Conn, reason: listener.EndReason) {
  match reason {
    :full => _ = Net.write(socket, "BYE full\n")
    :draining => _ = Net.write(socket, "BYE shutdown\n")
    :idle => _ = Net.write(socket, "BYE timeout\n")
    :too_long => _ = Net.write(socket, "BYE too_long\n")
    :stopped(_) | :closed | :aborted => {}
  }
}
