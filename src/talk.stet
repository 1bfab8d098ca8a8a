// Handles one connection: it identifies the client, and then answers each request in turn, with
// news in between.
import error
import net
import tasks
import server/config
import server/listener
import ./access { Caller }
import ./commands
import ./lines
import ./listings
import ./news { Feed }
import ./protocol { Request }
import ./refusal { Refusal }
import ./seats
import ./state { database }

const max_line_size = 1_024

pub const options: listener.Options = listener.Options {
  idle_timeout: 30s,  // This only applies until the client has logged in.
  read_timeout: 30s,
  request_read_timeout: 30s,
  shutdown_timeout: 4s,
  files_per_connection: 0,
  memory_per_connection: 320 << 10,  // A batch of the longest lines, as rows and as text.
}

pub fn handle_connection(edit connection: listener.Connection, tokens: config.Tokens) {
  connection.mark_idle()
  greeting = connection.read_line(max_line_size)
  caller = access.identify(
    connection.socket,
    protocol.parse_login(greeting),
    tokens,
  ) catch refusal {
    return connection.send(lines.refused(refusal))
  }

  _seat = seats.reserve(caller) catch Refusal(refusal) {
    return connection.send(lines.refused(refusal))
  }

  connection.idle_timeout = forever  // A client may only listen. TCP keepalive drops a dead one.
  serve_requests(edit connection, caller)
}

fn welcome(caller: Caller) -> Text {
  :pantry(name) = caller else return "OK bank\n"
  window = database.state().windows.get(name) else return "OK pantry {name} none\n"
  "OK pantry {name} {window / 1m}\n"
}

fn serve_requests(edit connection: listener.Connection, caller: Caller) {
  // The feed starts before the welcome is sent, so the client misses nothing that comes after that.
  var feed = Feed(caller, database.state())
  connection.send(welcome(caller))
  if caller is :pantry(_) { listings.send_pending_notices(edit connection, caller) }
  loop {
    line = next_line(edit connection, edit feed)
    if line.trim().is_empty() { continue }

    reply = respond(edit connection, caller, protocol.parse(line)) catch e {
      match e {
        // The client may be speaking another protocol, so its later lines mustn't run as commands.
        Refusal(:unknown_command) => return connection.send(lines.refused(:unknown_command))
        Refusal(refusal) => lines.refused(refusal)
        listener.EndReason(reason) => fail reason
        error.Error(failure) => {
          Log.line("can't save a change: {failure}")
          lines.refused(if failure.had_no_effect() { :try_later } else { :unsure })
        }
      }
    }

    connection.send(reply)
  }
}

// Sends the client news until its next line arrives.
fn next_line(edit connection: listener.Connection, edit feed: Feed) -> List<u8> {
  loop {
    connection.send(feed.advance(database.state(), listings.batch_size))
    connection.mark_idle()  // A shutdown doesn't wait for a connection that is between requests.
    more = database.watch(state => feed.is_behind(state)) catch failure {
      Log.line("can't watch for changes: {failure}")
      fail listener.EndReason.aborted
    }

    return connection.read_line_or(max_line_size, more.key, () => more.is_due()) else continue
  }
}

// Sends any lines that come before the reply, and returns the reply.
fn respond(edit connection: listener.Connection, caller: Caller, request: Request) -> Text {
  match request {
    :ping => lines.ok
    :list_pallets => {
      listings.send_open_pallets(edit connection)
      lines.ok
    }
    :list_claims => {
      listings.send_held_claims(edit connection, caller)
      lines.ok
    }
    :list_notices => {
      listings.send_pending_notices(edit connection, caller)
      lines.ok
    }
    :by_bank(command) => {
      if caller is not :bank { fail Refusal.forbidden }

      // A large recall or write-off can run out of memory. This keeps the connection, which would
      // otherwise be reset, and lose whatever hadn't reached the bank yet.
      tasks.isolated(() => commands.run_for_bank(command)) catch tasks.StopReport(stop) {
        fail if stop.had_side_effect { Refusal.unsure } else { Refusal.try_later }
      }
    }
    :by_pantry(command) => {
      :pantry(name) = caller else fail Refusal.forbidden
      commands.run_for_pantry(name, command)
    }
  }
}

// The listener calls this whenever a connection ends, unless handle_connection returned normally.
pub fn send_goodbye(socket: net.Conn, reason: listener.EndReason) {
  match reason {
    :full => _ = Net.write(socket, "BYE full\n")
    :draining => _ = Net.write(socket, "BYE shutdown\n")
    :idle => _ = Net.write(socket, "BYE timeout\n")
    :too_long => _ = Net.write(socket, "BYE too_long\n")
    // If a write was cut off partway, this one sends nothing, so it can't run on from half a line.
    :stopped(_) => _ = Net.write(socket, "BYE failed\n")
    :closed | :aborted => {}
  }
}
