// TOKENS=bank:TOKEN,NAME:TOKEN,… pantry-server --listen HOST:PORT
//
// Announces a food bank's surplus pallets to pantries, which claim their cases, and can extend or
// release those claims. The bank records pickups, writes cases off, and recalls pallets, which
// sends a notice to each pantry that has collected any. The data is kept in the folder that DATA
// names, and README.md has the protocol.
import cli
import net
import system
import tasks
import server/config
import server/listener
import server/saved_state
import ./access
import ./commands
import ./deadlines
import ./seats
import ./state { State, database }
import ./talk
import ./terms

// Every write is a command or a sweep, so a new kind can't get around the claims in commands.stet.
claim never uses saved_state.Database.change except [
  commands.run_for_bank,
  commands.run_for_pantry,
  deadlines.run,
]

// Only a connection that has logged in as the bank posts, hands over, writes off or recalls food.
claim before State.post inside talk.handle_connection { access.identify returned :bank }
claim before State.pick_up inside talk.handle_connection { access.identify returned :bank }
claim before State.write_off inside talk.handle_connection { access.identify returned :bank }
claim before State.recall inside talk.handle_connection { access.identify returned :bank }

// A pantry acts only under the name that it logged in with.
claim before State.set_window(pantry: name) inside talk.handle_connection { is_pantry(name) }
claim before State.grant(id: id) inside talk.handle_connection { is_pantry(id.0) }
claim before State.extend(id: id) inside talk.handle_connection { is_pantry(id.0) }
claim before State.release(id: id) inside talk.handle_connection { is_pantry(id.0) }
claim before State.acknowledge(id: id) inside talk.handle_connection { is_pantry(id.0) }

// Claims and notices are only listed or announced for the client that logged in.
claim before State.held_claims(caller: viewer) inside talk.handle_connection { is_client(viewer) }

claim before State.claims_changed(caller: viewer) inside talk.handle_connection {
  is_client(viewer)
}

claim before State.pending_notices(caller: viewer) inside talk.handle_connection {
  is_client(viewer)
}

claim before State.notices_changed(caller: viewer) inside talk.handle_connection {
  is_client(viewer)
}

// These read any pantry's claims and notices, so they're only for the log.
claim never uses State.pantries_with_claims except [warn_of_missing_pantries]
claim never uses State.pending_notice_count except [warn_of_missing_pantries]

spec fn is_client(caller: access.Caller) -> Bool {
  any access.identify returned found { found == caller }
}

spec fn is_pantry(name: terms.Name) -> Bool { is_client(:pantry(name)) }

// One recall or write-off can cancel a million claims, and it has to be saved whole.
const store_options = saved_state.Options { max_change_bytes: system.no_limit }

data Options is cli.Cli {
  listen: net.Address,  // where clients connect
}

// A pantry that has been renamed or removed can't be sent its notices. Only a claim leads to a
// notice, and no claim is forgotten, so the claims have every name.
fn warn_of_missing_pantries(tokens: config.Tokens) {
  for pantry in database.state().pantries_with_claims() {
    if tokens.has(pantry) { continue }
    count = database.state().pending_notice_count(pantry)
    noun = if count == 1 { "notice" } else { "notices" }
    saved: LogLine = "saved claims and {count} pending {noun}"
    Log.line("WARNING: the pantry {pantry} isn't in TOKENS, but has {saved}")
  }
}

fn serve(address: net.Address, tokens: config.Tokens) {
  has_listened = listener.serve(
    address.host,
    address.port,
    talk.options,
    port => Console.line("listening on {address.line_with_port(port)}"),
    connection => talk.handle_connection(edit connection, tokens),
    talk.send_goodbye,
    background: deadlines.run,
  )
  if not has_listened { tasks.quit(1) }
}

// The exit code is 2 for a bad setting, 3 if the data is in use, 4 if it's damaged, and 1 for any
// other failure.
fn main() {
  system.private_file_modes()  // so that this machine's other users can't read what it saves
  options = cli.read<Options>("pantry-server")
  tokens = access.read_tokens()
  roster = seats.Roster(talk.options.effective_max_connections())
  with saved_state.Store = database.open(store_options), seats.Seats = roster {
    warn_of_missing_pantries(tokens)
    database.upkeep().run(() => serve(options.listen, tokens))
  }
}
