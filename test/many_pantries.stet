// Has pantries take all of the built server's connections that they can, and checks that one
// can't shut out the rest, and that the bank still gets five.
import tasks
import ./real_server {
  Client, begin_login, connect, far_off, log_in, run_as, run_at_once, start_server, stop_server,
  try_to_log_in,
}

// Logs in on one connection after another, each under the name for its number, until one gets
// BYE full.
fn log_in_until_full(name: fn(Int) -> Text) -> List<Client> {
  var pantries = List<Client>()
  loop {
    var pantry = begin_login(name(pantries.size))
    reply = pantry.line()
    if reply == "BYE full" { return pantries }
    if not reply.starts_with("OK ") { panic("a login got {reply}") }
    pantries.push(pantry)
  }
}

fn check_room_for_bank(memory: Text?) {
  server = start_server(memory)
  run_as("bank", ["POST r 10 {far_off} pears"])
  var pantries = log_in_until_full(i => "pantry-{i / 50}")

  // Nor can silent connections keep the bank's places, once the listener has taken them in.
  _yet_to_log_in = List.filled_by(20, _ => connect())
  _ = tasks.sleep(1s)

  var desks = List.filled_by(5, _ => log_in("bank"))
  for edit desk in desks { desk.check("RECALL r mold", "OK") }

  // A place is free again as soon as the server has seen its connection close.
  _ = pantries.pop()
  var tries = 0
  while try_to_log_in("pantry-99") is none {
    tries += 1
    if tries == 100 { panic("a pantry's place wasn't freed") }
    _ = tasks.sleep(50ms)
  }

  run_at_once(edit pantries, ["PING"])
  run_at_once(edit desks, ["PING"])
  stop_server(server)
}

// One pantry keeps reconnecting, and never closes a connection.
fn check_runaway_pantry() {
  server = start_server()
  var clients = List<Client>()
  loop { clients.push(try_to_log_in("pantry-1") else break) }
  for name in ["bank", "pantry-2", "pantry-3"] { clients.push(log_in(name)) }
  run_at_once(edit clients, ["PING"])
  stop_server(server)
}

// 64M gives 102 places, and the pantries can have all but eight.
fn check_logins_when_full() {
  server = start_server(memory: "64M")
  var anns = List.filled_by(50, _ => log_in("ann"))
  var bos = log_in_until_full(_ => "bo")
  if bos.size != 44 { panic("bo got {bos.size} connections") }

  for (name, expected) in [
    ("ann", "ERR too_many_connections close one of your other connections first"),
    ("cy", "BYE full"),
    ("bank", "OK bank"),
  ] {
    var client = begin_login(name)
    client.check_line(expected)
  }

  run_at_once(edit anns, ["PING"])
  run_at_once(edit bos, ["PING"])
  stop_server(server)
}

fn main() {
  check_runaway_pantry()
  check_logins_when_full()
  check_room_for_bank(memory: "128M")
  check_room_for_bank(memory: none)  // Here the limit is on open files.
}
