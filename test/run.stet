// Checks the built server on real sockets and a real disk, with many clients and the largest lines.
import time
import ./real_server {
  Client, crash_and_restart, far_off, log_in, log_in_pantries, pantry_count, start_server,
  stop_server, try_to_log_in,
}

const pallet_count = 5_000

// Every pantry declares a window and sends this request, all at once. Returns their replies to it.
fn rush(request: Str) -> List<Text> {
  var pantries = log_in_pantries(pantry_count), replies = List<Text>()
  for pantry in pantries { pantry.send("WINDOW 60\n{request}") }
  for edit pantry in pantries {
    if pantry.reply() != "OK" { panic("a window was refused") }
    replies.push(pantry.reply())
  }

  replies
}

fn deadline(reply: Str) -> Moment {
  time.parse(reply.cut_last(' ').1 else "") else panic("{reply} has no deadline")
}

// Each pantry's claim of an hour was extended to a week, and was resent after a crash.
fn check_extensions(grants: [Text], extensions: [Text], resent: [Text]) {
  for i, grant in grants {
    if grant.starts_with("OK ") {
      if deadline(extensions[i]) - deadline(grant) != 167h { panic("an extension is wrong") }
      if resent[i] != extensions[i] { panic("an extension was lost") }
    } else if not extensions[i].starts_with("ERR no_such_claim ") {
      panic("a refused claim was extended")
    }
  }
}

fn check_largest_listing() {
  var bank = log_in("bank")
  labels = List.filled_by(pallet_count, i => i.zero_pad(64))
  contents = "x".repeat(500)
  for label in labels {
    bank.send("POST {label} 1000000 {far_off} {contents}")
    if bank.reply() != "OK" { panic("a post was refused") }
  }

  var pantry = log_in("pantry-0")
  pantry.send("LIST")
  for label in labels {
    if pantry.line() != "PALLET {label} open 1000000 1000000 {far_off} {contents}" {
      panic("LIST is wrong")
    }
  }

  if pantry.line() != "PALLET rush open 1 301 {far_off} pears" { panic("the count is wrong") }
  if pantry.line() != "OK" { panic("LIST didn't end") }
}

// One pantry collects from each of those pallets, and they're all recalled with the longest reason.
fn check_largest_login() {
  labels = List.filled_by(pallet_count, i => i.zero_pad(64))
  (contents, reason) = ("x".repeat(500), "y".repeat(500))
  var pantry = log_in("pantry-4")
  pantry.run_all(labels.map(label => "CLAIM {label} {label} 1000000"))
  var bank = log_in("bank")
  bank.run_all(labels.map(label => "PICKUP pantry-4 {label}"))
  bank.run_all(labels.map(label => "RECALL {label} {reason}"))

  var returning = log_in("pantry-4")
  for label in labels {
    if returning.line() != "PALLET {label} recalled 0 1000000 {far_off} {contents}"
        or returning.line() != "NOTICE pantry-4 {label} pending 1000000 {reason}" {
      panic("the notices are wrong")
    }
  }

  returning.send("ACK {labels[0]}")
  if returning.line() != "OK" { panic("the notices didn't end") }
}

// One pantry keeps reconnecting, and never closes a connection.
fn check_runaway_pantry() {
  var clients = List<Client>()
  loop { clients.push(try_to_log_in("pantry-1") else break) }
  for name in ["bank", "pantry-2", "pantry-3"] { clients.push(log_in(name)) }
  for edit client in clients {
    client.send("PING")
    if client.reply() != "OK" { panic("a client that had logged in wasn't served") }
  }
}

fn main() {
  first_server = start_server()
  var bank = log_in("bank"), watcher = log_in("pantry-0")
  bank.send("POST rush 301 {far_off} pears")
  if bank.reply() != "OK" { panic("a post was refused") }

  replies = rush("CLAIM k rush 3")
  if replies.count(reply => reply.starts_with("OK k rush 3 ")) != 100 { panic("wrong grants") }
  if replies.count(reply => reply.starts_with("ERR not_enough ")) != 100 { panic("wrong refusals") }
  while watcher.line() != "PALLET rush open 1 301 {far_off} pears" {}

  second_server = crash_and_restart(first_server)
  if rush("CLAIM k rush 3") != replies { panic("a resent claim got a different reply") }

  extensions = rush("EXTEND k 10080")
  server = crash_and_restart(second_server)
  check_extensions(replies, extensions, resent: rush("CLAIM k rush 3"))

  check_largest_listing()
  check_largest_login()
  check_runaway_pantry()
  stop_server(server)
}
