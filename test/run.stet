// Checks the built server on real sockets and a real disk, with many clients and the largest lines.
import time
import ./real_server {
  ask_at_once, crash_and_restart, far_off, log_in, log_in_pantries, pantry_count, run_as,
  run_at_once, start_server, stop_server,
}

// ## Many pantries at once

// Every pantry declares a window, and they all send this request at once. Returns their replies.
fn rush(request: Str) -> List<Text> {
  var pantries = log_in_pantries(pantry_count)
  run_at_once(edit pantries, ["WINDOW 60"])
  ask_at_once(edit pantries, [request])
}

fn deadline(reply: Str) -> Moment {
  time.parse(reply.cut_last(' ').1 else "") else panic("{reply} has no deadline")
}

// Each pantry's claim of an hour was extended to a week, and was resent after a crash.
fn check_extensions(grants: [Text], extensions: [Text], resent: [Text]) {
  for i, grant in grants {
    if grant.starts_with("OK ") {
      if deadline(extensions[i]) - deadline(grant) != 167h { panic("an extension is wrong") }
      if resent[i] != extensions[i] { panic("an extension was lost") }
    } else if not extensions[i].starts_with("ERR no_such_claim ") {
      panic("a refused claim was extended")
    }
  }
}

// There are cases for half of the pantries, and one over. The server crashes after their claims,
// and again after their extensions.
fn check_rush() {
  var server = start_server()
  var watcher = log_in("pantry-0")
  run_as("bank", ["POST rush 301 {far_off} pears"])

  grants = rush("CLAIM k rush 3")
  if grants.count(reply => reply.starts_with("OK k rush 3 ")) != 100 { panic("wrong grants") }
  if grants.count(reply => reply.starts_with("ERR not_enough ")) != 100 { panic("wrong refusals") }
  one_left: Text = "PALLET rush open 1 301 {far_off} pears"
  while watcher.line() != one_left {}

  server = crash_and_restart(server)
  if rush("CLAIM k rush 3") != grants { panic("a resent claim got a different reply") }
  extensions = rush("EXTEND k 10080")

  server = crash_and_restart(server)
  check_extensions(grants, extensions, resent: rush("CLAIM k rush 3"))
  var pantry = log_in("pantry-0")
  if pantry.listing("LIST") != [one_left] { panic("the count is wrong") }
  stop_server(server)
}

// ## The longest lines

const longest_contents = "x".repeat(500)

// Posts 5,000 pallets whose lines are as long as they can be, and returns their labels in order.
fn post_largest_pallets() -> List<Text> {
  labels = List.filled_by(5_000, i => i.zero_pad(64))
  run_as("bank", labels.map(label => "POST {label} 1000000 {far_off} {longest_contents}"))
  labels
}

fn check_largest_listing() {
  server = start_server()
  labels = post_largest_pallets()
  expected = labels.map(label => "PALLET {label} open 1000000 1000000 {far_off} {longest_contents}")
  var pantry = log_in("pantry-0")
  if pantry.listing("LIST") != expected { panic("LIST is wrong") }
  stop_server(server)
}

// One pantry collects each pallet, and they're all recalled with the longest reason.
fn check_largest_login() {
  server = start_server()
  labels = post_largest_pallets()
  reason = "y".repeat(500)
  run_as("pantry-0", ["WINDOW 60"] + labels.map(label => "CLAIM {label} {label} 1000000"))
  run_as("bank", labels.map(label => "PICKUP pantry-0 {label}"))
  run_as("bank", labels.map(label => "RECALL {label} {reason}"))

  var pantry = log_in("pantry-0")
  for label in labels {
    pantry.check_line("PALLET {label} recalled 0 1000000 {far_off} {longest_contents}")
    pantry.check_line("NOTICE pantry-0 {label} pending 1000000 {reason}")
  }

  if not pantry.listing("ACK {labels[0]}").is_empty() { panic("the notices didn't end") }
  stop_server(server)
}

fn main() {
  check_rush()
  check_largest_listing()
  check_largest_login()
}
