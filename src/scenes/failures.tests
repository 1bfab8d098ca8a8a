// What's kept, and what clients are told, when the server crashes or its disk fails.
import time
import server/scenarios { move_clock, set_disk_fault, wait }
import ../clients {
  ask, available, collect, exchange, far_off, granted_at, greeting, hear, log_in, outcome,
  restart_after_power_loss, wait_until, with_notices, with_pallet, with_server,
}

with scenarios

// ## Any fault, at any step
// Each of these tests runs many times, with a different fault inside `simulate`: a crash, a power
// loss, a full disk or a failed sync, at each write and sync in turn.

test "whatever fails, a confirmed claim is kept, and a resent one gets its cases once" {
  with_pallet(() => {
    // The goodbye for a shutdown or a panic may follow the reply, and isn't part of it.
    heard = simulate(() => ask("ann", "CLAIM k p1 4"))
    first = heard.trim_suffix("\nBYE shutdown").trim_suffix("\nBYE failed")
    restart_after_power_loss()

    left = available("p1")
    if first.starts_with("OK") { expect left == 6 }
    if first.starts_with("ERR try_later") { expect left == 10 }
    expect left == 6 or left == 10

    second = ask("ann", "CLAIM k p1 4")
    expect second.starts_with("OK k p1 4 ")
    if first.starts_with("OK") { expect second == first }
    expect available("p1") == 6
  })
}

test "whatever fails, a confirmed post is kept, and a resent one is offered once" {
  with_server(() => {
    first = simulate(() => outcome("bank", "POST p1 10 {far_off} pears"))
    restart_after_power_loss()

    if first == "OK" { expect available("p1") == 10 }
    if first == "try_later" { expect available("p1") is none }
    expect outcome("bank", "POST p1 10 {far_off} pears") == "OK"
    expect available("p1") == 10
  })
}

test "whatever fails, a confirmed extension is kept, and a resent one adds no more time" {
  with_pallet(() => {
    granted = granted_at("ann", "CLAIM k p1 4", window: 30m)
    first = simulate(() => outcome("ann", "EXTEND k 60"))
    restart_after_power_loss()

    original = "OK k p1 4 {time.format(granted + 30m)}"
    extended = "OK k p1 4 {time.format(granted + 60m)}"
    found = ask("ann", "CLAIM k p1 4")
    if first == "OK" { expect found == extended }
    if first == "try_later" { expect found == original }
    expect found == extended or found == original

    expect ask("ann", "EXTEND k 60") == extended
    wait_until(granted + 59m)
    expect ask("bank", "PICKUP ann k") == extended
  })
}

test "whatever fails, a resent release puts its cases back once" {
  with_pallet(() => {
    for pantry in ["ann", "bo"] { expect outcome(pantry, "CLAIM k p1 4") == "OK" }
    first = simulate(() => outcome("ann", "RELEASE k"))
    restart_after_power_loss()

    second = outcome("ann", "RELEASE k")
    expect second == "released" or (second == "OK" and first != "OK")
    expect available("p1") == 6
  })
}

test "whatever fails, a claim is handed over once, and its cases don't go back on offer" {
  with_pallet(() => {
    expect outcome("ann", "CLAIM k p1 4") == "OK"
    first = simulate(() => outcome("bank", "PICKUP ann k"))
    restart_after_power_loss()

    second = outcome("bank", "PICKUP ann k")
    if first == "OK" { expect second == "collected" }
    if first == "try_later" { expect second == "OK" }
    expect second is "OK" | "collected"

    move_clock(1h)
    wait(5s)
    expect available("p1") == 6
  })
}

test "whatever fails, a write-off is whole or absent, and a resent one is taken once" {
  with_pallet(() => {
    expect outcome("ann", "CLAIM k p1 4") == "OK"
    first = simulate(() => outcome("bank", "WRITEOFF w p1 7"))
    restart_after_power_loss()

    found = (outcome("ann", "CLAIM k p1 4"), available("p1") else panic("p1 is listed"))
    if first == "OK" { expect found is ("cancelled", 3) }
    if first == "try_later" { expect found is ("OK", 6) }
    expect found is ("cancelled", 3) | ("OK", 6)

    expect outcome("bank", "WRITEOFF w p1 7") == "OK"
    expect available("p1") == 3
  })
}

test "whatever fails, a recall is whole or absent, and a confirmed one is kept with its notice" {
  with_pallet(() => {
    for pantry in ["ann", "bo"] { expect outcome(pantry, "CLAIM k p1 4") == "OK" }
    expect outcome("bank", "PICKUP ann k") == "OK"
    first = simulate(() => outcome("bank", "RECALL p1 mold"))
    restart_after_power_loss()

    notice = "NOTICE ann p1 pending 4 mold"
    found = (available("p1") is none, outcome("bo", "CLAIM k p1 4"), greeting("ann/2").has(notice))
    if first == "OK" { expect found is (true, "cancelled", true) }
    if first == "try_later" { expect found is (false, "OK", false) }
    expect found is (true, "cancelled", true) | (false, "OK", false)

    expect outcome("bank", "RECALL p1 mold") == "OK"
    expect greeting("ann/3").last() == notice
  })
}

test "whatever fails, a new reason reaches every notice or none, and a confirmed one is kept" {
  with_notices(() => {
    expect outcome("ann", "ACK p1") == "OK"
    first = simulate(() => outcome("bank", "RECALL p1 glass"))
    restart_after_power_loss()

    found = (greeting("ann/2").last() else "", greeting("bo/2").last() else "")
    is_new = found is ("NOTICE ann p1 pending 4 glass", "NOTICE bo p1 pending 4 glass")
    expect is_new or found is ("OK pantry ann 30", "NOTICE bo p1 pending 4 mold")
    if first == "OK" { expect is_new }
    if first == "try_later" { expect not is_new }
    expect outcome("bank", "RECALL p1 mold") == if is_new { "superseded" } else { "OK" }
  })
}

test "whatever fails, a notice stays pending until its acknowledgment is saved" {
  with_pallet(() => {
    collect("ann", "k", "p1", 4)
    expect outcome("bank", "RECALL p1 mold") == "OK"
    first = simulate(() => outcome("ann", "ACK p1"))
    restart_after_power_loss()

    is_pending = greeting("ann/2").has("NOTICE ann p1 pending 4 mold")
    if first == "OK" { expect not is_pending }
    if first == "try_later" { expect is_pending }
    expect outcome("ann", "ACK p1") == "OK"
    expect greeting("ann/3") == ["OK pantry ann 30"]
  })
}

// ## A full or slow disk

test "a resent write-off or recall is confirmed even while the disk is full" {
  with_pallet(() => {
    requests = ["WRITEOFF w p1 1", "RECALL p1 mold"]
    for request in requests { expect outcome("bank", request) == "OK" }
    set_disk_fault(:full)
    expect outcome("bank", "POST p2 1 {far_off} pears") == "try_later"
    for request in requests { expect outcome("bank", request) == "OK" }
  })
}

test "a claim that isn't on disk yet is neither announced nor confirmed to its repeat" {
  with_pallet(() => {
    for connection in ["ann/2", "cy"] { log_in(connection) }
    _ = hear("ann")
    set_disk_fault(:slow(8s))
    for ann in ["ann", "ann/2"] { expect exchange(ann, "CLAIM k p1 4\n") == "" }
    expect hear("cy") == ""
  })
}

test "an extension that isn't on disk yet is neither announced nor confirmed to its repeat" {
  with_pallet(() => {
    expect outcome("ann", "CLAIM k p1 4") == "OK"
    for connection in ["ann/2", "bank/2"] { log_in(connection) }
    _ = hear("ann")
    set_disk_fault(:slow(8s))
    for ann in ["ann", "ann/2"] { expect exchange(ann, "EXTEND k 60\n") == "" }
    expect hear("bank/2") == ""
  })
}

test "a claim that can't be saved takes nothing, and works once there's room" {
  with_pallet(() => {
    set_disk_fault(:full)
    expect outcome("ann", "CLAIM k p1 4") == "try_later"
    expect available("p1") == 10
    set_disk_fault(:ok)
    expect outcome("ann", "CLAIM k p1 4") == "OK"
    expect available("p1") == 6
  })
}
