// These tests run the real main on a simulated network, disk and clock.
import sim
import tasks
import time
import server/listener
import server/scenarios {
  checkpoint, move_clock, run_command, send_sigterm, set_disk_fault, start, wait, write_bytes,
}
import ./clients {
  ask, available, exchange, far_off, granted_at, greeting, hear, log_in, outcome, post, reconnect,
  restart_after_power_loss, wait_until, with_notices, with_pallet, with_server,
}

with scenarios

// ## Starting and stopping

test "the server won't start without the bank's token, or with a name that it couldn't send" {
  tokens = each("ann:0123456789abcdef", "bank:0123456789abcdef,a/b:fedcba9876543210")
  scenarios.run(main, autostart: false, settings: ["TOKENS={tokens}"], () => {
    expect run_command("--listen 127.0.0.1:8090").exit_code == 2
  })
}

test "a shutdown doesn't wait for an idle client" {
  with_server(() => {
    since = checkpoint()
    send_sigterm()
    expect since.exit_codes() == [0]
    expect checkpoint().at - since.at < 1000
    expect write_bytes("bank", "", 1s).bytes() == "BYE shutdown\n"
  })
}

// ## Names that have left TOKENS

// Restarts the server with these pantries, and returns what it logs about TOKENS.
fn restart_with(pantries: [Text]) -> List<Text> {
  since = checkpoint()
  start(["TOKENS={clients.tokens_for(["bank"] + pantries)}"])
  since.log_lines().filter(line => line.contains("TOKENS"))
}

fn warning(pantry: Str, notices: Str) -> Text {
  "WARNING: the pantry {pantry} isn't in TOKENS, but has saved claims and {notices}"
}

test "a renamed pantry is warned of at startup, and gets its notice once its name is back" {
  with_notices(() => {
    notice: Text = "NOTICE ann p1 pending 4 mold"
    expect restart_with(["annie", "bo"]) == [warning("ann", "1 pending notice")]
    expect greeting("annie") == ["OK pantry annie none"]
    reconnect("bank")
    expect exchange("bank", "NOTICES\n").contains(notice)

    expect restart_with(["ann", "bo"]).is_empty()
    expect greeting("ann/2").last() == notice
  })
}

// What a pantry did about one pallet, before and after its recall.
type Dealing = nothing | released | held | collected | acknowledged

test "just the names that have left with claims are warned of, each with its pending notices" (
  pantries: [([Dealing; 2], Bool); 3],
) {
  // Each begins with the one before, so their rows are side by side.
  names: List<Text> = ["a", "a-", "a-a"]
  with_server(() => {
    _ = restart_with(names)
    reconnect("bank")
    for name in names { log_in(name) }
    for label in ["p0", "p1"] { post(label, 10, 24h) }
    var staying = List<Text>(), expected = List<Text>(), acks = List<(Text, Text)>()
    for i, (dealings, stays) in pantries {
      name = names[i]
      expect outcome(name, "WINDOW 60") == "OK"
      for n, dealing in dealings {
        if dealing is :nothing { continue }
        expect outcome(name, "CLAIM k{n} p{n} 1") == "OK"
        if dealing is :released { expect outcome(name, "RELEASE k{n}") == "OK" }
        if dealing is :released | :held { continue }
        expect outcome("bank", "PICKUP {name} k{n}") == "OK"
        if dealing is :acknowledged { acks.push((name, "ACK p{n}")) }
      }

      pending = dealings.count(it => it is :collected)
      if stays {
        staying.push(name)
      } else if dealings.any(it => it is not :nothing) {
        expected.push(warning(name, pending.with_noun("pending notice", "pending notices")))
      }
    }

    for label in ["p0", "p1"] { expect outcome("bank", "RECALL {label} mold") == "OK" }
    for (name, ack) in acks { expect outcome(name, ack) == "OK" }
    expect restart_with(staying) == expected
  })
}

// ## Failures

// This runs many times, each with a different fault inside `simulate`: a crash, a power loss, a
// full disk or a failed sync, at each write and sync in turn.
test "whatever fails, a confirmed claim is kept, and a resent one gets its cases once" {
  with_pallet(() => {
    // The goodbye for a shutdown or a panic may follow the reply, and isn't part of it.
    heard = simulate(() => ask("ann", "CLAIM k p1 4"))
    first = heard.trim_suffix("\nBYE shutdown").trim_suffix("\nBYE failed")
    restart_after_power_loss()

    left = available("p1")
    if first.starts_with("OK") { expect left == 6 }
    if first.starts_with("ERR try_later") { expect left == 10 }
    expect left == 6 or left == 10

    second = ask("ann", "CLAIM k p1 4")
    expect second.starts_with("OK k p1 4 ")
    if first.starts_with("OK") { expect second == first }
    expect available("p1") == 6
  })
}

test "whatever fails, a confirmed post is kept, and a resent one is offered once" {
  with_server(() => {
    first = simulate(() => outcome("bank", "POST p1 10 {far_off} pears"))
    restart_after_power_loss()

    if first == "OK" { expect available("p1") == 10 }
    if first == "try_later" { expect available("p1") is none }
    expect outcome("bank", "POST p1 10 {far_off} pears") == "OK"
    expect available("p1") == 10
  })
}

test "whatever fails, a confirmed extension is kept, and a resent one adds no more time" {
  with_pallet(() => {
    granted = granted_at("ann", "CLAIM k p1 4", window: 30m)
    first = simulate(() => outcome("ann", "EXTEND k 60"))
    restart_after_power_loss()

    original = "OK k p1 4 {time.format(granted + 30m)}"
    extended = "OK k p1 4 {time.format(granted + 60m)}"
    found = ask("ann", "CLAIM k p1 4")
    if first == "OK" { expect found == extended }
    if first == "try_later" { expect found == original }
    expect found == extended or found == original

    expect ask("ann", "EXTEND k 60") == extended
    wait_until(granted + 59m)
    expect ask("bank", "PICKUP ann k") == extended
  })
}

test "whatever fails, a resent release puts its cases back once" {
  with_pallet(() => {
    for pantry in ["ann", "bo"] { expect outcome(pantry, "CLAIM k p1 4") == "OK" }
    first = simulate(() => outcome("ann", "RELEASE k"))
    restart_after_power_loss()

    second = outcome("ann", "RELEASE k")
    expect second == "released" or (second == "OK" and first != "OK")
    expect available("p1") == 6
  })
}

test "whatever fails, a claim is handed over once, and its cases don't go back on offer" {
  with_pallet(() => {
    expect outcome("ann", "CLAIM k p1 4") == "OK"
    first = simulate(() => outcome("bank", "PICKUP ann k"))
    restart_after_power_loss()

    second = outcome("bank", "PICKUP ann k")
    if first == "OK" { expect second == "collected" }
    if first == "try_later" { expect second == "OK" }
    expect second is "OK" | "collected"

    move_clock(1h)
    wait(5s)
    expect available("p1") == 6
  })
}

test "whatever fails, a write-off is whole or absent, and a resent one is taken once" {
  with_pallet(() => {
    expect outcome("ann", "CLAIM k p1 4") == "OK"
    first = simulate(() => outcome("bank", "WRITEOFF w p1 7"))
    restart_after_power_loss()

    found = (outcome("ann", "CLAIM k p1 4"), available("p1") else panic("p1 is listed"))
    if first == "OK" { expect found is ("cancelled", 3) }
    if first == "try_later" { expect found is ("OK", 6) }
    expect found is ("cancelled", 3) | ("OK", 6)

    expect outcome("bank", "WRITEOFF w p1 7") == "OK"
    expect available("p1") == 3
  })
}

test "whatever fails, a recall is whole or absent, and a confirmed one is kept with its notice" {
  with_pallet(() => {
    for pantry in ["ann", "bo"] { expect outcome(pantry, "CLAIM k p1 4") == "OK" }
    expect outcome("bank", "PICKUP ann k") == "OK"
    first = simulate(() => outcome("bank", "RECALL p1 mold"))
    restart_after_power_loss()

    notice = "NOTICE ann p1 pending 4 mold"
    found = (available("p1") is none, outcome("bo", "CLAIM k p1 4"), greeting("ann/2").has(notice))
    if first == "OK" { expect found is (true, "cancelled", true) }
    if first == "try_later" { expect found is (false, "OK", false) }
    expect found is (true, "cancelled", true) | (false, "OK", false)

    expect outcome("bank", "RECALL p1 mold") == "OK"
    expect greeting("ann/3").last() == notice
  })
}

test "whatever fails, a new reason reaches every notice or none, and a confirmed one is kept" {
  with_notices(() => {
    expect outcome("ann", "ACK p1") == "OK"
    first = simulate(() => outcome("bank", "RECALL p1 glass"))
    restart_after_power_loss()

    found = (greeting("ann/2").last() else "", greeting("bo/2").last() else "")
    is_new = found is ("NOTICE ann p1 pending 4 glass", "NOTICE bo p1 pending 4 glass")
    expect is_new or found is ("OK pantry ann 30", "NOTICE bo p1 pending 4 mold")
    if first == "OK" { expect is_new }
    if first == "try_later" { expect not is_new }
    expect outcome("bank", "RECALL p1 mold") == if is_new { "superseded" } else { "OK" }
  })
}

test "whatever fails, a notice stays pending until its acknowledgment is saved" {
  with_pallet(() => {
    expect outcome("ann", "CLAIM k p1 4") == "OK"
    for request in ["PICKUP ann k", "RECALL p1 mold"] { expect outcome("bank", request) == "OK" }
    first = simulate(() => outcome("ann", "ACK p1"))
    restart_after_power_loss()

    is_pending = greeting("ann/2").has("NOTICE ann p1 pending 4 mold")
    if first == "OK" { expect not is_pending }
    if first == "try_later" { expect is_pending }
    expect outcome("ann", "ACK p1") == "OK"
    expect greeting("ann/3") == ["OK pantry ann 30"]
  })
}

test "a resent write-off or recall is confirmed even while the disk is full" {
  with_pallet(() => {
    requests = ["WRITEOFF w p1 1", "RECALL p1 mold"]
    for request in requests { expect outcome("bank", request) == "OK" }
    set_disk_fault(:full)
    expect outcome("bank", "POST p2 1 {far_off} pears") == "try_later"
    for request in requests { expect outcome("bank", request) == "OK" }
  })
}

test "a claim that isn't on disk yet is neither announced nor confirmed to its repeat" {
  with_pallet(() => {
    for connection in ["ann/2", "cy"] { log_in(connection) }
    _ = hear("ann")
    set_disk_fault(:slow(8s))
    for ann in ["ann", "ann/2"] { expect exchange(ann, "CLAIM k p1 4\n") == "" }
    expect hear("cy") == ""
  })
}

test "an extension that isn't on disk yet is neither announced nor confirmed to its repeat" {
  with_pallet(() => {
    expect outcome("ann", "CLAIM k p1 4") == "OK"
    for connection in ["ann/2", "bank/2"] { log_in(connection) }
    _ = hear("ann")
    set_disk_fault(:slow(8s))
    for ann in ["ann", "ann/2"] { expect exchange(ann, "EXTEND k 60\n") == "" }
    expect hear("bank/2") == ""
  })
}

test "a claim that can't be saved takes nothing, and works once there's room" {
  with_pallet(() => {
    set_disk_fault(:full)
    expect outcome("ann", "CLAIM k p1 4") == "try_later"
    expect available("p1") == 10
    set_disk_fault(:ok)
    expect outcome("ann", "CLAIM k p1 4") == "OK"
    expect available("p1") == 6
  })
}

test "a shutdown waits for a claim that has begun" {
  with_pallet(() => {
    set_disk_fault(:slow(1s))
    (reply, _) = tasks.all(
      () => ask("ann", "CLAIM k p1 4"),
      () => {
        wait(100ms)
        send_sigterm()
      },
    )
    expect reply.starts_with("OK k p1 4 ")
    expect "{reply}\n{hear("ann")}".trim_end().ends_with("\nBYE shutdown")
  })
}

test "a request that outlasts a shutdown isn't left without a word" {
  with_pallet(() => {
    (client, request) = each(("bank", "RECALL p1 mold"), ("ann", "CLAIM k p1 4"))
    set_disk_fault(:slow(1m))
    _ = exchange(client, "{request}\n")
    send_sigterm()
    told = hear(client).lines().first() else ""
    expect told.starts_with("ERR unsure ") or told == "BYE failed"
  })
}

// Ends its connections as the real server does, but can't finish any request.
fn serve_and_panic() -> u8 {
  _ = listener.serve(
    "127.0.0.1",
    8090,
    talk.options,
    _ => {},
    connection => {
      _ = connection.read_line(100)
      panic("this stands for a bug, or a lack of memory")
    },
    talk.send_goodbye,
  )
  0
}

test "a request that's stopped partway gets BYE failed" {
  sim.allow_panics(1)
  scenarios.run(serve_and_panic, () => { expect ask("anyone", "PING") == "BYE failed" })
}
