// Starting and stopping the server. Like the tests in scenes/, which has a file for each other
// subject, these run the real main on a simulated network, disk and clock.
import sim
import tasks
import server/listener
import server/scenarios {
  checkpoint, run_command, send_sigterm, set_disk_fault, start, wait, write_bytes,
}
import ./clients {
  ask, exchange, greeting, hear, log_in, outcome, post, reconnect, with_notices, with_pallet,
  with_server,
}

with scenarios

// ## Starting

test "the server won't start without the bank's token, or with a name that it couldn't send" {
  tokens = each("ann:0123456789abcdef", "bank:0123456789abcdef,a/b:fedcba9876543210")
  scenarios.run(main, autostart: false, settings: ["TOKENS={tokens}"], () => {
    expect run_command("--listen 127.0.0.1:8090").exit_code == 2
  })
}

// Restarts the server with these pantries, and returns what it logs about TOKENS.
fn restart_with(pantries: [Text]) -> List<Text> {
  since = checkpoint()
  start(["TOKENS={clients.tokens_for(["bank"] + pantries)}"])
  since.log_lines().filter(line => line.contains("TOKENS"))
}

fn warning(pantry: Str, notices: Str) -> Text {
  "WARNING: the pantry {pantry} isn't in TOKENS, but has saved claims and {notices}"
}

test "a renamed pantry is warned of at startup, and gets its notice once its name is back" {
  with_notices(() => {
    notice: Text = "NOTICE ann p1 pending 4 mold"
    expect restart_with(["annie", "bo"]) == [warning("ann", "1 pending notice")]
    expect greeting("annie") == ["OK pantry annie none"]
    reconnect("bank")
    expect exchange("bank", "NOTICES\n").contains(notice)

    expect restart_with(["ann", "bo"]).is_empty()
    expect greeting("ann/2").last() == notice
  })
}

// What a pantry did about one pallet, before and after its recall.
type Dealing = nothing | released | held | collected | acknowledged

test "just the names that have left with claims are warned of, each with its pending notices" (
  pantries: [([Dealing; 2], Bool); 3],
) {
  // Each begins with the one before, so their rows are side by side.
  names: List<Text> = ["a", "a-", "a-a"]
  with_server(() => {
    _ = restart_with(names)
    reconnect("bank")
    for name in names { log_in(name) }
    for label in ["p0", "p1"] { post(label, 10, 24h) }
    var staying = List<Text>(), expected = List<Text>(), acks = List<(Text, Text)>()
    for i, (dealings, stays) in pantries {
      name = names[i]
      expect outcome(name, "WINDOW 60") == "OK"
      for n, dealing in dealings {
        if dealing is :nothing { continue }
        expect outcome(name, "CLAIM k{n} p{n} 1") == "OK"
        if dealing is :released { expect outcome(name, "RELEASE k{n}") == "OK" }
        if dealing is :released | :held { continue }
        expect outcome("bank", "PICKUP {name} k{n}") == "OK"
        if dealing is :acknowledged { acks.push((name, "ACK p{n}")) }
      }

      pending = dealings.count(it => it is :collected)
      if stays {
        staying.push(name)
      } else if dealings.any(it => it is not :nothing) {
        expected.push(warning(name, pending.with_noun("pending notice", "pending notices")))
      }
    }

    for label in ["p0", "p1"] { expect outcome("bank", "RECALL {label} mold") == "OK" }
    for (name, ack) in acks { expect outcome(name, ack) == "OK" }
    expect restart_with(staying) == expected
  })
}

// ## Stopping

test "a shutdown doesn't wait for an idle client" {
  with_server(() => {
    since = checkpoint()
    send_sigterm()
    expect since.exit_codes() == [0]
    expect checkpoint().at - since.at < 1000
    expect write_bytes("bank", "", 1s).bytes() == "BYE shutdown\n"
  })
}

test "a shutdown waits for a claim that has begun" {
  with_pallet(() => {
    set_disk_fault(:slow(1s))
    (reply, _) = tasks.all(
      () => ask("ann", "CLAIM k p1 4"),
      () => {
        wait(100ms)
        send_sigterm()
      },
    )
    expect reply.starts_with("OK k p1 4 ")
    expect "{reply}\n{hear("ann")}".trim_end().ends_with("\nBYE shutdown")
  })
}

test "a request that outlasts a shutdown isn't left without a word" {
  with_pallet(() => {
    (client, request) = each(("bank", "RECALL p1 mold"), ("ann", "CLAIM k p1 4"))
    set_disk_fault(:slow(1m))
    _ = exchange(client, "{request}\n")
    send_sigterm()
    told = hear(client).lines().first() else ""
    expect told.starts_with("ERR unsure ") or told == "BYE failed"
  })
}

// Ends its connections as the real server does, but can't finish any request.
fn serve_and_panic() -> u8 {
  _ = listener.serve(
    "127.0.0.1",
    8090,
    talk.options,
    _ => {},
    connection => {
      _ = connection.read_line(100)
      panic("this stands for a bug, or a lack of memory")
    },
    talk.send_goodbye,
  )
  0
}

test "a request that's stopped partway gets BYE failed" {
  sim.allow_panics(1)
  scenarios.run(serve_and_panic, () => { expect ask("anyone", "PING") == "BYE failed" })
}
