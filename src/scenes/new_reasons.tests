// Recalling a pallet again, for another reason.
import tasks
import server/scenarios { kill }
import ../clients {
  ask, collect, everyones_news, expect_no_news, far_off, greeting, headlines, log_in, outcome, post,
  run_all, start_and_reconnect, with_everyone, with_notices,
}

with scenarios

// Ann has collected 3 of p5's 10 cases and Cy 2. It has been recalled for torn boxes, which only
// Ann has acknowledged. She and Bo also have pending notices about p1, which should stay as they
// are.
fn with_torn_boxes(scenario: fn()) {
  with_everyone(() => {
    run_all("bank", ["POST p1 20 {far_off} pears", "POST p5 10 {far_off} cheese"])
    for pantry in ["ann", "bo"] { collect(pantry, "k", "p1", 7) }
    collect("ann", "a5", "p5", 3)
    collect("cy", "c5", "p5", 2)
    run_all("bank", ["RECALL p1 mold", "RECALL p5 torn boxes"])
    expect outcome("ann", "ACK p5") == "OK"
    _ = everyones_news()
    scenario()
  })
}

test "a new reason makes all of a pallet's notices pending, and there's no other news" {
  with_torn_boxes(() => {
    expect ask("bank", "RECALL p5 listeria") == "OK"
    to_ann: Text = "NOTICE ann p5 pending 3 listeria"
    to_cy: Text = "NOTICE cy p5 pending 2 listeria"
    expect everyones_news() == [[to_ann, to_cy], [to_ann], [], [to_cy]]
  })
}

test "a resent recall changes no notice, even after a crash, and a replaced reason is refused" {
  with_torn_boxes(() => {
    expect outcome("bank", "RECALL p5 listeria") == "OK"
    expect outcome("ann", "ACK p5") == "OK"
    kill()
    start_and_reconnect(["bank", "bank/2", "ann/2", "bo/2", "cy/2"])

    expect outcome("bank", "RECALL p5 listeria") == "OK"
    expect outcome("bank", "RECALL p5 {each("torn boxes", "torn   boxes ")}") == "superseded"
    expect_no_news()
    expect greeting("cy/3")[1..]
      == ["PALLET p5 recalled 5 10 {far_off} cheese", "NOTICE cy p5 pending 2 listeria"]
    expect greeting("ann/3")[1..]
      == ["PALLET p1 recalled 6 20 {far_off} pears", "NOTICE ann p1 pending 7 mold"]
  })
}

test "a reason's case matters, and each pallet has its own replaced reasons" {
  with_everyone(() => {
    for label in ["p10", "p11"] {
      post(label, 5, 2h)
      collect("ann", label, label, 2)
    }

    for (label, reason) in [("p10", "mold"), ("p10", "Mold"), ("p11", "Mold"), ("p11", "mold")] {
      expect ask("bank", "RECALL {label} {reason}") == "OK"
      expect headlines("ann/2").last() == "NOTICE ann {label} pending 2 {reason}"
    }

    for request in ["RECALL p10 mold", "RECALL p11 Mold"] {
      expect ask("bank", request) == "ERR superseded that reason has been replaced by a later one"
    }

    expect greeting("ann/3").filter(line => line.starts_with("NOTICE "))
      == ["NOTICE ann p10 pending 2 Mold", "NOTICE ann p11 pending 2 mold"]
  })
}

test "with nothing collected, a repeated recall is confirmed whatever its reason, and isn't news" {
  with_everyone(() => {
    for request in ["POST p6 4 {far_off} eggs", "RECALL p6 cracked"] {
      expect ask("bank", request) == "OK"
    }

    _ = everyones_news()
    for reason in ["salmonella", "cracked"] { expect ask("bank", "RECALL p6 {reason}") == "OK" }
    expect_no_news()
  })
}

test "when a new reason races a late resend and an acknowledgment, the pantries hear the new one" {
  with_notices(() => {
    for connection in ["bank/2", "ann/2"] { log_in(connection) }
    requests = [("bank", "RECALL p1 glass"), ("bank/2", "RECALL p1 mold"), ("ann", "ACK p1")]
    replies = simulate(only: [], () => tasks.map(requests, ((who, line)) => outcome(who, line)))

    expect replies.join(" ") is "OK OK OK" | "OK superseded OK"
    expect greeting("bo/2").last() == "NOTICE bo p1 pending 4 glass"
    heard = headlines("ann/2").last() else ""
    expect heard is "NOTICE ann p1 pending 4 glass" | "NOTICE ann p1 done 4 glass"
  })
}
