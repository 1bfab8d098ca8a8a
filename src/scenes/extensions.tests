// Extending a claim when its driver is late.
import tasks
import time
import server/scenarios { kill, set_disk_fault, wait }
import ../clients {
  ask, available, collect, everyones_news, exchange, expect_no_news, far_off, granted_at, greeting,
  hear, listed, log_in, outcome, run_all, start_and_reconnect, wait_until, with_everyone,
  with_pallet,
}

with scenarios

// Ann holds a4, for 4 of p4's 10 cases, and has extended it from 60 minutes to 90. The scenario is
// told when it was granted.
fn with_extended_claim(scenario: fn(Moment)) {
  with_everyone(() => {
    expect outcome("bank", "POST p4 10 {far_off} plums") == "OK"
    granted = granted_at("ann", "CLAIM a4 p4 4", window: 60m)
    expect outcome("ann", "EXTEND a4 90") == "OK"
    _ = everyones_news()
    scenario(granted)
  })
}

test "an extension moves the deadline, which only its pantry and the bank hear of" {
  with_everyone(() => {
    expect outcome("bank", "POST p4 10 {far_off} plums") == "OK"
    granted = granted_at("ann", "CLAIM a4 p4 4", window: 60m)
    _ = everyones_news()

    wait_until(granted + 10s)
    deadline = time.format(granted + 90m)
    expect ask("ann", "EXTEND a4 90") == "OK a4 p4 4 {deadline}"
    for watcher in ["ann/2", "bank/2"] {
      expect hear(watcher) == "CLAIM ann a4 held p4 4 {deadline}"
    }

    for watcher in ["bo/2", "cy/2"] { expect hear(watcher) == "" }
    expect available("p4") == 6
  })
}

test "an extension is counted from the grant, so only a longer trip adds time" {
  with_extended_claim(granted => {
    for request in ["EXTEND a4 90", "EXTEND a4 30", "CLAIM a4 p4 4"] {
      expect ask("ann", request) == "OK a4 p4 4 {time.format(granted + 90m)}"
    }

    expect_no_news()

    deadline = time.format(granted + 120m)
    expect ask("ann", "EXTEND a4 120") == "OK a4 p4 4 {deadline}"
    expect greeting("ann/3") == ["OK pantry ann 60"]
    expect exchange("ann/3", "CLAIMS\n") == "CLAIM ann a4 held p4 4 {deadline}\nOK"
  })
}

test "only its pantry can extend a claim, and only while it's held" {
  with_extended_claim(granted => {
    // On another pallet, one claim is collected and one is cancelled, and then it's recalled.
    expect outcome("bank", "POST p1 10 {far_off} pears") == "OK"
    collect("ann", "a1", "p1", 6)
    expect outcome("cy", "CLAIM c1 p1 4") == "OK"
    run_all("bank", ["WRITEOFF w p1 1", "RECALL p1 mold"])
    _ = everyones_news()

    for request in ["EXTEND a4", "EXTEND a4 0", "EXTEND a4 10081"] {
      expect outcome("ann", request) == "bad_request"
    }

    expect outcome("ann", "EXTEND a1 {each(90, 1)}") == "collected"
    expect outcome("cy", "EXTEND a4 200") == "no_such_claim"
    expect outcome("cy", "EXTEND c1 90") == "cancelled"
    expect outcome("bank", "EXTEND a4 200") == "forbidden"
    expect_no_news()
    expect ask("ann", "CLAIM a4 p4 4") == "OK a4 p4 4 {time.format(granted + 90m)}"

    expect outcome("ann", "RELEASE a4") == "OK"
    expect outcome("ann", "EXTEND a4 200") == "released"
  })
}

test "after a crash, an extended claim outlasts its window, and one that wasn't extended lapses" {
  with_pallet(() => {
    expect outcome("bo", "WINDOW 1") == "OK"
    granted = granted_at("bo", "CLAIM b4 p1 2", window: 1m)
    run_all("bo", ["CLAIM b5 p1 1", "EXTEND b4 3"])
    kill()
    start_and_reconnect(["bank", "bo"])

    wait_until(granted + 90s)
    expect outcome("bo", "EXTEND b5 3") == "lapsed"
    expect ask("bank", "PICKUP bo b4") == "OK b4 p1 2 {time.format(granted + 3m)}"
    expect available("p1") == 8
  })
}

test "an extension doesn't make its claim the next to be cancelled, even after a crash" {
  with_extended_claim(_ => {
    kill()
    start_and_reconnect(["bank", "ann", "cy"])
    expect outcome("cy", "CLAIM c4 p4 6") == "OK"
    expect outcome("ann", "EXTEND a4 150") == "OK"

    expect ask("bank", "WRITEOFF w5 p4 3") == "OK"
    expect outcome("cy", "CLAIM c4 p4 6") == "cancelled"
    expect listed("bank/3", "CLAIMS", word: 2) == ["a4"]
    expect available("p4") == 3
  })
}

test "an extended claim that nobody picks up lapses at its new deadline" {
  with_everyone(() => {
    expect outcome("bank", "POST p4 10 {far_off} plums") == "OK"
    expect outcome("bo", "WINDOW 1") == "OK"
    granted = granted_at("bo", "CLAIM b6 p4 1", window: 1m)
    expect outcome("bo", "EXTEND b6 2") == "OK"
    wait_until(granted + 90s)
    expect listed("bo/3", "CLAIMS", word: 2) == ["b6"]
    _ = everyones_news()

    wait_until(granted + 2m - 2s)
    expect_no_news()
    wait_until(granted + 2m)
    (lapsed, count) = ("CLAIM bo b6 lapsed p4 1", "PALLET p4 open 10 10 {far_off} plums")
    expect everyones_news() == [[lapsed, count], [count], [lapsed, count], [count]]
  })
}

test "an extension is refused, with the reason, if the food wouldn't last the longer trip" {
  with_pallet(() => {
    first = ask("ann", "CLAIM k p1 4")
    wait(20m)
    expect ask("ann", "EXTEND k 120")
      == "ERR shelf_life the food expires 119m59s after the claim was granted, and your trip takes "
        + "120m00s"
    expect ask("ann", "CLAIM k p1 4") == first
    expect outcome("ann", "EXTEND k 119") == "OK"
  })
}

test "when extensions arrive at once, the longest trip wins, and they don't add up" {
  with_pallet(() => {
    granted = granted_at("ann", "CLAIM k p1 4", window: 30m)
    requests = [("ann", 50), ("ann/2", 50), ("ann/3", 40)]
    for ann in ["ann/2", "ann/3"] { log_in(ann) }
    replies = simulate(only: [], () => {
      tasks.map(requests, ((ann, minutes)) => ask(ann, "EXTEND k {minutes}"))
    })

    longest = "OK k p1 4 {time.format(granted + 50m)}"
    expect replies[0] == longest and replies[1] == longest
    expect replies[2] == longest or replies[2] == "OK k p1 4 {time.format(granted + 40m)}"
    expect ask("ann", "CLAIM k p1 4") == longest
  })
}

test "when an extension races the end of its claim, the claim stays ended" {
  with_pallet(() => {
    expect outcome("ann", "CLAIM k p1 4") == "OK"
    log_in("ann/2")
    (rival, request, ending) = each(
      ("ann/2", "RELEASE k", "released"),
      ("bank", "PICKUP ann k", "collected"),
      ("bank", "WRITEOFF w p1 7", "cancelled"),
      ("bank", "RECALL p1 mold", "cancelled"),
    )
    (extension, reply) = simulate(only: [], () => {
      tasks.all(() => outcome("ann", "EXTEND k 60"), () => outcome(rival, request))
    })

    expect reply == "OK" and (extension == "OK" or extension == ending)
    expect outcome("ann", "EXTEND k 90") == ending
  })
}

// On the slow disk, the old deadline passes while the extension is being saved.
test "when an extension races the deadline, the claim either lapses or gets all of its new time" {
  with_pallet(() => {
    granted = granted_at("ann", "CLAIM k p1 4", window: 30m)
    set_disk_fault(each(scenarios.DiskFault.ok, scenarios.DiskFault.slow(2s)))

    // The request takes a millisecond to arrive.
    (offset, expected) = each((-2ms, "OK"), (-1ms, "lapsed"), (0ms, "lapsed"))
    wait_until(granted + 30m + offset)
    expect outcome("ann", "EXTEND k 31") == expected

    set_disk_fault(:ok)
    wait_until(granted + 31m - 2s)
    expect available("p1") == if expected == "OK" { 6 } else { 10 }
    wait_until(granted + 31m)
    expect available("p1") == 10
  })
}
