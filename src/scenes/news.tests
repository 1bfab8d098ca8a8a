// What each client hears without asking, and what it mustn't hear.
import tasks
import server/scenarios { wait }
import ../clients {
  exchange, far_off, greeting, headlines, hear, log_in, login, outcome,
  post_until_idle_clients_stall, run_all, with_pallet, with_server, without_times,
}

with scenarios

test "pantries hear of a new pallet without asking, and a stranger doesn't" {
  with_server(() => {
    expect hear("stranger") == ""
    expect outcome("bank", "POST p1 40 {far_off} ripe pears") == "OK"
    for pantry in ["ann", "bo"] {
      expect hear(pantry) == "PALLET p1 open 40 40 {far_off} ripe pears"
    }

    expect hear("stranger") == ""
  })
}

fn expect_news(claim_line: Text, pallet_line: Text) {
  for watcher in ["ann/2", "bank/2"] { expect headlines(watcher) == [claim_line, pallet_line] }
  expect headlines("cy") == [pallet_line]
}

test "everyone hears each count, but only its pantry and the bank hear of a claim" {
  with_pallet(() => {
    for watcher in ["ann/2", "bank/2", "cy"] { log_in(watcher) }
    expect outcome("ann", "CLAIM a p1 4") == "OK"
    expect_news("CLAIM ann a held p1 4", "PALLET p1 open 6 10")
    expect outcome("ann", "RELEASE a") == "OK"
    expect_news("CLAIM ann a released p1 4", "PALLET p1 open 10 10")
    expect outcome("ann", "CLAIM b p1 3") == "OK"
    expect_news("CLAIM ann b held p1 3", "PALLET p1 open 7 10")

    // Neither a repeat nor a refusal is news.
    expect outcome("ann", "CLAIM b p1 3") == "OK"
    expect outcome("ann", "CLAIM c p1 8") == "not_enough"
    wait(30m)
    expect_news("CLAIM ann b lapsed p1 3", "PALLET p1 open 10 10")
    wait(90m)
    expect headlines("cy") == ["PALLET p1 expired 10 10"]
  })
}

// Bo is sent the same lines in each of these worlds. Only the count of cases is public.
test "a pantry can't tell who claimed the cases, under what key and window, or if they've gone" {
  with_pallet(() => {
    log_in("cy")
    _ = hear("bo")
    (pantry, key) = (each("ann", "cy"), each("k", "secret"))
    expect outcome(pantry, "WINDOW {each(20, 45)}") == "OK"
    expect outcome(pantry, "CLAIM {key} p1 4") == "OK"
    if each(false, true) { expect outcome("bank", "PICKUP {pantry} {key}") == "OK" }

    requests = [
      "CLAIMS", "LIST", "RELEASE k", "EXTEND k 60", "PICKUP ann k", "CLAIM k p1 7", "CLAIM k p1 1",
      "CLAIMS",
    ]
    expect without_times(exchange("bo", "{requests.join("\n")}\n")) == [
      "PALLET p1 open 6 10",
      "OK",
      "PALLET p1 open 6 10",
      "OK",
      "ERR no_such_claim the pantry has no claim with that key",
      "ERR no_such_claim the pantry has no claim with that key",
      "ERR forbidden that command isn't for this kind of client",
      "ERR not_enough the pallet has 6 cases available",
      "OK k p1 1",
      "CLAIM bo k held p1 1",
      "PALLET p1 open 5 10",
      "CLAIM bo k held p1 1",
      "OK",
    ]
    expect greeting("bo/2") == ["OK pantry bo 30"]
  })
}

test "news doesn't disturb a request that has only partly arrived" {
  with_pallet(() => {
    _ = exchange("ann", "CLAIM k p")
    expect outcome("bo", "CLAIM k p1 3") == "OK"
    expect headlines("ann") == ["PALLET p1 open 7 10"]
    expect outcome("ann", "1 7") == "OK"
  })
}

test "a client that stops reading holds up nobody, and then catches up" {
  with_pallet(() => {
    log_in("cy")
    labels = post_until_idle_clients_stall()
    for key in ["a", "b"] { expect outcome("ann", "CLAIM {key} q0 1") == "OK" }

    counts = hear("cy").lines().map(line => copy line.cut_text(" 2999-").0)
    expect counts == labels.map(label => "PALLET {label} open 5 5") + ["PALLET q0 open 3 5"]
  })
}

test "a pantry that's several batches behind hears of each of its claims, and of no other's" {
  with_pallet(() => {
    log_in("ann/2")
    _ = post_until_idle_clients_stall()
    keys = List.filled_by(120, i => "q{i}")
    for pantry in ["ann", "bo"] { run_all(pantry, keys.map(key => "CLAIM {key} {key} 1")) }

    expect outcome("ann", "RELEASE q0") == "OK"

    heard = headlines("ann/2").filter(line => line.starts_with("CLAIM "))
    held = keys[1..].map(key => "CLAIM ann {key} held {key} 1")
    expect heard == held + ["CLAIM ann q0 released q0 1"]
  })
}

test "a pantry that logs in and lists while others claim ends up with the right count" {
  with_pallet(() => {
    (_, first_heard) = simulate(
      only: [],
      () => tasks.all(
        () => tasks.map(["ann", "bo"], pantry => outcome(pantry, "CLAIM k p1 4")),
        () => exchange("cy", "{login("cy")}\nLIST\n"),
      ),
    )

    heard = "{first_heard}\n{hear("cy")}"
    counts = heard.lines()
      .filter_map(line => (try line.strip_prefix("PALLET p1 open ")).cut(' ').0.to_int())
    expect counts.last() == 2 and counts.reversed().is_sorted()
  })
}
