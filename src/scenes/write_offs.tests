// Taking cases off a pallet for good.
import tasks
import server/scenarios { wait }
import ../clients {
  ask, available, everyones_news, expect_no_news, far_off, listed, log_in, outcome, post, run_all,
  with_everyone, with_pallet,
}

with scenarios

// Of p1's 20 cases, Ann has claimed 6, then Bo 5 and then Cy 4, which leaves 5 available.
fn with_three_claims(scenario: fn()) {
  with_everyone(() => {
    expect outcome("bank", "POST p1 20 {far_off} pears") == "OK"
    expect outcome("ann", "CLAIM a1 p1 6") == "OK"
    expect outcome("bo", "CLAIM b1 p1 5") == "OK"
    expect outcome("cy", "CLAIM c1 p1 4") == "OK"
    _ = everyones_news()
    scenario()
  })
}

test "a write-off takes available cases, once, and only the bank can make one" {
  with_three_claims(() => {
    expect ask("bank", "WRITEOFF w1 p1 2") == "OK"
    expect everyones_news().all(heard => heard == ["PALLET p1 open 3 20 {far_off} pears"])

    expect ask("bank", "WRITEOFF w1 p1 2") == "OK"
    expect outcome("bank", "WRITEOFF w1 p1 3") == "key_reused"
    expect outcome("bank", "WRITEOFF w1 p9 2") == "key_reused"
    expect outcome("bank", "WRITEOFF w9 p9 2") == "no_such_pallet"
    expect outcome("ann", "WRITEOFF w9 p1 1") == "forbidden"
    expect_no_news()
    expect available("p1") == 3
  })
}

test "the bank's keys are its own, and a write-off's refusals are in its own words" {
  with_everyone(() => {
    post("p9", 5, 2h)
    expect outcome("ann", "CLAIM e9 p9 4") == "OK"
    expect ask("bank", "WRITEOFF e9 p9 1") == "OK"

    reused = "ERR key_reused you've already used that key for a different"
    expect ask("bank", "WRITEOFF e9 p9 2") == "{reused} write-off"
    expect ask("ann", "CLAIM e9 p9 3") == "{reused} claim"

    expect outcome("bank", "PICKUP ann e9") == "OK"
    expect ask("bank", "WRITEOFF f9 p9 1")
      == "ERR not_enough the pallet has 0 cases available or held"
    expect ask("bank", "WRITEOFF a/b p9 1")
      == "ERR bad_request a key is up to 64 letters, digits, dots, dashes and underscores"
  })
}

test "a write-off that lacks cases cancels the last claim granted, which can't be used again" {
  with_three_claims(() => {
    run_all("bank", ["WRITEOFF w1 p1 2", "PICKUP ann a1"])
    _ = everyones_news()

    expect ask("bank", "WRITEOFF w2 p1 13")
      == "ERR not_enough the pallet has 12 cases available or held"
    expect_no_news()

    expect ask("bank", "WRITEOFF w2 p1 5") == "OK"
    (cancelled, count) = ("CLAIM cy c1 cancelled p1 4", "PALLET p1 open 2 20 {far_off} pears")
    expect everyones_news() == [[cancelled, count], [count], [count], [cancelled, count]]
    expect listed("bank/3", "CLAIMS", word: 2) == ["b1"]

    wait(each(0s, 2h))
    expect outcome("cy", "CLAIM c1 p1 4") == "cancelled"
    expect outcome("cy", "RELEASE c1") == "cancelled"
    expect outcome("bank", "PICKUP cy c1") == "cancelled"
  })
}

test "a write-off cancels as many claims as it takes, and no more" {
  with_everyone(() => {
    expect outcome("bank", "POST p7 10 {far_off} rice") == "OK"
    for i in 1..=10 { expect outcome("ann", "CLAIM d{i} p7 1") == "OK" }
    _ = everyones_news()

    expect ask("bank", "WRITEOFF w7 p7 8") == "OK"
    count: List<Text> = ["PALLET p7 open 0 10 {far_off} rice"]
    cancelled = List.filled_by(8, i => "CLAIM ann d{i + 3} cancelled p7 1")
    expect everyones_news().map(heard => heard.sorted())
      == [cancelled.sorted() + count, cancelled.sorted() + count, count, count]
    expect listed("bank/3", "CLAIMS", word: 2) == ["d1", "d2"]
  })
}

test "when a write-off races a pickup and its own resend, each case goes one way, once" {
  with_pallet(() => {
    expect outcome("ann", "CLAIM k p1 4") == "OK"
    desks = [("bank", "WRITEOFF w p1 7"), ("bank/2", "WRITEOFF w p1 7"), ("bank/3", "PICKUP ann k")]
    for desk in ["bank/2", "bank/3"] { log_in(desk) }
    replies = simulate(only: [], () => tasks.map(desks, ((desk, line)) => outcome(desk, line)))

    ending = (replies.join(" "), available("p1") else panic("p1 is listed"))
    expect ending is ("OK OK cancelled", 3) | ("not_enough not_enough OK", 6)
  })
}
