// Recalling a pallet. notices.tests and new_reasons.tests have what its pantries are told later.
import tasks
import server/scenarios { set_disk_fault, wait }
import ../clients {
  ask, collect, everyones_news, exchange, expect_no_news, far_off, headlines, hear, log_in, outcome,
  run_all, with_everyone, with_pallet,
}

with scenarios

// Of p1's 20 cases, Ann has collected 6 and then 1, Bo holds 5, and 1 is available. The other 7
// have been written off, which cancelled Cy's claim.
fn with_shared_out_pallet(scenario: fn()) {
  with_everyone(() => {
    expect outcome("bank", "POST p1 20 {far_off} pears") == "OK"
    collect("ann", "a1", "p1", 6)
    collect("ann", "a2", "p1", 1)
    expect outcome("bo", "CLAIM b1 p1 5") == "OK"
    expect outcome("cy", "CLAIM c1 p1 4") == "OK"
    expect outcome("bank", "WRITEOFF w1 p1 7") == "OK"
    _ = everyones_news()
    scenario()
  })
}

test "a recall cancels every held claim, unlists the pallet, and tells those who collected any" {
  with_shared_out_pallet(() => {
    expect outcome("ann", "RECALL p1 mold") == "forbidden"

    expect ask("bank", "RECALL p1 listeria at the packer") == "OK"
    cancelled: Text = "CLAIM bo b1 cancelled p1 5"
    recalled: Text = "PALLET p1 recalled 6 20 {far_off} pears"
    notice: Text = "NOTICE ann p1 pending 7 listeria at the packer"
    expect everyones_news()
      == [[cancelled, recalled, notice], [recalled, notice], [cancelled, recalled], [recalled]]

    expect exchange("bank/2", "LIST\nCLAIMS\n") == "OK\nOK"
    expect outcome("bank", "PICKUP bo b1") == "cancelled"
  })
}

test "nothing more is taken from a recalled pallet, and no repeat changes it" {
  with_shared_out_pallet(() => {
    recall = "RECALL p1 listeria at the packer"
    expect ask("bank", recall) == "OK"
    _ = everyones_news()

    expect outcome("bo", "CLAIM b2 p1 1") == "recalled"
    expect outcome("ann", "CLAIM a1 p1 6") == "collected"
    expect outcome("bank", "WRITEOFF w3 p1 1") == "recalled"
    for repeat in ["WRITEOFF w1 p1 7", "POST p1 20 {far_off} pears", recall] {
      expect ask("bank", repeat) == "OK"
    }

    expect outcome("bank", "RECALL p9 mold") == "no_such_pallet"
    expect outcome("bank", "RECALL p1") == "bad_request"
    expect_no_news()
  })
}

test "a recalled pallet doesn't go on to expire" {
  with_pallet(() => {
    expect outcome("bank", "RECALL p1 mold") == "OK"
    expect headlines("bo").last() == "PALLET p1 recalled 10 10"
    wait(3h)
    expect hear("bo") == ""
    expect outcome("bo", "CLAIM k p1 1") == "recalled"
  })
}

test "when a claim races a recall, it's refused or cancelled" {
  with_pallet(() => {
    (first, recall) = simulate(only: [], () => {
      tasks.all(() => outcome("ann", "CLAIM k p1 4"), () => outcome("bank", "RECALL p1 mold"))
    })

    ending = (recall, first, outcome("bank", "PICKUP ann k"))
    expect ending is ("OK", "OK", "cancelled") | ("OK", "recalled", "no_such_claim")
  })
}

// One of the bank's desks hands over Cy's 200 claims in turn, while another recalls the pallet.
test "when pickups race a recall, the notice is for just the cases that were handed over" {
  with_everyone(() => {
    keys = List.filled_by(200, i => "k{i}")
    expect outcome("bank", "POST p3 200 {far_off} pears") == "OK"
    run_all("cy", keys.map(key => "CLAIM {key} p3 1"))
    log_in("bank/3")
    _ = everyones_news()

    set_disk_fault(:slow(10ms))
    (pickups_start, recall_starts) = each((1s, 0ms), (0s, 0ms), (0s, 505ms), (0s, 8s))
    (replies, recall) = tasks.all(
      () => {
        wait(pickups_start)
        ask("bank", keys.map(key => "PICKUP cy {key}").join("\n")).lines().map(line => copy line)
      },
      () => {
        wait(recall_starts)
        outcome("bank/3", "RECALL p3 mold")
      },
    )

    collected = replies.count(reply => reply.starts_with("OK "))
    expect recall == "OK" and replies.size == 200
    expect replies[collected..].all(reply => reply.starts_with("ERR cancelled "))
    if pickups_start > 0s { expect collected == 0 }
    if recall_starts == 505ms { expect 0 < collected < 200 }

    heard = headlines("cy/2")
    expect heard.has("PALLET p3 recalled {200 - collected} 200 {far_off} pears")
    notices = heard.filter(line => line.starts_with("NOTICE "))
    expect notices.join("\n")
      == if collected == 0 { "" } else { "NOTICE cy p3 pending {collected} mold" }
  })
}
