// Telling the pantries that have collected recalled food, until they acknowledge it.
import tasks
import server/scenarios { close, kill, start, wait }
import ../clients {
  ask, collect, everyones_news, exchange, expect_no_news, far_off, from_now, greeting, headlines,
  outcome, run_all, with_everyone, with_pallet, with_server,
}

with scenarios

const recalled_pears: Text = "PALLET p1 recalled 6 20 {far_off} pears"
const pending_notice: Text = "NOTICE ann p1 pending 7 listeria at the packer"

// The bank wrote off 7 of p1's 20 cases, and Ann collected 6 and then 1. Bo's claim was only held
// when the pallet was recalled, so he has no notice.
fn with_one_notice(scenario: fn()) {
  with_everyone(() => {
    run_all("bank", ["POST p1 20 {far_off} pears", "WRITEOFF w1 p1 7"])
    collect("ann", "a1", "p1", 6)
    collect("ann", "a2", "p1", 1)
    expect outcome("bo", "CLAIM b1 p1 5") == "OK"
    expect outcome("bank", "RECALL p1 listeria at the packer") == "OK"
    _ = everyones_news()
    scenario()
  })
}

test "a pantry is sent its pending notices at every login, even after a crash" {
  with_one_notice(() => {
    kill()
    start([])
    for ann in ["ann/3", "ann/4"] {
      expect greeting(ann) == ["OK pantry ann 60", recalled_pears, pending_notice]
    }

    expect greeting("bank/3") == ["OK bank"]
    expect greeting("bo/3") == ["OK pantry bo 60"]
    for viewer in ["bank/3", "ann/3"] {
      expect exchange(viewer, "NOTICES\n") == "{recalled_pears}\n{pending_notice}\nOK"
    }

    expect exchange("bo/3", "NOTICES\n") == "OK"
  })
}

test "a notice is done once its own pantry acknowledges it, and isn't sent again" {
  with_one_notice(() => {
    expect outcome("bo", "ACK p1") == "no_such_notice"
    expect outcome("ann", "ACK p9") == "no_such_notice"
    expect outcome("bank", "ACK p1") == "forbidden"

    expect ask("ann", "ACK p1") == "OK"
    done: Text = "NOTICE ann p1 done 7 listeria at the packer"
    expect everyones_news() == [[done], [done], [], []]

    expect ask("ann", "ACK p1") == "OK"
    expect ask("bank", "RECALL p1 listeria at the packer") == "OK"
    expect_no_news()
    expect exchange("bank/2", "NOTICES\n") == "OK"
    expect greeting("ann/3") == ["OK pantry ann 60"]
  })
}

test "expired food can be recalled, and a pantry that was away is told when it logs in" {
  with_server(() => {
    expires = from_now(90s)
    expect outcome("bank", "POST p2 5 {expires} milk") == "OK"
    expect outcome("bo", "WINDOW 1") == "OK"
    collect("bo", "b3", "p2", 2)
    close("bo")

    wait(90s)
    expect outcome("bank", "WRITEOFF w4 p2 1") == "expired"
    expect outcome("bank", "RECALL p2 glass") == "OK"
    expect greeting("bo")
      == ["OK pantry bo 1", "PALLET p2 recalled 3 5 {expires} milk", "NOTICE bo p2 pending 2 glass"]
  })
}

test "notices are listed by pantry and then label, each after its pallet, however many there are" {
  with_pallet(() => {
    labels = List.filled_by(60, i => "r{i.zero_pad(2)}")
    backward = labels.reversed()
    run_all("bank", backward.map(label => "POST {label} 5 {far_off} pears"))
    for pantry in ["bo", "ann"] {
      run_all(pantry, backward.map(label => "CLAIM {label} {label} 2"))
      run_all("bank", backward.map(label => "PICKUP {pantry} {label}"))
    }

    run_all("bank", backward.map(label => "RECALL {label} mold"))

    (viewer, pantries) = each(("ann/2", "ann"), ("bo/2", "bo"), ("bank/2", "ann bo"), ("cy", ""))
    expected = pantries.words().list().flat_map(pantry => labels.flat_map(label => {
      ["PALLET {label} recalled 1 5 {far_off} pears", "NOTICE {pantry} {label} pending 2 mold"]
    }))

    at_login = greeting(viewer)
    if viewer != "bank/2" { expect at_login[1..] == expected }
    expect exchange(viewer, "NOTICES\n") == (expected + ["OK"]).join("\n")
  })
}

test "a pantry that logs in during a recall hears of its notice" {
  with_pallet(() => {
    collect("ann", "k", "p1", 4)
    (_, at_login) = simulate(only: [], () => {
      tasks.all(() => outcome("bank", "RECALL p1 mold"), () => greeting("ann/2"))
    })

    expect (at_login + headlines("ann/2")).has("NOTICE ann p1 pending 4 mold")
  })
}
