// Opening the data that earlier builds saved.
import time
import server/scenarios { move_clock, start, write_file }
import ../clients {
  ask, exchange, far_off, greeting, hear, listed, log_in, now, outcome, restart_after_power_loss,
}
import ../main

with scenarios

// Starts the server on these files at noon on 2027-01-06, and connects the bank.
fn with_saved_data(files: [(Str, [u8])], scenario: fn()) {
  settings = ["TOKENS={clients.tokens}", "--listen", "127.0.0.1:8090"]
  scenarios.run(main.main, autostart: false, settings: settings, () => {
    for (name, bytes) in files { write_file("data/{name}", bytes) }
    saved = time.parse("2027-01-06T12:00:00Z") else panic("that's a time")
    move_clock(saved - now())
    start([])
    log_in("bank")
    scenario()
  })
}

// The last build before write-offs and recalls saved this on 2027-01-06. Ann has collected 6 and 1
// of p1's 20 cases. Then Cy claimed 4 and Bo 5, each for a week, and Bo claimed and released 2.
const data_before_recalls = embed "../../test/data-before-recalls/"

test "claims that were saved before there were write-offs or recalls count for both" {
  with_saved_data(data_before_recalls, () => {
    expect ask("bank", "WRITEOFF w p1 14").contains(" 13 cases ")
    expect outcome("bank", "WRITEOFF w p1 5") == "OK"
    expect listed("bank/2", "CLAIMS", word: 2) == ["c1"]
    expect outcome("bank", "RECALL p1 mold") == "OK"
    expect outcome("bank", "PICKUP cy c1") == "cancelled"
    expect greeting("ann")[1..]
      == ["PALLET p1 recalled 8 20 {far_off} pears", "NOTICE ann p1 pending 7 mold"]
  })
}

// The last build before extensions saved this on 2027-01-06. From 09:29:55, p1 has claims of 600
// minutes for 4 cases (Cy's c1), then 3 (Ann's a2) and then 2 (Bo's b1), and 5 are available. Ann's
// a1 was collected, and Bo's b2 cancelled.
const data_before_extensions = embed "../../test/data-before-extensions/"

test "claims that were saved before there were extensions can be extended, and keep their order" {
  with_saved_data(data_before_extensions, () => {
    for pantry in ["ann", "bo", "cy"] { log_in(pantry) }
    expect ask("cy", "EXTEND c1 660") == "OK c1 p1 4 2027-01-06T20:29:55.381Z"
    expect outcome("ann", "EXTEND a1 660") == "collected"
    expect outcome("bo", "EXTEND b2 660") == "cancelled"
    expect outcome("ann", "CLAIM a3 p1 5") == "OK"
    expect outcome("ann", "EXTEND a2 660") == "OK"
    restart_after_power_loss()

    for i, (cases, left) in [(5, "a2 b1 c1"), (2, "a2 c1"), (3, "c1")] {
      expect outcome("bank", "WRITEOFF next-{i} p1 {cases}") == "OK"
      expect listed("bank/{i}", "CLAIMS", word: 2).join(" ") == left
    }
  })
}

// The last build before new reasons saved this on 2027-01-06. Ann collected 6 of p1's 20 cases and
// Bo 5, and Ann acknowledged its recall for torn boxes. That build then ignored one for listeria.
const data_before_new_reasons = embed "../../test/data-before-new-reasons/"

test "the reason of notices that were saved before there were new reasons is the present one" {
  with_saved_data(data_before_new_reasons, () => {
    expect exchange("bank", "RECALL p1 torn boxes\n") == "OK"
    expect greeting("ann") == ["OK pantry ann 60"]
    expect greeting("bo").last() == "NOTICE bo p1 pending 5 torn boxes"

    expect outcome("bank", "RECALL p1 listeria") == "OK"
    expect outcome("bank", "RECALL p1 torn boxes") == "superseded"
    expect hear("ann") == "NOTICE ann p1 pending 6 listeria"
    expect hear("bo") == "NOTICE bo p1 pending 5 listeria"
  })
}
