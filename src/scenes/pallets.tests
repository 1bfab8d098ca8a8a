// Posting pallets, and listing them.
import server/scenarios { wait }
import ../clients {
  ask, available, everyones_news, exchange, expect_no_news, far_off, from_now, hear, log_in,
  outcome, restart_after_power_loss, run_all, with_everyone, with_server,
}

with scenarios

// ## Posting

test "a label names one pallet, even after a power failure" {
  with_server(() => {
    expect outcome("bank", "POST p1 40 {far_off} pears") == "OK"
    restart_after_power_loss()
    expect outcome("bank", "POST p1 40 {far_off} pears") == "OK"
    expect outcome("bank", "POST p1 41 {far_off} pears") == "label_reused"
    expect outcome("bank", "POST p1 40 {far_off} plums") == "label_reused"
    expect outcome("bank", "POST p1 40 2998-01-01T00:00:00Z pears") == "label_reused"
  })
}

test "a repeated post doesn't restock a pallet, reopen it or announce it again" {
  with_server(() => {
    expires = from_now(2h)
    expect outcome("bank", "POST p1 10 {expires} pears") == "OK"
    run_all("ann", ["WINDOW 30", "CLAIM k p1 4"])
    expect outcome("bank", "PICKUP ann k") == "OK"
    wait(each(0s, 2h))

    _ = hear("bo")
    expect outcome("bank", "POST p1 10 {expires} pears") == "OK"
    expect hear("bo") == ""
  })
}

test "a post is the same pallet however it's written, but a label's case matters" {
  with_everyone(() => {
    expect ask("bank", "POST p8 008 2098-12-31T19:00:00-05:00 ripe   pears") == "OK"
    new_year = "2099-01-01T00:00:00.000Z"
    expect everyones_news().all(heard => heard == ["PALLET p8 open 8 8 {new_year} ripe pears"])

    expect ask("bank", "POST p8 8 {new_year} ripe pears") == "OK"
    expect_no_news()

    expect ask("bank", "POST P8 2 {new_year} plums") == "OK"
    expect available("P8") == 2 and available("p8") == 8
  })
}

test "food that has expired can't be posted" {
  with_server(() => {
    expect outcome("bank", "POST p1 40 1960-01-01T00:00:00Z pears") == "expired"
  })
}

test "a pantry can't post" {
  with_server(() => {
    expect outcome("ann", "POST p1 40 {far_off} pears") == "forbidden"
  })
}

// ## Listing

test "LIST gives every pallet, in the order of their labels" {
  with_server(() => {
    expect exchange("ann", "LIST\n") == "OK"

    count = each(1, 50, 51, 120)
    labels = List.filled_by(count, i => "p{i.zero_pad(3)}")
    run_all("bank", labels.reversed().map(label => "POST {label} 40 {far_off} ripe pears"))
    expected = labels.map(label => "PALLET {label} open 40 40 {far_off} ripe pears\n").join("")
    log_in("cy")
    expect exchange("cy", "LIST\n") == "{expected}OK"
  })
}
