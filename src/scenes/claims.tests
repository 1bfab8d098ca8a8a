// Claiming cases, and then releasing them or picking them up.
import tasks
import server/scenarios { start, wait }
import ../clients {
  ask, available, exchange, greeting, log_in, outcome, post, reconnect, restart_after_power_loss,
  run_all, with_everyone, with_pallet, with_server, without_times,
}

with scenarios

// ## Travel windows

test "a pantry's latest window is remembered, and is its own" {
  with_server(() => {
    for minutes in [30, 45] { expect outcome("ann", "WINDOW {minutes}") == "OK" }
    expect outcome("bank", "WINDOW 5") == "forbidden"
    start([])
    expect greeting("ann/2") == ["OK pantry ann 45"]
    expect greeting("bo/2") == ["OK pantry bo none"]
  })
}

// ## Claiming

test "a pantry claims some or all of a pallet, but never part of what it asked for" {
  with_pallet(() => {
    expect ask("ann", "CLAIM k p1 4").starts_with("OK k p1 4 2027-03-01T09:30:0")
    expect ask("bo", "CLAIM k p1 7") == "ERR not_enough the pallet has 6 cases available"
    expect available("p1") == 6
    expect outcome("bo", "CLAIM k p1 6") == "OK"
    expect available("p1") == 0
  })
}

test "a claim needs a pallet, a pantry and a window" {
  with_pallet(() => {
    log_in("cy")
    expect outcome("cy", "CLAIM k p1 1") == "no_window"
    expect outcome("ann", "CLAIM k p2 1") == "no_such_pallet"
    expect outcome("bank", "CLAIM k p1 1") == "forbidden"
    expect available("p1") == 10
  })
}

test "a claim is refused, with the reason, once the food wouldn't last the trip" {
  with_pallet(() => {
    expect outcome("bo", "WINDOW 10") == "OK"
    wait(89m)
    expect outcome("ann", "CLAIM early p1 1") == "OK"
    wait(1m)
    expect ask("ann", "CLAIM late p1 1")
      == "ERR shelf_life the food expires in 29m59s, and your trip takes 30m00s"
    expect outcome("bo", "CLAIM late p1 1") == "OK"
    expect available("p1") == 8
    wait(30m)
    expect outcome("bo", "CLAIM later p1 1") == "expired"
  })
}

test "a claim that's sent again gets the same reply, and no more cases" {
  with_pallet(() => {
    first = ask("ann", "CLAIM k p1 4")
    reconnect("ann")
    expect ask("ann", "CLAIM k p1 4") == first

    restart_after_power_loss()
    expect outcome("ann", "WINDOW 600") == "OK"
    expect ask("ann", "CLAIM k p1 4") == first
    expect outcome("ann", "CLAIM k p1 5") == "key_reused"
    expect outcome("ann", "CLAIM k p2 4") == "key_reused"
    expect available("p1") == 6
  })
}

test "a claim is the same however its count is written, but a key's case matters" {
  with_everyone(() => {
    post("p8", 8, 2h)
    first = ask("ann", "CLAIM e8 p8 007")
    expect without_times(first) == ["OK e8 p8 7"]
    expect ask("ann", "CLAIM e8 p8 7") == first
    expect ask("ann", "CLAIM E8 p8 2") == "ERR not_enough the pallet has 1 case available"
  })
}

// With `only: []` there are no faults, and just the order of the server's tasks changes.
test "when pantries claim at once, each gets all that it asked for or nothing" {
  with_pallet(() => {
    log_in("ann/2")
    pantries = ["ann", "bo", "ann/2"]
    replies =
      simulate(only: [], () => tasks.map_index(3, i => outcome(pantries[i], "CLAIM k{i} p1 4")))
    expect replies.sorted() == ["OK", "OK", "not_enough"]
    expect available("p1") == 2
  })
}

test "a claim that arrives on two connections at once is granted once" {
  with_pallet(() => {
    log_in("ann/2")
    replies = simulate(only: [], () => tasks.map(["ann", "ann/2"], ann => ask(ann, "CLAIM k p1 4")))
    expect replies[0].starts_with("OK k p1 4 ") and replies[1] == replies[0]
    expect available("p1") == 6
  })
}

// ## Releases and pickups

test "a release puts the cases back once, and the claim can't be used again" {
  with_pallet(() => {
    expect outcome("ann", "CLAIM k p1 4") == "OK"
    expect outcome("ann", "RELEASE k") == "OK"
    expect outcome("ann", "RELEASE k") == "released"
    expect outcome("ann", "CLAIM k p1 4") == "released"
    expect outcome("bank", "PICKUP ann k") == "released"
    expect outcome("bo", "CLAIM k p1 10") == "OK"
    expect available("p1") == 0
  })
}

test "a claim is picked up once, and can't be released after that" {
  with_pallet(() => {
    granted = ask("ann", "CLAIM k p1 4")
    expect ask("bank", "PICKUP ann k") == granted
    expect outcome("bank", "PICKUP ann k") == "collected"
    expect outcome("ann", "RELEASE k") == "collected"
    expect outcome("ann", "CLAIM k p1 4") == "collected"
    expect available("p1") == 6
  })
}

test "only its pantry can release a claim, and only the bank can hand it over" {
  with_pallet(() => {
    expect outcome("ann", "CLAIM k p1 4") == "OK"
    expect outcome("bo", "RELEASE k") == "no_such_claim"
    expect outcome("bank", "RELEASE k") == "forbidden"
    expect outcome("ann", "PICKUP ann k") == "forbidden"
    expect outcome("bank", "PICKUP bo k") == "no_such_claim"
    expect available("p1") == 6
  })
}

test "when a release races a pickup, only one of them happens" {
  with_pallet(() => {
    expect outcome("ann", "CLAIM k p1 4") == "OK"
    (release, pickup) = simulate(only: [], () => {
      tasks.all(() => outcome("ann", "RELEASE k"), () => outcome("bank", "PICKUP ann k"))
    })

    ending = (release, pickup, available("p1") else panic("p1 is listed"))
    expect ending is ("OK", "released", 10) | ("collected", "OK", 6)
  })
}

test "CLAIMS gives a pantry its own held claims, and the bank everyone's" {
  with_pallet(() => {
    post("big", 500, 2h)
    keys = List.filled_by(70, i => "k{i.zero_pad(2)}")
    for pantry in ["ann", "bo"] {
      run_all(pantry, keys.map(key => "CLAIM {key} big 2"))
      expect outcome(pantry, "RELEASE k00") == "OK"
      expect outcome("bank", "PICKUP {pantry} k01") == "OK"
    }

    (viewer, pantries) = each(("ann/2", "ann"), ("bo/2", "bo"), ("bank/2", "ann bo"), ("cy", ""))
    expected = pantries.words()
      .list()
      .flat_map(pantry => keys[2..].map(key => "CLAIM {pantry} {key} held big 2"))
    log_in(viewer)
    expect without_times(exchange(viewer, "CLAIMS\n")) == expected + ["OK"]
  })
}
