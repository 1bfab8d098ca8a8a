// Claims that lapse and pallets that expire, even when a sweep is late or the clock is set back.
import server/scenarios { becomes_true, kill, move_clock, set_disk_fault, start, wait }
import ../clients {
  available, exchange, far_off, from_now, granted_at, hear, listed, log_in, outcome, post, run_all,
  wait_until, with_pallet, with_server,
}

with scenarios

test "a claim that nobody picks up goes back on offer when the trip should have ended" {
  with_pallet(() => {
    for pantry in ["ann", "bo"] { expect outcome(pantry, "CLAIM k p1 4") == "OK" }
    expect outcome("ann", "WINDOW 60") == "OK"
    wait(29m)
    expect outcome("bank", "PICKUP bo k") == "OK"
    expect available("p1") == 2

    wait(1m)
    expect available("p1") == 6
    expect outcome("bank", "PICKUP ann k") == "lapsed"
    expect outcome("ann", "CLAIM k p1 4") == "lapsed"
    expect outcome("ann", "CLAIM again p1 6") == "OK"
  })
}

test "when a pickup races the deadline, the cases are either handed over or put back" {
  with_pallet(() => {
    granted = granted_at("ann", "CLAIM k p1 4", window: 30m)

    // The request takes a millisecond to arrive.
    (offset, expected) = each((-2ms, "OK"), (-1ms, "lapsed"), (0ms, "lapsed"))
    wait_until(granted + 30m + offset)

    expect outcome("bank", "PICKUP ann k") == expected
    wait(5s)
    expect available("p1") == if expected == "OK" { 6 } else { 10 }
  })
}

test "deadlines that passed while the server was down are met when it starts" {
  with_pallet(() => {
    post("p2", 5, 40m)
    expect outcome("ann", "CLAIM k p1 4") == "OK"
    kill()
    move_clock(1h)
    start([])
    wait(2s)
    expect available("p1") == 10
    expect available("p2") is none
  })
}

test "an expired pallet and a lapsed claim aren't listed, though a full disk holds up the sweeps" {
  with_pallet(() => {
    expect outcome("ann", "CLAIM k p1 4") == "OK"
    set_disk_fault(:full)
    move_clock(2h)
    wait(5s)
    log_in("ann/2")
    expect exchange("ann/2", "{each("LIST", "CLAIMS")}\n") == "OK"
  })
}

type Sweeps = on_time | slow_disk | full_disk | failing_disk

// Each group is 30 pallets with a claim on each, so two in a row are more than a batch.
test "however late the sweeps are, the listings have exactly what hasn't reached its time" {
  with_server(() => {
    soon = from_now(1h)
    var still_good = List<Text>()
    for group in 0..3 {
      overdue = group == 1 or each(false, true)
      labels = List.filled_by(30, i => "p{group}-{i.zero_pad(2)}")
      expires = if overdue { soon } else { far_off }
      run_all("bank", labels.map(label => "POST {label} 5 {expires} pears"))
      expect outcome("ann", "WINDOW {if overdue { 30 } else { 180 }}") == "OK"
      run_all("ann", labels.map(label => "CLAIM {label} {label} 1"))
      if not overdue { still_good.append(labels) }
    }

    match each(Sweeps.all) {
      :on_time => {}
      :slow_disk => set_disk_fault(:slow(1m))
      :full_disk => set_disk_fault(:full)
      :failing_disk => set_disk_fault(:error)
    }

    move_clock(2h)
    wait(5s)
    expect listed("cy", "LIST", word: 1) == still_good
    for viewer in ["ann/2", "bank/2"] { expect listed(viewer, "CLAIMS", word: 2) == still_good }
  })
}

test "setting the clock back doesn't revive a pallet or a claim" {
  with_pallet(() => {
    expect outcome("ann", "CLAIM k p1 4") == "OK"
    wait(2h)
    expect available("p1") is none
    move_clock(-2h)
    expect outcome("bo", "CLAIM k p1 1") == "expired"
    expect outcome("bank", "PICKUP ann k") == "lapsed"
  })
}

test "setting the clock back before the sweep reaches a claim doesn't let expired food out" {
  with_pallet(() => {
    post("big", 40, 2h)
    run_all("ann", List.filled_by(40, i => "CLAIM k{i} big 1"))
    set_disk_fault(:slow(2s))
    move_clock(2h)
    expect becomes_true(1m, () => hear("bo").contains("PALLET big expired "))
    move_clock(-2h)
    set_disk_fault(:ok)
    wait(5s)

    key = listed("ann/2", "CLAIMS", word: 2).first() else panic("a claim is still held")
    expect outcome("bank", "PICKUP ann {key}") == "expired"
  })
}

test "if the clock is set back, a claim and a pallet last until it reaches their times" {
  with_pallet(() => {
    post("p2", 5, 30m)
    expect outcome("ann", "CLAIM k p1 4") == "OK"
    wait(29m)
    move_clock(-10m)
    wait(10m)
    expect available("p1") == 6 and available("p2") == 5
    wait(1m)
    expect available("p1") == 10 and available("p2") is none
  })
}
