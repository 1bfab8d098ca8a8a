// The commands that write. Each is one change to the store, so it takes effect whole or not at all,
// and its reply is returned only once it's safely on disk.
import ./lines
import ./protocol { BankCommand, PantryCommand }
import ./recall_room
import ./state { ClaimId, NoticeId, State }
import ./terms { Label, Name }

pub fn run_for_bank(command: BankCommand) -> Text {
  kept = recall_room.kept_from_bank(command)
  recall_room.save(kept, (state, now) => apply_for_bank(edit state, command, now))
}

pub fn run_for_pantry(pantry: Name, command: PantryCommand) -> Text {
  kept = recall_room.kept_from_pantry(command)
  recall_room.save(kept, (state, now) => apply_for_pantry(edit state, pantry, command, now))
}

fn apply_for_bank(edit state: State, command: BankCommand, now: Moment) -> Text {
  claim if fails { identical(state, old state) }

  // The bank changes no window. It only changes the claim that it hands over, or the held claims on
  // the pallet that it writes off or recalls.
  claim identical(state.windows, old state.windows)
  claim every id: ClaimId {
    state.claims.row(id) == old state.claims.row(id) or match command {
      :post(_, _, _, _) => false
      :pick_up(pantry, key) => id == (pantry, key)
      :write_off(_, label, _) | :recall(label, _) =>
        old state.claims.row(id) is some(row) and row.status is :held and row.pallet == label
    }
  }

  // Only a recall changes a pallet's status, so none is recalled without its notices.
  claim every label: Label {
    if old state.pallets.row(label) is some(pallet) {
      state.pallets.row(label)?.status == pallet.status
        or (command is :recall(recalled, _) and recalled == label)
    }
  }

  // Only its pantry can mark a notice done. The bank only changes one by giving it a new reason.
  claim every id: NoticeId {
    if old state.notices.row(id) is some(earlier) and state.notices.row(id) != earlier {
      command is :recall(label, reason)
        and label == id.1
        and reason != earlier.reason
        and state.notices.row(id)?.status == :pending
    }
  }

  match command {
    :post(label, cases, expires, contents) => {
      state.post(label, cases, expires, contents, now)
      lines.ok
    }
    :pick_up(pantry, key) => lines.ok_claim(key, state.pick_up((pantry, key), now))
    :write_off(key, label, cases) => {
      state.write_off(key, label, cases, now)
      lines.ok
    }
    :recall(label, reason) => {
      state.recall(label, reason, now)
      lines.ok
    }
  }
}

pub fn apply_for_pantry(
  edit state: State,
  pantry: Name,
  command: PantryCommand,
  now: Moment,
) -> Text {
  claim if fails { identical(state, old state) }

  // Other pantries' claims, windows and notices stay as they were.
  claim every id: ClaimId {
    id.0 == pantry or state.claims.row(id) == old state.claims.row(id)
  }

  claim every name: Name {
    name == pantry or state.windows.row(name) == old state.windows.row(name)
  }

  claim every id: NoticeId {
    (id.0 == pantry and command == :acknowledge(id.1))
      or state.notices.row(id) == old state.notices.row(id)
  }

  // A pantry never posts, recalls or writes off a pallet, or records a pickup.
  claim identical(state.write_offs, old state.write_offs)
  claim every label: Label {
    state.pallets.row(label)?.status == old state.pallets.row(label)?.status
  }

  claim every id: ClaimId {
    if state.claims.row(id)?.status == :collected {
      state.claims.row(id) == old state.claims.row(id)
    }
  }

  // Its own window is the one that it last declared, which is what its claims are judged by.
  claim if command is :set_window(declared) {
    succeeds and state.windows.row(pantry) == declared
  } else {
    identical(state.windows, old state.windows)
  }

  match command {
    :set_window(window) => {
      state.set_window(pantry, window)
      lines.ok
    }
    :claim_cases(key, label, cases) =>
      lines.ok_claim(key, state.grant((pantry, key), label, cases, now))
    :extend(key, trip) => lines.ok_claim(key, state.extend((pantry, key), trip, now))
    :release(key) => {
      state.release((pantry, key), now)
      lines.ok
    }
    :acknowledge(label) => {
      state.acknowledge((pantry, label))
      lines.ok
    }
  }
}
