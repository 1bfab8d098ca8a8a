// The commands that write. Each is one change to the store, so it takes effect whole or not at all,
// and its reply is returned only once it's safely on disk.
import error
import runtime
import server/config
import server/rules
import ./lines
import ./protocol { BankCommand, PantryCommand }
import ./state { ClaimId, NoticeId, State, database }
import ./terms { Label, Name }

// These bytes are for recalls. New pallets and claims stop first, so a late driver can extend.
const kept_from_extensions = 3 << 20
const kept_from_new_rows = 4 << 20

// A recall can be refused once 75% of the memory is in use, whether by data, connections or code.
// The data alone is held under 70%, which leaves a share for clients that connect later.
fn leaves_free(bytes: Size) -> Bool {
  limit = runtime.read(:memory_limit) else return true
  in_use = runtime.read(:memory) else panic("memory that's limited is measured")
  in_use + bytes < limit / 4 * 3 and config.has_memory_for_growth(bytes)
}

// Only the change can tell if it needs room, since a resend or a refusal gets its usual reply.
fn room_is_for_recalls() -> error.Error {
  error.new(507, "the remaining memory is kept for recalls")
}

pub fn run_for_bank(command: BankCommand) -> Text {
  has_room = command is not :post(_, _, _, _) or leaves_free(kept_from_new_rows)
  database.change(rules.no_caller(), (state, tx) => {
    revision = state.revision
    reply = apply_for_bank(edit state, command, tx.now)
    if not has_room and state.revision > revision { fail room_is_for_recalls() }
    reply
  })
}

pub fn run_for_pantry(pantry: Name, command: PantryCommand) -> Text {
  has_room = match command {
    :claim_cases(_, _, _) => leaves_free(kept_from_new_rows)
    :extend(_, _) => leaves_free(kept_from_extensions)
    :set_window(_) | :release(_) | :acknowledge(_) => true
  }

  database.change(rules.no_caller(), (state, tx) => {
    revision = state.revision
    reply = apply_for_pantry(edit state, pantry, command, tx.now)
    if not has_room and state.revision > revision { fail room_is_for_recalls() }
    reply
  })
}

fn apply_for_bank(edit state: State, command: BankCommand, now: Moment) -> Text {
  claim if fails { identical(state, old state) }

  // The bank changes no window. It only changes the claim that it hands over, or the held claims on
  // the pallet that it writes off or recalls.
  claim identical(state.windows, old state.windows)
  claim every id: ClaimId {
    state.claims.row(id) == old state.claims.row(id) or match command {
      :post(_, _, _, _) => false
      :pick_up(pantry, key) => id == (pantry, key)
      :write_off(_, label, _) | :recall(label, _) =>
        old state.claims.row(id) is some(row) and row.status is :held and row.pallet == label
    }
  }

  // Only a recall changes a pallet's status, so none is recalled without its notices.
  claim every label: Label {
    if old state.pallets.row(label) is some(pallet) {
      state.pallets.row(label)?.status == pallet.status
        or (command is :recall(recalled, _) and recalled == label)
    }
  }

  // Only its pantry can mark a notice done. The bank only changes one by giving it a new reason.
  claim every id: NoticeId {
    if old state.notices.row(id) is some(earlier) and state.notices.row(id) != earlier {
      command is :recall(label, reason)
        and label == id.1
        and reason != earlier.reason
        and state.notices.row(id)?.status == :pending
    }
  }

  match command {
    :post(label, cases, expires, contents) => {
      state.post(label, cases, expires, contents, now)
      lines.ok
    }
    :pick_up(pantry, key) => lines.ok_claim(key, state.pick_up((pantry, key), now))
    :write_off(key, label, cases) => {
      state.write_off(key, label, cases, now)
      lines.ok
    }
    :recall(label, reason) => {
      state.recall(label, reason, now)
      lines.ok
    }
  }
}

pub fn apply_for_pantry(
  edit state: State,
  pantry: Name,
  command: PantryCommand,
  now: Moment,
) -> Text {
  claim if fails { identical(state, old state) }

  // Other pantries' claims, windows and notices stay as they were.
  claim every id: ClaimId {
    id.0 == pantry or state.claims.row(id) == old state.claims.row(id)
  }

  claim every name: Name {
    name == pantry or state.windows.row(name) == old state.windows.row(name)
  }

  claim every id: NoticeId {
    (id.0 == pantry and command == :acknowledge(id.1))
      or state.notices.row(id) == old state.notices.row(id)
  }

  // A pantry never posts, recalls or writes off a pallet, or records a pickup.
  claim identical(state.write_offs, old state.write_offs)
  claim every label: Label {
    state.pallets.row(label)?.status == old state.pallets.row(label)?.status
  }

  claim every id: ClaimId {
    if state.claims.row(id)?.status == :collected {
      state.claims.row(id) == old state.claims.row(id)
    }
  }

  // Its own window is the one that it last declared, which is what its claims are judged by.
  claim if command is :set_window(declared) {
    succeeds and state.windows.row(pantry) == declared
  } else {
    identical(state.windows, old state.windows)
  }

  match command {
    :set_window(window) => {
      state.set_window(pantry, window)
      lines.ok
    }
    :claim_cases(key, label, cases) =>
      lines.ok_claim(key, state.grant((pantry, key), label, cases, now))
    :extend(key, trip) => lines.ok_claim(key, state.extend((pantry, key), trip, now))
    :release(key) => {
      state.release((pantry, key), now)
      lines.ok
    }
    :acknowledge(label) => {
      state.acknowledge((pantry, label))
      lines.ok
    }
  }
}
