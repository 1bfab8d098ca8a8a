// Keeps the last of the memory for recalls. Claims and pallets are kept for good, so any server
// fills up in the end, and it still has to be able to withdraw unsafe food. So the commands that
// could fill it get try_later some way short of the point where the store would refuse everything.
import runtime
import server/config
import server/rules
import ./protocol { BankCommand, PantryCommand }
import ./refusal { Refusal }
import ./state { State, database }

// New pallets and claims stop first, so that a late driver can still extend.
const kept_from_new_rows = 4 << 20
const kept_from_extensions = 3 << 20

// These two return how many bytes a command has to leave free, or none if it may use the room.
// Those that may are the ones that deal with food that's already on offer, and a window, of which
// each pantry has only one.
pub fn kept_from_bank(command: BankCommand) -> Size? {
  match command {
    :post(_, _, _, _) => kept_from_new_rows
    :pick_up(_, _) | :write_off(_, _, _) | :recall(_, _) => none
  }
}

pub fn kept_from_pantry(command: PantryCommand) -> Size? {
  match command {
    :claim_cases(_, _, _) => kept_from_new_rows
    :extend(_, _) => kept_from_extensions
    :set_window(_) | :release(_) | :acknowledge(_) => none
  }
}

// Whether this many bytes are free below each of two ceilings.
fn leaves_free(bytes: Size) -> Bool {
  limit = runtime.read(:memory_limit) else return true
  in_use = runtime.read(:memory) else panic("memory that's limited is measured")

  // The store can refuse a recall once 75% of the limit is in use, by data, connections or code.
  total_fits = in_use + bytes < limit / 4 * 3

  // The library's own ceiling is 70% of the limit, and only counts what outlasts a request. Holding
  // the data under it leaves a share for clients that connect later.
  total_fits and config.has_memory_for_growth(bytes)
}

type NoRoom {}

// Saves a command as one change, unless that would take from the bytes that are `kept` from it.
//
// A resend or a refusal needs no room, and gets its usual reply. So the command always runs, and
// is undone if it turns out to have saved a pallet, a claim or a notice, each of which moves the
// state's revision. A new window doesn't move it, so this couldn't hold one back.
pub fn save(kept: Size?, apply: fn(edit State, Moment) -> Text fails Refusal) -> Text {
  has_room = if kept is some(bytes) { leaves_free(bytes) } else { true }
  database.change(rules.no_caller(), (state, tx) => {
    revision = state.revision
    reply = apply(edit state, tx.now)
    if not has_room and state.revision > revision { fail NoRoom {} }
    reply
  }) catch NoRoom(_) {
    Log.line("can't save a change: the remaining memory is kept for recalls")
    fail Refusal.try_later
  }
}
