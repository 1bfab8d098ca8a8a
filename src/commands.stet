// The commands that write. Each is one change to the store, so it takes effect whole or not at all,
// and its reply is returned only once it's safely on disk.
import server/rules
import ./lines
import ./protocol { BankCommand, PantryCommand }
import ./state { database }
import ./terms { Name }

pub fn run_for_bank(command: BankCommand) -> Text {
  database.change(rules.no_caller(), (state, tx) => match command {
    :post(label, cases, expires, contents) => {
      state.post(label, cases, expires, contents, tx.now)
      lines.ok
    }
    :pick_up(pantry, key) => lines.ok_claim(key, state.pick_up((pantry, key), tx.now))
  })
}

pub fn run_for_pantry(pantry: Name, command: PantryCommand) -> Text {
  database.change(rules.no_caller(), (state, tx) => match command {
    :set_window(window) => {
      state.set_window(pantry, window)
      lines.ok
    }
    :claim_cases(key, label, cases) =>
      lines.ok_claim(key, state.grant((pantry, key), label, cases, tx.now))
    :release(key) => {
      state.release((pantry, key), tx.now)
      lines.ok
    }
  })
}
