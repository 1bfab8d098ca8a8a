// The commands that write. Each is one change to the store, so it takes effect whole or not at all,
// and its reply is returned only once it's safely on disk.
import server/rules
import ./lines
import ./protocol { BankCommand }
import ./state { database }

pub fn run_for_bank(command: BankCommand) -> Text {
  database.change(rules.no_caller(), (state, tx) => match command {
    :post(label, cases, expires, contents) => {
      state.post(label, cases, expires, contents, tx.now)
      lines.ok
    }
  })
}
