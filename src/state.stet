// The stored data, and the rules that every change to it has to follow.
part pallets, claims

import server/saved_state
import server/store
import ./refusal { Refusal }
import ./terms { CaseCount, Cases, Contents, Label, Name, Window }

pub type State {
  pub readonly pallets: store.Table<Label, Pallet, store.InMemory, PalletIndexes> = store.Table(),
  pub readonly windows: store.Table<Name, Window> = store.Table(),
}

pub State is store.Tables

pub const database = saved_state.Database<State>.new()

pub State is saved_state.Stored {
  // This runs after every change, and nothing is saved if a rule is broken.
  fn rules(before: State, after: State, edit tx: saved_state.Tx) {
    posts_are_fixed = after.pallets.all_changes(before.pallets, (_, old_pallet, new_pallet) => {
      earlier = old_pallet else return true
      new_pallet is some(later)
        and later.posted == earlier.posted
        and later.expires == earlier.expires
        and later.contents == earlier.contents
    })

    tx.guard_rule("what was posted is never changed or removed", posts_are_fixed)
  }
}
