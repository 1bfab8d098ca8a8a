// Ends claims and pallets as their times pass, including any that passed while the server was down.
import tasks
import server/jobs
import ./state { database }

// Runs until the server stops.
pub fn run() {
  _ = tasks.all(
    () => jobs.when_due(
      database,
      state => state.claims.times(it => it.lapses),
      (state, tx, id) => state.lapse(id, tx.now),
    ),
    () => jobs.when_due(
      database,
      state => state.pallets.times(it => it.expires),
      (state, tx, label) => state.expire(label, tx.now),
    ),
  )
}
