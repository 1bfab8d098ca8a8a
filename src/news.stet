// Tells a client about pallets and claims as they change.
//
// Each saved row has a revision, and a client's Feed is just how far through those it has got. So
// nothing queues up for a slow client, and it holds up nobody else. If a row changes several times
// before the client is ready, it's sent only the latest.
import ./access { Caller }
import ./lines
import ./state { State }

pub type BatchSize = Size where it >= 1

// The client has been sent every row that it may see, up to these revisions.
pub type Feed { caller: Caller, pallets_through: Int, claims_through: Int }

// Starts with whatever happens after `state`.
pub fn Feed.new(caller: Caller, state: State) -> Feed {
  Feed { caller, pallets_through: state.revision, claims_through: state.revision }
}

pub fn Feed.is_behind(self, state: State) -> Bool {
  min(@pallets_through, @claims_through) < state.revision
}

// Returns the next lines, about at most `batch_size` claims and as many pallets. There may be none.
pub fn Feed.advance(edit self, state: State, batch_size: BatchSize) -> Text {
  claims = state.claims_changed(@caller, @claims_through, batch_size)
  pallets = state.pallets_changed(@pallets_through, batch_size)

  // Only a full batch can have left anything out.
  @claims_through = claims.get(batch_size - 1)?.1.revision else state.revision
  @pallets_through = pallets.get(batch_size - 1)?.1.revision else state.revision
  lines.claims(claims) + lines.pallets(pallets)
}
