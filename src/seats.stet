// Counts each client's connections. One that has logged in may stay for good, so without a limit,
// one runaway client could take every place that the server has, and lock the others out.
import ./access { Caller }
import ./refusal { Refusal }

const max_per_client = 50

pub shared port Seats = Roster { add, remove }

// The ids of the seats that each client has.
pub type Roster { taken: Map<Caller, Set<Int>> = Map(), last_id: Int = 0 }

pub fn Roster.new() -> Roster { Roster {} }

fn Roster.add(edit self, caller: Caller) -> Seat? {
  edit ids = @taken.get_or_insert(caller, Set())
  if ids.size >= max_per_client { return none }
  @last_id += 1
  ids.add(@last_id)
  Seat { caller, id: @last_id }
}

fn Roster.remove(edit self, caller: Caller, id: Int) {
  if edit @taken.get(caller) is some(ids) { ids.swap_remove(id) }
}

// However its connection ends, even in a panic, a Seat is dropped, and that frees it.
pub unique type Seat { caller: Caller, id: Int } cleanup Seats.remove(caller, id)

pub fn reserve(caller: Caller) -> Seat { Seats.add(caller) else fail Refusal.too_many_connections }
