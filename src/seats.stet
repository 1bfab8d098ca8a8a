// Counts each client's connections. One that has logged in may stay for good, so without a limit,
// one runaway client could take every place that the server has, and lock the others out.
import ./access { Caller }
import ./refusal { Refusal }
import ./terms { Name }

const max_per_client = 50

pub shared port Seats = Roster { add, remove }

// The ids of the seats that each client has, out of the `places` that the listener has in all.
pub type Roster {
  places: Int,
  bank: Set<Int> = Set(),
  pantries: Map<Name, Set<Int>> = Map(),
  last_id: Int = 0,
}
  // However many pantries log in, they leave five places for the bank.
  claim @pantries.values().sum(ids => ids.size) <= max(@places - 5, 0)

pub fn Roster.new(places: Int) -> Roster { Roster { places } }

fn Roster.add(edit self, caller: Caller) -> Seat? {
  edit ids = match caller {
    :bank => @bank
    :pantry(name) => @pantries.get_or_insert(name, Set())
  }

  if ids.size >= max_per_client { return none }
  @last_id += 1
  ids.add(@last_id)
  Seat { caller, id: @last_id }
}

fn Roster.remove(edit self, caller: Caller, id: Int) {
  match caller {
    :bank => _ = @bank.swap_remove(id)
    :pantry(name) => if edit @pantries.get(name) is some(ids) { ids.swap_remove(id) }
  }
}

// However its connection ends, even in a panic, a Seat is dropped, and that frees it.
pub unique type Seat { caller: Caller, id: Int } cleanup Seats.remove(caller, id)

pub fn reserve(caller: Caller) -> Seat { Seats.add(caller) else fail Refusal.too_many_connections }
