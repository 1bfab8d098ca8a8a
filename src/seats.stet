// Counts each client's connections. One that has logged in may stay for good, so without a limit,
// one runaway client could lock the others out, or the pantries together could lock out the bank.
import server/listener
import ./access { Caller }
import ./refusal { Refusal }
import ./terms { Name }

const max_per_client = 50

// Five are for the bank. The other three are for connections that haven't logged in yet, since a
// full listener only ends one of those for a newcomer at once if there are more than three.
const kept_from_pantries = 5 + 3

pub shared port Seats = Roster { add, remove }

// The ids of the seats that each client has, out of the `places` that the listener has in all.
pub type Roster {
  places: Int,
  bank: Set<Int> = Set(),
  pantries: Map<Name, Set<Int>> = Map(),
  last_id: Int = 0,
}
  // However many pantries log in, they leave five places for the bank.
  claim @pantries.values().sum(ids => ids.size) <= max(@places - 5, 0)

pub fn Roster.new(places: Int) -> Roster { Roster { places } }

type Admission = seated(Seat) | has_too_many | full

fn Roster.add(edit self, caller: Caller) -> Admission {
  // Only the bank's own connections can keep it out.
  claim if caller is :bank { (result is :seated(_)) == (old @bank.size < 50) }

  pantry_seats = @pantries.values().sum(ids => ids.size)
  is_full = caller is :pantry(_) and pantry_seats + kept_from_pantries >= @places
  edit ids = match caller {
    :bank => @bank
    :pantry(name) => @pantries.get_or_insert(name, Set())
  }

  if ids.size >= max_per_client { return :has_too_many }
  if is_full { return :full }
  @last_id += 1
  ids.add(@last_id)
  :seated(Seat { caller, id: @last_id })
}

fn Roster.remove(edit self, caller: Caller, id: Int) {
  match caller {
    :bank => _ = @bank.swap_remove(id)
    :pantry(name) => if edit @pantries.get(name) is some(ids) { ids.swap_remove(id) }
  }
}

// However its connection ends, even in a panic, a Seat is dropped, and that frees it.
pub unique type Seat { caller: Caller, id: Int } cleanup Seats.remove(caller, id)

pub fn reserve(caller: Caller) -> Seat {
  match Seats.add(caller) {
    :seated(seat) => seat
    :has_too_many => fail Refusal.too_many_connections
    :full => fail listener.EndReason.full
  }
}
