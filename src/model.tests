// Compares the state with a plain model, over generated steps. The model stores no counts and
// never sweeps: it works everything out from the lists of what was posted and granted.
import time
import ./access { Caller }
import ./news { Feed }
import ./state { State }

// There are few of each, so that steps often meet.
type Pantry = ann | bo
type Viewer = bank | ann | bo
type Lot = pears | rice
type Key = one | two | three
type Hazard = mold | glass | listeria
type Few = Int where 1 <= it <= 6
type SmallBatch = Int where 1 <= it <= 3

type Step =
  | post(Lot, cases: Few, shelf_life: Few)
  | window(Pantry, minutes: Few)
  | request(Pantry, Key, Lot, cases: Few)
  | extend(Pantry, Key, minutes: Few)
  | release(Pantry, Key)
  | pick_up(Pantry, Key)
  | write_off(Key, Lot, cases: Few)
  | recall(Lot, Hazard)
  | acknowledge(Pantry, Lot)
  | wait(minutes: Few)

data Post { lot: Lot, cases: Int, expires: Int }

data Grant {
  pantry: Pantry,
  key: Key,
  lot: Lot,
  cases: Int,
  since: Int,
  until: Int,
  ending: Text? = none,
}

data Loss { key: Key, lot: Lot, cases: Int }

// Times are in minutes.
data Model {
  now: Int = 0,
  posts: List<Post> = [],
  windows: Map<Pantry, Int> = Map(),
  grants: List<Grant> = [],
  losses: List<Loss> = [],
  recalls: Map<Lot, List<Hazard>> = Map(),  // The present reason comes last.
  pulled: Set<(Pantry, Lot)> = Set(),
}

fn Grant.status(self, now: Int) -> Text {
  @ending else if now < @until { "held" } else { "lapsed" }
}

fn Model.available(self, post: Post) -> Int {
  taken = @grants.filter(it => it.lot == post.lot and it.status(@now) is "held" | "collected")
  lost = @losses.filter(it => it.lot == post.lot)
  post.cases - taken.sum(it => it.cases) - lost.sum(it => it.cases)
}

// Returns "OK" or a refusal's code.
fn Model.apply(edit self, step: Step) -> Text {
  match step {
    :post(lot, cases, shelf_life) => {
      post = Post { lot, cases, expires: @now + shelf_life }
      if @posts.any(it => it.lot == lot and it != post) { return "label_reused" }
      @posts.push_unique(post)
    }
    :window(pantry, minutes) => @windows[pantry] = minutes
    :request(pantry, key, lot, cases) => return @request(pantry, key, lot, cases)
    :extend(pantry, key, minutes) => return @extend(pantry, key, minutes)
    :release(pantry, key) => return @end(pantry, key, "released")
    :pick_up(pantry, key) => return @end(pantry, key, "collected")
    :write_off(key, lot, cases) => return @write_off(Loss { key, lot, cases })
    :recall(lot, hazard) => return @recall(lot, hazard)
    :acknowledge(pantry, lot) => {
      if not @recalls.has(lot) or @collected(pantry, lot) == 0 { return "no_such_notice" }
      @pulled.add((pantry, lot))
    }
    :wait(minutes) => @now += minutes
  }

  "OK"
}

fn Model.request(edit self, pantry: Pantry, key: Key, lot: Lot, cases: Int) -> Text {
  if @grants.first_where(it => it.pantry == pantry and it.key == key) is some(first) {
    if first.lot != lot or first.cases != cases { return "key_reused" }
    return if first.status(@now) == "held" { "OK" } else { first.status(@now) }
  }

  post = @posts.first_where(it => it.lot == lot) else return "no_such_pallet"
  home_at = @now + (@windows.get(pantry) else return "no_window")
  if @recalls.has(lot) { return "recalled" }
  if post.expires <= @now { return "expired" }
  if post.expires < home_at { return "shelf_life" }
  if @available(post) < cases { return "not_enough" }
  @grants.push(Grant { pantry, key, lot, cases, since: @now, until: home_at })
  "OK"
}

fn Model.extend(edit self, pantry: Pantry, key: Key, minutes: Int) -> Text {
  at = @grants.find_where(it => it.pantry == pantry and it.key == key) else return "no_such_claim"
  grant = @grants[at]
  if grant.status(@now) != "held" { return grant.status(@now) }
  home_at = max(grant.until, grant.since + minutes)
  if @posts.any(it => it.lot == grant.lot and it.expires < home_at) { return "shelf_life" }
  @grants[at].until = home_at
  "OK"
}

fn Model.end(edit self, pantry: Pantry, key: Key, ending: Str) -> Text {
  at = @grants.find_where(it => it.pantry == pantry and it.key == key) else return "no_such_claim"
  status = @grants[at].status(@now)
  if status != "held" { return status }
  @grants[at].ending = ending
  "OK"
}

fn Grant.is_held_on(self, lot: Lot, now: Int) -> Bool { @lot == lot and @status(now) == "held" }

fn Model.write_off(edit self, loss: Loss) -> Text {
  if @losses.has(loss) { return "OK" }
  if @losses.any(it => it.key == loss.key) { return "key_reused" }
  post = @posts.first_where(it => it.lot == loss.lot) else return "no_such_pallet"
  if @recalls.has(loss.lot) { return "recalled" }
  if post.expires <= @now { return "expired" }
  held = @grants.filter(it => it.is_held_on(loss.lot, @now))
  if @available(post) + held.sum(it => it.cases) < loss.cases { return "not_enough" }

  for at in reverse 0..@grants.size {
    if @available(post) < loss.cases and @grants[at].is_held_on(loss.lot, @now) {
      @grants[at].ending = "cancelled"
    }
  }

  @losses.push(loss)
  "OK"
}

fn Model.recall(edit self, lot: Lot, hazard: Hazard) -> Text {
  if not @posts.any(it => it.lot == lot) { return "no_such_pallet" }
  reasons = @recalls.get(lot) else []
  has_notices = Pantry.all.any(pantry => @collected(pantry, lot) > 0)
  if not reasons.is_empty() and (not has_notices or reasons.last() == hazard) { return "OK" }
  if reasons.has(hazard) { return "superseded" }

  @recalls.get_or_insert(lot, []).push(hazard)
  for pantry in Pantry.all { @pulled.swap_remove((pantry, lot)) }
  for edit grant in @grants {
    if grant.is_held_on(lot, @now) { grant.ending = "cancelled" }
  }

  "OK"
}

fn Model.collected(self, pantry: Pantry, lot: Lot) -> Int {
  own = @grants.filter(it => it.pantry == pantry and it.lot == lot)
  own.filter(it => it.status(@now) == "collected").sum(it => it.cases)
}

fn Model.notices(self, viewer: Viewer) -> List<Text> {
  var notices = List<Text>()
  for pantry in Pantry.all.filter(it => viewer is :bank or viewer.name == it.name) {
    for lot in Lot.all {
      hazard = @recalls.get(lot)?.last() else continue
      cases = @collected(pantry, lot)
      if cases == 0 { continue }
      status = if @pulled.has((pantry, lot)) { "done" } else { "pending" }
      notices.push("NOTICE {pantry.name} {lot.name} {status} {cases} {hazard.name}")
    }
  }

  notices
}

fn time_at(minutes: Int) -> Text { time.format(Moment.epoch() + minutes * 1m) }

// The latest line that this client should have heard about each pallet, claim and notice.
fn Model.board(self, viewer: Viewer) -> List<Text> {
  pallets = @posts.map(post => {
    by_time = if @now < post.expires { "open" } else { "expired" }
    status = if @recalls.has(post.lot) { "recalled" } else { by_time }
    "PALLET {post.lot.name} {status} {@available(post)} {post.cases} {time_at(post.expires)} food"
  })

  visible = @grants.filter(it => viewer is :bank or viewer.name == it.pantry.name)
  claims = visible.map(it => {
    terms = "{it.lot.name} {it.cases} {time_at(it.until)}"
    "CLAIM {it.pantry.name} {it.key.name} {it.status(@now)} {terms}"
  })

  (pallets + claims + @notices(viewer)).sorted()
}

fn apply(edit state: State, edit now: Moment, step: Step) {
  match step {
    :post(lot, cases, shelf_life) => state.post(lot.name, cases, now + shelf_life * 1m, "food", now)
    :window(pantry, minutes) => state.set_window(pantry.name, minutes * 1m)
    :request(pantry, key, lot, cases) =>
      _ = state.grant((pantry.name, key.name), lot.name, cases, now)
    :extend(pantry, key, minutes) => _ = state.extend((pantry.name, key.name), minutes * 1m, now)
    :release(pantry, key) => state.release((pantry.name, key.name), now)
    :pick_up(pantry, key) => _ = state.pick_up((pantry.name, key.name), now)
    :write_off(key, lot, cases) => state.write_off(key.name, lot.name, cases, now)
    :recall(lot, hazard) => state.recall(lot.name, hazard.name, now)
    :acknowledge(pantry, lot) => state.acknowledge((pantry.name, lot.name))
    :wait(minutes) => {
      now += minutes * 1m
      for id in state.claims.all_by(it => it.lapses.index).through(now).keys() {
        state.lapse(id, now)
      }

      for label in state.pallets.all_by(it => it.expires.index).through(now).keys() {
        state.expire(label, now)
      }
    }
  }
}

// `heard` has the latest line about each pallet, claim and notice, as a client would keep it.
data Client { viewer: Viewer, feed: Feed, heard: Map<Text, Text> = Map() }

fn Viewer.caller(self) -> Caller {
  if self is :bank { :bank } else { :pantry(@name) }
}

fn connect(viewer: Viewer, state: State) -> Client {
  Client { viewer, feed: Feed(viewer.caller(), state) }
}

// Whatever a client is sent has to be true now, and meant for it.
fn Client.hear(edit self, text: Str, model: Model) {
  for line in text.lines() {
    words = line.words().list()
    subject = words.first_items(if words[0] == "PALLET" { 2 } else { 3 }).join(" ")
    expect model.board(@viewer).has(line)
    @heard[subject] = line
  }
}

fn Client.read_batch(edit self, state: State, model: Model, batch_size: SmallBatch) {
  @hear(@feed.advance(state, batch_size), model)
}

fn Client.catch_up(edit self, state: State, model: Model, batch_size: SmallBatch) {
  while @feed.is_behind(state) { @read_batch(state, model, batch_size) }
  expect @heard.values().sorted() == model.board(@viewer)
}

// What a client does after a step.
type Reading = falls_behind | reads_a_batch | catches_up

// With the longer openings, more claims are granted, and the first batch of news is already full.
// With the longest, there's food to give notices for, and a reason has been replaced.
const opening: List<Step> = [
  :post(:pears, 6, 6),
  :window(:ann, 2),
  :request(:ann, :one, :pears, 2),
  :post(:rice, 6, 4),
  :window(:bo, 3),
  :request(:bo, :one, :rice, 1),
  :request(:ann, :two, :rice, 1),
  :request(:bo, :two, :pears, 1),
  :request(:ann, :three, :pears, 1),
  :extend(:ann, :one, 4),
  :pick_up(:ann, :one),
  :pick_up(:bo, :two),
  :pick_up(:ann, :two),
  :recall(:rice, :mold),
  :recall(:pears, :mold),
  :acknowledge(:ann, :pears),
  :recall(:pears, :glass),
]

// The three Readings are the bank's, Ann's and Bo's.
test "the replies and each client's news agree with a plain model" (
  steps: List<(Step, [Reading; 3])>,
  batch_size: SmallBatch,
) {
  var state = State.new(), now = Moment.epoch(), model = Model {}
  var clients = Viewer.all.map(viewer => connect(viewer, state))

  head_start =
    opening[..each(0, 3, 8, 10, 13, 14, 17)].map(step => (step, [Reading.falls_behind; 3]))
  for (step, readings) in head_start + steps {
    var outcome: Text = "OK"
    apply(edit state, edit now, step) catch refusal { outcome = refusal.explanation().cut(' ').0 }
    expect outcome == model.apply(step)

    for i, reading in readings {
      match reading {
        :falls_behind => {}
        :reads_a_batch => clients[i].read_batch(state, model, batch_size)
        :catches_up => clients[i].catch_up(state, model, batch_size)
      }
    }
  }

  for edit client in clients { client.catch_up(state, model, batch_size) }
}
