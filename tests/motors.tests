// Compares plans for drawn units that sweep and park with a slow model, which tries every value.

import random
import ../laser { Effort, Plan, Unit }
import ../src/goals { Priority }
import ../src/orders { Change }
import ../src/requests { Locks, Request }
import ../src/setups { Setting, Setup }
import ./drawn { pick }
import ./samples { Sample }

// One request to one unit. `end` is allowed.
data Model {
  sample: Sample,
  sweeping: List<Setting>,
  parking: Map<Setting, i32>,
  start: Setup,
  end: Setup,
  locks: Locks,
}

// Lists the setups that a change passes through and reaches.
fn Model.passes(self, from: Setup, setting: Setting, to: i32) -> List<Setup> {
  var setups = List<Setup>(), steps = from.get(setting)
  while steps != to {
    steps = if not @sweeping.has(setting) { to } else if steps < to { steps + 1 } else { steps - 1 }
    setups.push(from.changed(setting, steps))
  }

  setups
}

fn Model.can_move(self, from: Setup, setting: Setting, to: i32) -> Bool {
  to != from.get(setting) and @passes(from, setting, to).all(setup => @sample.allowed.has(setup))
}

// Lists the first forbidden setup of each way of changing each setting once, or returns none if one
// of them has none.
fn Model.first_stops(self) -> List<Setup>? {
  var stops = List<Setup>()
  for way in ways() {
    var setups: List<Setup> = [@start]
    for setting in way {
      setups.append(@passes(setups[setups.size - 1], setting, @end.get(setting)))
    }

    stops.push(try setups[1..].first_where(setup => not @sample.allowed.has(setup)))
  }

  stops
}

fn ways() -> List<List<Setting>> {
  Priority.all.map(one => one.name.split('_').filter_map(name => Setting.from_name(name)))
}

fn Model.in_the_way(self) -> List<Text> {
  stops = @first_stops() else return []
  names = ["rate", "energy", "length"] + List.filled_by(9, index => "limit {index}")
  names.filter(name => stops.any(stop => @sample.broken_by(stop).has(name)))
}

// Counts the changes when the settings take turns, and each goes as far as it can.
fn Model.changes_by_turns(self, turns: [Setting]) -> Int? {
  var at = @start, count = 0
  while at != @end {
    before = count
    for setting in turns {
      (first, last) = (at.get(setting), @end.get(setting))
      values = List.filled_by((last - first).abs(), i => i32(last - i * (last - first).sign()))
      furthest = values.first_where(steps => @can_move(at, setting, steps)) else continue
      if @locks.has(setting) and furthest != last { continue }

      at = at.changed(setting, furthest)
      count += 1
    }

    if count == before { return none }
  }

  count
}

// The same, when just two take turns, and one change of the third then finishes the trip.
fn Model.changes_by_waiting(self, turns: [Setting]) -> Int? {
  nearly = @end.changed(turns[2], @start.get(turns[2]))
  if not @can_move(nearly, turns[2], @end.get(turns[2])) { return none }

  (try Model { ..self, end: nearly }.changes_by_turns(turns[..2])) + 1
}

// Lists the values that a setting has after each of its changes, if it's parked and if it isn't.
fn Model.itineraries(self, setting: Setting) -> List<List<i32>> {
  (first, last) = (@start.get(setting), @end.get(setting))
  straight: List<i32> = if first == last { [] } else { [last] }
  place = @parking.get(setting) else return [straight]
  if @locks.has(setting) or place == first or place == last {
    [straight]
  } else {
    [straight, [place, last]]
  }
}

// Says whether the settings can follow these itineraries, interleaved in some way.
fn Model.can_follow(self, from: Setup, itineraries: [List<i32>]) -> Bool {
  itineraries.all(one => one.is_empty()) or Setting.all.any(setting => {
    to = itineraries[Int(setting)].first() else return false
    var rest = copy itineraries
    _ = rest[Int(setting)].remove(0)
    @can_move(from, setting, to) and @can_follow(from.changed(setting, to), rest)
  })
}

fn Model.fewest_by_parking(self) -> Int? {
  var counts = List<Int>()
  for rate in @itineraries(:rate) {
    for energy in @itineraries(:energy) {
      for length in @itineraries(:length) {
        if @can_follow(@start, [rate, energy, length]) {
          counts.push(rate.size + energy.size + length.size)
        }
      }
    }
  }

  counts.min()
}

// Checks that each change can be made, and that an order that parks takes no other detour.
fn Model.check_changes(self, changes: [Change]) {
  var at = @start
  for change in changes {
    Change { setting, setup, parks } = change
    expect @can_move(at, setting, setup.get(setting))
    expect setup == at.changed(setting, setup.get(setting))
    if parks { expect @parking.get(setting) == setup.get(setting) }
    at = setup
  }

  expect at == @end
  if not changes.any(change => change.parks) { return }

  for setting in Setting.all {
    own = changes.filter(change => change.setting == setting)
    expect @itineraries(setting).has(own.map(change => change.setup.get(setting)))
    for i, change in own { expect change.parks == (i < own.size - 1) }
  }
}

fn Model.check(self, plan: Plan, effort: Effort) {
  counts = ways().filter_map(turns => @changes_by_turns(turns))
    + ways().filter_map(turns => @changes_by_waiting(turns))
  by_turns = counts.filter(n => n <= effort.max_changes).min()
  by_parking = if @fewest_by_parking() is some(n) and n <= effort.max_changes { n } else { none }
  changes = plan.order else {
    expect by_parking is none and by_turns is none
    expect plan.in_the_way == @in_the_way()
    return
  }

  @check_changes(changes)
  expect plan.in_the_way.is_empty() and changes.size <= effort.max_changes
  if changes.any(change => change.parks) {
    expect changes.size == by_parking and @first_stops() is not none
    expect by_turns is none
  } else {
    expect changes.size == by_turns
  }
}

fn Model.description(self) -> Text {
  sweeps = @sweeping.map(setting => "{setting.name} sweeps\n")
  parks = @parking.map((setting, steps) => "{setting.name} parks at {steps}\n")
  parks.join("") + @sample.description + sweeps.join("")
}

// Prefers a request that changing each setting once can't meet, since few others park.
fn random_model(edit rng: random.Rng, sample: Sample) -> Model {
  for _ in 0..pick(edit rng, [0, 30, 30, 30]) {
    model = any_model(edit rng, sample)
    if model.first_stops() is not none and sample.allowed.has(model.start) { return model }
  }

  any_model(edit rng, sample)
}

fn any_model(edit rng: random.Rng, sample: Sample) -> Model {
  parked = Setting.all.filter(_ => rng.below(8) > 0)
  is_anywhere = rng.below(2) == 0
  Model {
    sample,
    sweeping: Setting.all.filter(_ => rng.below(4) > 0),
    parking: Map.of(parked, setting => (setting, random_place(edit rng, sample, setting))),
    start: if is_anywhere { sample.random_setup(edit rng) } else { pick(edit rng, sample.allowed) },
    end: pick(edit rng, sample.allowed),
    locks: Locks { rate: rng.below(8) == 0, energy: rng.below(8) == 0, length: rng.below(8) == 0 },
  }
}

// This is usually at one end of the range, where it's most likely to be out of the way.
fn random_place(edit rng: random.Rng, sample: Sample, setting: Setting) -> i32 {
  values = sample.allowed.map(setup => setup.get(setting)).sorted()
  values[pick(edit rng, [0, 0, values.size - 1, values.size - 1, rng.below(values.size)])]
}

test "orders that sweep and park agree with the model" (seed: u32) {
  var rng = random.new(seed)
  sample = if rng.below(3) == 0 {
    samples.random_sample(edit rng)
  } else {
    samples.random_maze(edit rng)
  }

  if sample.allowed.is_empty() { return }

  for _ in 0..10 {
    model = random_model(edit rng, sample)
    request = Request {
      wanted: model.end,
      priority: pick(edit rng, Priority.all),
      locks: model.locks,
      // The end is allowed, so it's the answer whatever these are, and they mustn't affect the way.
      acceptable: sample.random_acceptable(edit rng),
    }

    effort = Effort {
      max_splits: pick(edit rng, [u32(0), 1000, 1000]),
      max_changes: if rng.below(3) == 0 { u32(rng.below(7)) } else { u32.max_value() },
    }

    model.check(Unit.compile(model.description()).plan(model.start, request, effort), effort)
  }
}

test "sweeping and parking change no answer, binding or refusal" (seed: u32) {
  var rng = random.new(seed)
  sample = samples.random_sample(edit rng)
  if sample.allowed.is_empty() { return }

  model = random_model(edit rng, sample)
  (plain, moving) = (Unit.compile(sample.description), Unit.compile(model.description()))
  for _ in 0..5 {
    request = sample.random_request(edit rng)
    effort = Effort { max_splits: pick(edit rng, [u32(1), 1000]) }
    expect answer(moving, model.start, request, effort)
      == answer(plain, model.start, request, effort)
  }
}

fn answer(unit: Unit, current: Setup, request: Request, effort: Effort) -> Text {
  plan = unit.plan(current, request, effort) catch refusal { return "{refusal}" }
  "{plan.setup} {plan.bindings}"
}
