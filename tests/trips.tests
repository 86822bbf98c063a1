// A slow model of the orders between two setups, which tries every value. It shares no code with
// the library's search for an order.

import random
import ../laser { Effort, Plan }
import ../src/goals { Priority }
import ../src/orders { Change }
import ../src/requests { Locks }
import ../src/setups { Setting, Setup }
import ./samples { Sample }

// One trip on one unit. `end` is allowed.
pub data Model {
  allowed: Set<Setup>,
  sweeping: List<Setting> = [],
  parking: Map<Setting, i32> = Map(),
  start: Setup,
  end: Setup,
  locks: Locks,
}

pub fn random_locks(edit rng: random.Rng) -> Locks {
  Locks { rate: rng.below(8) == 0, energy: rng.below(8) == 0, length: rng.below(8) == 0 }
}

fn Model.is_locked(self, setting: Setting) -> Bool {
  [@locks.rate, @locks.energy, @locks.length][Int(setting)]
}

// Lists the setups that a change passes through and reaches.
fn Model.passes(self, from: Setup, setting: Setting, to: i32) -> List<Setup> {
  var setups = List<Setup>(), steps = from.get(setting)
  while steps != to {
    steps = if not @sweeping.has(setting) { to } else if steps < to { steps + 1 } else { steps - 1 }
    setups.push(from.changed(setting, steps))
  }

  setups
}

fn Model.can_move(self, from: Setup, setting: Setting, to: i32) -> Bool {
  to != from.get(setting) and @passes(from, setting, to).all(setup => @allowed.has(setup))
}

// Lists the first forbidden setup of each way of changing each setting once, or returns none if one
// of them has none.
pub fn Model.first_stops(self) -> List<Setup>? {
  var stops = List<Setup>()
  for way in ways() {
    var setups: List<Setup> = [@start]
    for setting in way {
      setups.append(@passes(setups[setups.size - 1], setting, @end.get(setting)))
    }

    stops.push(try setups[1..].first_where(setup => not @allowed.has(setup)))
  }

  stops
}

fn ways() -> List<List<Setting>> {
  Priority.all.map(one => one.name.split('_').filter_map(name => Setting.from_name(name)))
}

fn Model.in_the_way(self, sample: Sample) -> List<Text> {
  stops = @first_stops() else return []
  names = ["rate", "energy", "length"] + List.filled_by(9, index => "limit {index}")
  names.filter(name => stops.any(stop => sample.broken_by(stop).has(name)))
}

// Lists the setups that one change of a setting may lead to with no detour, the furthest first.
fn Model.moves(self, from: Setup, setting: Setting) -> List<Setup> {
  var found = List<Setup>(), steps = @end.get(setting)
  while steps != from.get(setting) {
    if @can_move(from, setting, steps) { found.push(from.changed(setting, steps)) }
    if @is_locked(setting) { break }
    steps += if steps < from.get(setting) { 1 } else { -1 }
  }

  found
}

// Counts the changes when the settings take turns, and each goes as far as it can.
fn Model.changes_by_turns(self, turns: [Setting]) -> Int? {
  var at = @start, count = 0
  while at != @end {
    before = count
    for setting in turns {
      at = @moves(at, setting).first() else continue
      count += 1
    }

    if count == before { return none }
  }

  count
}

// The same, when just two take turns, and one change of the third then finishes the trip.
fn Model.changes_by_waiting(self, turns: [Setting]) -> Int? {
  nearly = @end.changed(turns[2], @start.get(turns[2]))
  if not @can_move(nearly, turns[2], @end.get(turns[2])) { return none }

  (try Model { ..self, end: nearly }.changes_by_turns(turns[..2])) + 1
}

pub fn Model.fewest_by_turns(self) -> Int? {
  together = ways().filter_map(turns => @changes_by_turns(turns))
  (together + ways().filter_map(turns => @changes_by_waiting(turns))).min()
}

// Tries every order that takes no detour, shortest first.
pub fn Model.fewest_of_any_order(self) -> Int? {
  var seen = Set.of([@start]), latest: List<Setup> = [@start], count = 0
  while not seen.has(@end) {
    reached = latest.flat_map(from => Setting.all.flat_map(setting => @moves(from, setting)))
    latest = Set.of(reached).difference(seen).keys()
    if latest.is_empty() { return none }

    seen.extend(latest)
    count += 1
  }

  count
}

// Lists the values that a setting has after each of its changes, if it's parked and if it isn't.
fn Model.itineraries(self, setting: Setting) -> List<List<i32>> {
  (first, last) = (@start.get(setting), @end.get(setting))
  straight: List<i32> = if first == last { [] } else { [last] }
  place = @parking.get(setting) else return [straight]
  if @is_locked(setting) or place == first or place == last {
    [straight]
  } else {
    [straight, [place, last]]
  }
}

// Says whether the settings can follow these itineraries, interleaved in some way.
fn Model.can_follow(self, from: Setup, itineraries: [List<i32>]) -> Bool {
  itineraries.all(one => one.is_empty()) or Setting.all.any(setting => {
    to = itineraries[Int(setting)].first() else return false
    var rest = copy itineraries
    _ = rest[Int(setting)].remove(0)
    @can_move(from, setting, to) and @can_follow(from.changed(setting, to), rest)
  })
}

fn Model.fewest_by_parking(self) -> Int? {
  var counts = List<Int>()
  for rate in @itineraries(:rate) {
    for energy in @itineraries(:energy) {
      for length in @itineraries(:length) {
        if @can_follow(@start, [rate, energy, length]) {
          counts.push(rate.size + energy.size + length.size)
        }
      }
    }
  }

  counts.min()
}

// Checks that each change can be made, and that the order takes no detour but parking.
fn Model.check_changes(self, changes: [Change]) {
  is_parked = changes.any(change => change.parks)
  var at = @start
  for change in changes {
    Change { setting, setup, parks } = change
    expect @can_move(at, setting, setup.get(setting))
    expect setup == at.changed(setting, setup.get(setting))
    if parks { expect @parking.get(setting) == setup.get(setting) }
    if not is_parked { expect @moves(at, setting).has(setup) }
    at = setup
  }

  expect at == @end
  if not is_parked { return }

  for setting in Setting.all {
    own = changes.filter(change => change.setting == setting)
    expect @itineraries(setting).has(own.map(change => change.setup.get(setting)))
    for i, change in own { expect change.parks == (i < own.size - 1) }
  }
}

// Checks a plan's order, or else the limits that it says are in the way.
pub fn Model.check(self, sample: Sample, plan: Plan, effort: Effort) {
  differing = Setting.all.count(setting => @start.get(setting) != @end.get(setting))
  if @first_stops() is none and differing <= effort.max_changes {
    expect plan.order?.size == differing
  }

  by_turns = if @fewest_by_turns() is some(n) and n <= effort.max_changes { n } else { none }
  by_parking = if @fewest_by_parking() is some(n) and n <= effort.max_changes { n } else { none }
  changes = plan.order else {
    expect by_parking is none and by_turns is none
    expect plan.in_the_way == @in_the_way(sample)
    return
  }

  @check_changes(changes)
  expect plan.in_the_way.is_empty() and changes.size <= effort.max_changes
  if changes.any(change => change.parks) {
    expect changes.size == by_parking and @first_stops() is not none
    expect by_turns is none
  } else {
    expect changes.size == by_turns
  }
}
