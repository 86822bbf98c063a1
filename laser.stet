// Turns a customer's request into the nearest setup that a pulsed laser's limits allow.

// A panic would abort the control program, and a call that never ends would freeze it.
must not panic
must terminate

import ./src/bindings { Binding }
import ./src/descriptions { BadDescription }
import ./src/envelopes { Envelope }
import ./src/meaning
import ./src/obstacles
import ./src/orders { Change, Trip }
import ./src/parking
import ./src/requests { Request }
import ./src/setups { Setting, Setup }

// One laser's compiled limits. It never changes, so threads may share it.
pub type Unit { envelope: Envelope }

// How much work one plan may take.
pub data Effort {
  // How many times a search may split a region of setups in two. Some units get two shorter
  // searches first, as README.md says.
  max_splits: u32 = 250_000,
  // How many changes an order may have.
  max_changes: u32 = 1000,
}

export fn default_effort() -> Effort { Effort {} }

// The answer to a request.
pub data Plan {
  // The wanted setup if it's allowed, and otherwise the nearest allowed one that has the locked
  // values and is acceptable.
  setup: Setup,
  // The limits that stop a setting from moving one step away from that setup.
  bindings: List<Binding>,
  // The changes that lead from the current setup to that one, or none if no order was found.
  order: List<Change>?,
  // If there's no order, the limits that rule out changing each setting once. It's empty if only
  // the effort's max_changes does.
  in_the_way: List<Text>,
}

// Why there's no plan.
pub type Refusal =
  // No allowed setup has the locked values and is acceptable.
  | nothing_fits
  // The search reached the effort's max_splits, so there may or may not be an answer.
  | out_of_effort

// Compiles a unit's description, whose format is in README.md.
export fn Unit.compile(description: [u8]) -> Unit fails BadDescription {
  spec lines = meaning.lines_of(description)

  // The unit allows just the setups that the text does, so the claims below are about the text too.
  claim every setup: Setup {
    if succeeds {
      result.envelope.allows(setup) == meaning.allows(lines, setup)
    }
  }

  // Each range and limit has the name that the text gives it.
  claim every setup: Setup {
    every name: Text {
      if succeeds {
        result.envelope.is_broken(name, setup) == meaning.is_broken(lines, name, setup)
      }
    }
  }

  // A setting sweeps just when the text says so.
  claim every setting: Setting {
    if succeeds {
      result.envelope.sweeping.has(setting) == meaning.sweeps(lines, setting.name)
    }
  }

  // A setting has a parking value just when the text gives it that one.
  claim every setting: Setting {
    every steps: i32 {
      if succeeds {
        (result.envelope.parking.get(setting) == steps)
          == meaning.parks_at(lines, setting.name, steps)
      }
    }
  }

  // No comparison is passed over as part of a name.
  claim if succeeds {
    every line in lines { not meaning.has_idle_comparison(meaning.content_of(line)) }
  }

  // No line that the maker may see is read as part of the one above.
  claim if succeeds {
    every line in lines { not meaning.looks_like_two(line) }
  }

  // A description with no mistake in its lines is only refused if it allows no setup.
  claim every setup: Setup {
    if descriptions.compile(description) succeeds and meaning.allows(lines, setup) { succeeds }
  }

  envelope = descriptions.compile(description)

  // A search that gives up shows nothing wrong with the description.
  anything = Request { wanted: envelope.ranges.corners()[0], priority: :rate_energy_length }
  if anything.nearest(envelope, default_effort().max_splits) is :nothing_fits {
    fail BadDescription { line: 0, message: "no setup satisfies all the limits" }
  }

  Unit { envelope }
}

// Names the limits that a setup breaks, so it's empty if the setup is allowed. A range goes by the
// name of its setting.
export fn Unit.broken_limits(self, setup: Setup) -> List<Text> {
  claim result.is_empty() == @envelope.allows(setup)
  claim every name: Text { result.has(name) == @envelope.is_broken(name, setup) }

  @envelope.broken_by(setup)
}

// Answers a request for a laser that's now at `current`, which only affects the order and what's in
// its way.
export fn Unit.plan(self, current: Setup, request: Request, effort: Effort) -> Plan fails Refusal {
  // These claims come in the order of README.md's list. One that says "again" follows from those
  // above it, and is kept since it would catch a slip in a spec function that they use.
  spec trip = Trip { start: current, end: result.setup, locks: request.locks }

  // ---- The answer ----

  // The setup satisfies all the limits, and has the locked values.
  claim if succeeds {
    @envelope.allows(result.setup) and request.is_kept_by(result.setup)
  }

  // A request that's allowed comes back unchanged.
  claim if @envelope.allows(request.wanted) { succeeds and result.setup == request.wanted }

  // Any other request's answer is acceptable in all three settings.
  claim if succeeds and not @envelope.allows(request.wanted) { request.accepts(result.setup) }

  // Again, without `accepts`: no value is altered past the lowest or the highest that was given.
  claim every setting: Setting {
    if succeeds and result.setup.get(setting) != request.wanted.get(setting) {
      (bounds, steps) = (request.acceptable.get(setting), result.setup.get(setting))
      (bounds.lowest else steps) <= steps <= (bounds.highest else steps)
    }
  }

  // No allowed and acceptable setup with the locked values is nearer, or as near and lower. None
  // exists if nothing fits.
  claim every other: Setup {
    if @envelope.allows(other) and request.is_kept_by(other) and request.accepts(other) {
      if succeeds { not request.goal().prefers(other, result.setup) } else { fails :out_of_effort }
    }
  }

  // Again, without `prefers`: whatever the priorities, no value is further from the request than
  // the other two and its own acceptable values make it.
  claim every setting: Setting {
    every steps: i32 {
      if succeeds
          and @envelope.allows(result.setup.changed(setting, steps))
          and request.acceptable.get(setting).has(steps) {
        request.goal().distance(result.setup, setting)
          <= request.goal().distance(result.setup.changed(setting, steps), setting)
      }
    }
  }

  // ---- The bindings ----

  // Each limit that one step would break is listed for that step, and no other is.
  claim every binding: Binding {
    if succeeds {
      result.bindings.has(binding) == binding.applies(@envelope, result.setup)
    }
  }

  // Again, without `applies`: a value that falls short of the request has a binding toward it,
  // unless it's at the end of the acceptable values and the wanted one is beyond that.
  claim every setting: Setting {
    if succeeds and result.setup.get(setting) != request.wanted.get(setting) {
      is_below = result.setup.get(setting) < request.wanted.get(setting)
      bounds = request.acceptable.get(setting)
      end = if is_below { bounds.highest } else { bounds.lowest }
      bindings.stops(result.bindings, setting, if is_below { :up } else { :down })
        or end == Int(result.setup.get(setting))
    }
  }

  // The list depends only on the unit and the answer. The claims above leave its order and any
  // repeats open, and this passes on what the tests show about those.
  claim if succeeds { result.bindings == bindings.find(@envelope, result.setup) }

  // ---- What an order does ----

  // Each setup along the way satisfies all the limits, and the changes lead to the answer with no
  // detour but parking.
  claim if succeeds and result.order is some(changes) {
    (trip.is_made_by(@envelope, changes) or parking.is_order(@envelope, trip, changes))
      and every change in changes { @envelope.allows(change.setup) }
      and changes.size <= effort.max_changes
  }

  // Again, without `is_clear`: a setting that sweeps never passes through a forbidden setup.
  claim if succeeds and result.order is some(changes) {
    every i, change in changes {
      from = if i == 0 { current } else { changes[i - 1].setup }
      (first, last) = (from.get(change.setting), change.setup.get(change.setting))
      every steps: i32 {
        if @envelope.sweeping.has(change.setting)
            and (first < steps < last or last < steps < first) {
          @envelope.allows(change.setup.changed(change.setting, steps))
        }
      }
    }
  }

  // Again, without either `permits`: a locked setting is never parked, and only ever has its
  // current value or the wanted one.
  claim if succeeds and result.order is some(changes) {
    every change in changes {
      every setting: Setting {
        if request.locks.has(setting) {
          steps = change.setup.get(setting)
          (steps == current.get(setting) or steps == request.wanted.get(setting))
            and not (change.parks and change.setting == setting)
        }
      }
    }
  }

  // ---- When there's an order ----

  // If changing each setting once would work, there's an order, and it has no more changes than
  // that.
  claim if succeeds {
    fewest = trip.count_changed(result.setup)
    if trip.has_direct_order(@envelope) and fewest <= effort.max_changes {
      result.order is some(changes) and changes.size == fewest
    }
  }

  // Nothing is parked if changing each setting once would work, whatever the effort.
  claim if succeeds and result.order is some(changes) and trip.has_direct_order(@envelope) {
    every change in changes { not change.parks }
  }

  // If parking would work, there's an order. If that one parks, it has the fewest changes that can.
  claim every other: List<Change> {
    if succeeds and other.size <= effort.max_changes and parking.is_order(@envelope, trip, other) {
      result.order is some(changes)
        and (changes.size <= other.size or every change in changes { not change.parks })
    }
  }

  // Some limit is in the way just when there's no order, and the cap on changes isn't all that
  // rules out changing each setting once. Those named are the ones that each such way would break
  // first.
  claim if succeeds {
    is_blocked = result.order is none and not trip.has_direct_order(@envelope)
    result.in_the_way.is_empty() != is_blocked and every name: Text {
      result.in_the_way.has(name) == (is_blocked and obstacles.is_in_the_way(@envelope, trip, name))
    }
  }

  setup = match request.nearest(@envelope, effort.max_splits) {
    :found(nearest) => nearest
    :nothing_fits => fail Refusal.nothing_fits
    :gave_up => fail Refusal.out_of_effort
  }

  trip = Trip { start: current, end: setup, locks: request.locks }

  // Parking is a last resort, since it interrupts the customer's work.
  order = orders.find(@envelope, trip, effort.max_changes)
    else parking.find(@envelope, trip, effort.max_changes)

  in_the_way = if order is none { obstacles.find(@envelope, trip) } else { [] }
  Plan { setup, bindings: bindings.find(@envelope, setup), order, in_the_way }
}
