// Finds the limits that a setup is pressed against.

import ./envelopes { Envelope }
import ./setups { Setting, Setup }

pub table Direction | step: i32 {
  down              | -1
  up                | 1
}

// Says that moving a setting one step in this direction would break this limit. A range goes by
// the name of its setting.
pub data Binding { limit: Text, setting: Setting, direction: Direction }

pub spec fn stops(bindings: [Binding], setting: Setting, direction: Direction) -> Bool {
  any binding in bindings {
    binding.setting == setting and binding.direction == direction
  }
}

// Says whether what a binding says is true of a setup.
pub spec fn Binding.applies(self, envelope: Envelope, setup: Setup) -> Bool {
  require envelope.ranges.has(setup)

  envelope.is_broken(@limit, after_step(setup, @setting, @direction))
}

spec fn after_step(setup: Setup, setting: Setting, direction: Direction) -> Setup {
  require i32.min_value() < setup.get(setting) < i32.max_value()

  match direction {
    :down => setup.changed(setting, setup.get(setting) - 1)
    :up => setup.changed(setting, setup.get(setting) + 1)
  }
}

pub fn find(envelope: Envelope, setup: Setup) -> List<Binding> {
  proved require envelope.ranges.has(setup)

  claim every binding: Binding { result.has(binding) == binding.applies(envelope, setup) }
  claim every setting: Setting {
    every direction: Direction {
      stops(result, setting, direction)
        == not envelope.allows(after_step(setup, setting, direction))
    }
  }

  var bindings = List<Binding>()
  for setting in Setting.all {
    add_stops(edit bindings, envelope, setup, setting, :down)
    add_stops(edit bindings, envelope, setup, setting, :up)
  }

  bindings
}

// Adds a binding for each limit that one step would break.
fn add_stops(
  edit bindings: List<Binding>,
  envelope: Envelope,
  setup: Setup,
  setting: Setting,
  direction: Direction,
) {
  proved require envelope.ranges.has(setup)

  claim every binding: Binding {
    is_this_step = binding.setting == setting and binding.direction == direction
    bindings.has(binding)
      == ((old bindings).has(binding) or (is_this_step and binding.applies(envelope, setup)))
  }

  spec is_stopped = not envelope.allows(after_step(setup, setting, direction))
  claim every other: Setting {
    every way: Direction {
      stops(bindings, other, way)
        == (stops(old bindings, other, way)
          or (is_stopped and other == setting and way == direction))
    }
  }

  broken = envelope.broken_by(neighbor(setup, setting, direction))
  bindings.append(broken.map(limit => Binding { limit, setting, direction }))
}

fn neighbor(setup: Setup, setting: Setting, direction: Direction) -> Setup {
  require i32.min_value() < setup.get(setting) < i32.max_value()

  setup.changed(setting, setup.get(setting) + direction.step)
}
