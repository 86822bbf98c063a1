// Finds the limits that a setup is pressed against.

import ./envelopes { Envelope }
import ./setups { Setting, Setup }

pub table Direction | step: i32 {
  down              | -1
  up                | 1
}

// Says that moving a setting one step in this direction would break this limit. A range goes by
// the name of its setting.
pub data Binding { limit: Text, setting: Setting, direction: Direction }

pub fn find(envelope: Envelope, setup: Setup) -> List<Binding> {
  var bindings = List<Binding>()
  for setting in Setting.all {
    for direction in Direction.all {
      neighbor = setup.changed(setting, setup.get(setting) + direction.step)
      for limit in envelope.broken_by(neighbor) {
        bindings.push(Binding { limit, setting, direction })
      }
    }
  }

  bindings
}
