// The setups, acceptable values and units that the tests of several modules use.

import ../src/requests { Bounds }
import ../src/setups { Setup }

pub fn setup(rate: i32, energy: i32, length: i32) -> Setup { Setup { rate, energy, length } }

pub fn at_least(lowest: Int) -> Bounds { Bounds { lowest } }
pub fn at_most(highest: Int) -> Bounds { Bounds { highest } }
pub fn between(lowest: Int, highest: Int) -> Bounds { Bounds { lowest, highest } }

pub const sample_unit: Str = embed "../hosts/c/sample.unit"
pub const motors: Str = embed "../hosts/c/motors.unit"

pub fn motors_without(line: Str) -> Text { motors.replace(line, "") }

// This one has just two ceilings.
pub const plain_unit = """
  rate 1..2000
  energy 0..400
  length 200..9000
  average power: rate * energy <= 40_000
  peak power: 2 * energy <= length
  """

// Steps are 1 Hz, 1 nJ and 1 fs.
pub const fine_ranges = "rate 1000..2000000\nenergy 0..400000\nlength 190..20000\n"

// Its floor and its ceiling meet along a curve, at length 10,526.
pub const heat_unit = fine_ranges + """
  floor: rate * energy >= 38_000_000_000
  heat: rate * energy * length <= 400_000_000_000_000
  """

// The order from 600,50,1000 on the sample unit, if `rate * energy` has a floor of 30,000.
pub const waiting_staircase = "rate 800,50,1000; energy 800,38,1000; rate 1052,38,1000; "
  + "energy 1052,29,1000; rate 1379,29,1000; energy 1379,22,1000; rate 1818,22,1000; "
  + "energy 1818,20,1000; rate 1900,20,1000; length 1900,20,250"
