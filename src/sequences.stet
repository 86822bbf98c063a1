// The sequences in which the three settings can take their turns.

import ./setups { Setting }

// Of two orders that are equally short, the one from the earlier row is returned.
pub table Sequence   | first: Setting | second: Setting | third: Setting {
  rate_energy_length | :rate          | :energy         | :length
  rate_length_energy | :rate          | :length         | :energy
  energy_rate_length | :energy        | :rate           | :length
  energy_length_rate | :energy        | :length         | :rate
  length_rate_energy | :length        | :rate           | :energy
  length_energy_rate | :length        | :energy         | :rate
}
