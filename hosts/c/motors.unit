# A made-up unit whose rate and energy are driven by motors.
rate 1..2000
energy 0..400
length 190..20000

average power: rate * energy <= 40_000
peak power: 2 * energy <= length
resonance: if energy > 10 then rate < 410 or rate > 430

rate sweeps
energy sweeps
energy parks at 0
