# A made-up unit. One step is 1 kHz of rate, 1 µJ of energy, or 1 fs of length.
rate 1..2000
energy 0..400
length 190..20000

average power: rate * energy <= 40_000  # 40 W
peak power: 2 * energy <= length
resonance: rate < 410 or rate > 430
compressor: if length < 300 and rate > 1000 then energy <= 20
