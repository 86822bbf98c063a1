#!/bin/sh
# Checks what the small caller prints, and how it exits.
. test/common.sh
build hosts/c/ask.c

ask 0 hosts/c/sample.unit 1000,40,250 420,300,250 rate,length,energy energy <<END
nearest: rate 133, energy 300, length 600
rate can't go up: average power
energy can't go up: average power
energy can't go up: peak power
length can't go down: peak power
1. change rate: rate 133, energy 40, length 250
2. change length: rate 133, energy 40, length 600
3. change energy: rate 133, energy 300, length 600
END

# The laser is already there, so the order is empty.
ask 0 hosts/c/sample.unit 1000,40,250 1000,50,250 rate,energy,length <<END
nearest: rate 1000, energy 40, length 250
rate can't go up: average power
rate can't go up: compressor
energy can't go up: average power
END

ask 0 hosts/c/sample.unit 0,0,0 100,100,500 energy,rate,length <<END
nearest: rate 100, energy 100, length 500
no order of changes was found
in the way: rate
in the way: length
in the way: peak power
END

ask 0 hosts/c/motors.unit 1000,40,250 300,100,250 rate,energy,length <<END
nearest: rate 300, energy 100, length 250
1. park energy: rate 1000, energy 0, length 250
2. change rate: rate 300, energy 0, length 250
3. change energy: rate 300, energy 100, length 250
END

ask 0 hosts/c/motors.unit 1000,40,250 300,100,250 rate,energy,length energy <<END
nearest: rate 300, energy 100, length 250
no order of changes was found
in the way: average power
in the way: resonance
END

ask 1 hosts/c/sample.unit 1000,40,250 420,10,250 rate,energy,length rate <<END
no allowed setup has the locked values
END

ask 0 hosts/c/sample.unit 1000,40,250 450,100,250 rate,energy,length energy=95.. <<END
nearest: rate 409, energy 97, length 250
rate can't go up: resonance
energy can't go up: average power
1. change rate: rate 409, energy 40, length 250
2. change energy: rate 409, energy 97, length 250
END

ask 0 hosts/c/sample.unit 1000,40,250 100,300,250 energy,rate,length length=..401 <<END
nearest: rate 100, energy 200, length 400
energy can't go up: peak power
length can't go down: peak power
1. change rate: rate 100, energy 40, length 250
2. change length: rate 100, energy 40, length 400
3. change energy: rate 100, energy 200, length 400
END

# The loops below split their lists at spaces, to give several arguments.
for rest in 'energy rate=400..500' 'rate=400..500 energy' 'energy=100..100 energy rate=..+500'; do
  ask 0 hosts/c/sample.unit 1000,40,250 450,100,250 rate,energy,length $rest <<END
nearest: rate 400, energy 100, length 250
rate can't go up: average power
energy can't go up: average power
1. change rate: rate 400, energy 40, length 250
2. change energy: rate 400, energy 100, length 250
END
done

huge=99999999999999999999999
for rest in rate=-5..2147483647 rate=..4294967296 "rate=-$huge..$huge"; do
  ask 0 hosts/c/sample.unit 1000,40,250 5000,10,250 rate,energy,length $rest <<END
nearest: rate 2000, energy 10, length 250
rate can't go up: rate
1. change energy: rate 1000, energy 10, length 250
2. change rate: rate 2000, energy 10, length 250
END
done

for rest in 'rate=431.. energy=93..' rate=410..430 'energy rate=401..500' rate=2001.. \
  rate=500..400 "energy=$huge.." length=..0; do
  ask 1 hosts/c/sample.unit 1000,40,250 450,100,250 rate,energy,length $rest <<END
no allowed setup is acceptable
END
done

ask_wrongly() {
  ask 2 hosts/c/sample.unit "$@" <<END
usage: ask FILE CURRENT WANTED PRIORITY [LOCKED | SETTING=[LOWEST]..[HIGHEST]]...
as in: ask sample.unit 1000,40,250 420,300,250 rate,length,energy energy rate=100..
END
}

for rest in energy=.. energy=95 energy=9x.. power=1..2 'energy=95.. energy=..100' energy= =1..2 \
  energy=-.. energy=1...2 energy=1..2.. energy=..9x energy=1.5.. energy2=1.. 'rate=1.. rate=1..'; do
  ask_wrongly 1000,40,250 450,100,250 rate,energy,length $rest
done

for rest in '1,1 1,1,1 rate,energy,length' '1,1,1 2147483648,1,1 rate,energy,length' \
  '1,1,1 1,1,1 rate,rate,length'; do
  ask_wrongly $rest
done

ask 2 "$out/missing.unit" 1,1,1 1,1,1 rate,energy,length <<END
$out/missing.unit: No such file or directory
END

# That goes to standard error.
[ -z "$("$out/ask" "$out/missing.unit" 1,1,1 1,1,1 rate,energy,length 2>/dev/null)" ]

# To search this unit is to factor a large number.
cat >"$out/primes.unit" <<END
rate 1..2000000000
energy 1..2000000000
length 1..9
low: rate * energy >= 999999937 * 999999929
high: rate * energy <= 999999937 * 999999929
END

ask 1 "$out/primes.unit" 999999937,999999929,1 1,1,1 rate,energy,length <<END
the search gave up
END

ask 0 "$out/primes.unit" 999999937,999999929,1 999999937,999999929,5 rate,energy,length <<END
nearest: rate 999999937, energy 999999929, length 5
rate can't go down: low
rate can't go up: high
energy can't go down: low
energy can't go up: high
1. change length: rate 999999937, energy 999999929, length 5
END

printf 'rate 1..9\npower: rate * rate < 5\n' >"$out/bad.unit"
ask 2 "$out/bad.unit" 1,1,1 1,1,1 rate,energy,length <<END
$out/bad.unit:2: rate is multiplied by itself
END

# A plan that couldn't be written isn't a success. This runs with standard output closed.
status=0
"$out/ask" hosts/c/sample.unit 1000,40,250 100,10,250 rate,energy,length >&- 2>"$out/ask.txt" ||
  status=$?
[ "$status" = 2 ]
grep -q "^can't write the answer: " "$out/ask.txt"
