#!/bin/sh
# Builds the library for C, and runs its callers. It runs in the package's folder.
set -eu

stet build --lib c laser.stet -o dist/c

build() {
  cc -O2 -Wall -Wextra -iquote dist/c "hosts/c/$1.c" dist/c/laser_rt.c dist/c/laser_try.c \
    dist/c/liblaser.a -pthread -o "dist/$1"
}

# Runs the caller, and compares its status and output with the first argument and standard input.
ask() {
  expected=$1
  shift
  status=0
  dist/ask "$@" >dist/ask.txt 2>&1 || status=$?
  diff -u - dist/ask.txt
  [ "$status" = "$expected" ]
}

build ask

ask 0 hosts/c/sample.unit 1000,40,250 420,300,250 rate,length,energy energy <<END
nearest: rate 133, energy 300, length 600
rate can't go up: average power
energy can't go up: average power
energy can't go up: peak power
length can't go down: peak power
1. change rate: rate 133, energy 40, length 250
2. change length: rate 133, energy 40, length 600
3. change energy: rate 133, energy 300, length 600
END

ask 0 hosts/c/sample.unit 0,0,0 100,100,500 energy,rate,length <<END
nearest: rate 100, energy 100, length 500
no order of changes was found
in the way: rate
in the way: length
in the way: peak power
END

ask 0 hosts/c/motors.unit 1000,40,250 300,100,250 rate,energy,length <<END
nearest: rate 300, energy 100, length 250
1. park energy: rate 1000, energy 0, length 250
2. change rate: rate 300, energy 0, length 250
3. change energy: rate 300, energy 100, length 250
END

ask 0 hosts/c/motors.unit 1000,40,250 300,100,250 rate,energy,length energy <<END
nearest: rate 300, energy 100, length 250
no order of changes was found
in the way: average power
in the way: resonance
END

ask 1 hosts/c/sample.unit 1000,40,250 420,10,250 rate,energy,length rate <<END
no allowed setup has the locked values
END

ask 0 hosts/c/sample.unit 1000,40,250 450,100,250 rate,energy,length energy=95.. <<END
nearest: rate 409, energy 97, length 250
rate can't go up: resonance
energy can't go up: average power
1. change rate: rate 409, energy 40, length 250
2. change energy: rate 409, energy 97, length 250
END

ask 0 hosts/c/sample.unit 1000,40,250 100,300,250 energy,rate,length length=..401 <<END
nearest: rate 100, energy 200, length 400
energy can't go up: peak power
length can't go down: peak power
1. change rate: rate 100, energy 40, length 250
2. change length: rate 100, energy 40, length 400
3. change energy: rate 100, energy 200, length 400
END

# The loops below split their lists at spaces, to give several arguments.
for rest in 'energy rate=400..500' 'rate=400..500 energy' 'energy=100..100 energy rate=..+500'; do
  ask 0 hosts/c/sample.unit 1000,40,250 450,100,250 rate,energy,length $rest <<END
nearest: rate 400, energy 100, length 250
rate can't go up: average power
energy can't go up: average power
1. change rate: rate 400, energy 40, length 250
2. change energy: rate 400, energy 100, length 250
END
done

huge=99999999999999999999999
for rest in rate=-5..2147483647 rate=..4294967296 "rate=-$huge..$huge"; do
  ask 0 hosts/c/sample.unit 1000,40,250 5000,10,250 rate,energy,length $rest <<END
nearest: rate 2000, energy 10, length 250
rate can't go up: rate
1. change energy: rate 1000, energy 10, length 250
2. change rate: rate 2000, energy 10, length 250
END
done

for rest in 'rate=431.. energy=93..' rate=410..430 'energy rate=401..500' rate=2001.. \
  rate=500..400 "energy=$huge.." length=..0; do
  ask 1 hosts/c/sample.unit 1000,40,250 450,100,250 rate,energy,length $rest <<END
no allowed setup is acceptable
END
done

for rest in energy=.. energy=95 energy=9x.. power=1..2 'energy=95.. energy=..100' energy= =1..2 \
  energy=-.. energy=1...2 energy=1..2.. energy=..9x energy=1.5.. energy2=1.. 'rate=1.. rate=1..'; do
  ask 2 hosts/c/sample.unit 1000,40,250 450,100,250 rate,energy,length $rest <<END
usage: ask FILE CURRENT WANTED PRIORITY [LOCKED | SETTING=[LOWEST]..[HIGHEST]]...
as in: ask sample.unit 1000,40,250 420,300,250 rate,length,energy energy rate=100..
END
done

printf 'rate 1..9\npower: rate * rate < 5\n' >dist/bad.unit
ask 2 dist/bad.unit 1,1,1 1,1,1 rate,energy,length <<END
dist/bad.unit:2: rate is multiplied by itself
END

# Each setting sweeps two billion values. The rate has 2,000 notches, and one limit has 20,000
# alternatives.
awk 'BEGIN {
  split("rate energy length", settings)
  for (i in settings) {
    printf "%s 0..2000000000\n%s sweeps\n%s parks at 0\n", settings[i], settings[i], settings[i]
  }
  for (i = 2000; i > 0; i--) {
    printf "notch %d: if energy > 0 then rate < %d or rate > %d\n", i, i * 999999, i * 999999
  }
  printf "comb: length <= 0"
  for (i = 20000; i > 0; i--) printf " or rate <= %d", i * 99999
  print ""
}' >dist/wide.unit

ask 0 dist/wide.unit 5,2000000000,1000 1999900000,2000000000,1000 rate,energy,length <<END
nearest: rate 1999900000, energy 2000000000, length 1000
energy can't go up: energy
1. park energy: rate 5, energy 0, length 1000
2. change rate: rate 1999900000, energy 0, length 1000
3. change energy: rate 1999900000, energy 2000000000, length 1000
END

ask 0 dist/wide.unit 5,9,1000 1999900000,9,1000 rate,energy,length energy <<END
nearest: rate 1999900000, energy 9, length 1000
no order of changes was found
in the way: notch 1
END

# Crosses a table that gives each band of rates its own power window, in 3 s of processor time. The
# arguments are the number of bands, the first band's floor and ceiling, and the changes to expect.
cross_table() {
  awk -v n="$1" -v floor="$2" -v ceiling="$3" 'BEGIN {
    print "rate 1..2000000\nenergy 0..400000\nlength 190..20000"
    for (i = 0; i < n; i++) {
      band = sprintf("if rate > %d and rate <= %d", 2000000 / n * i, 2000000 / n * (i + 1))
      printf "hot %d: %s then rate * energy <= %d000\n", i, band, ceiling + i
      printf "cold %d: %s then rate * energy >= %d000\n", i, band, floor + i
    }
  }' >dist/table.unit

  (
    ulimit -t 3
    dist/ask dist/table.unit 100000,300000,250 2000000,15000,250 rate,energy,length >dist/ask.txt
  )
  grep -qx "nearest: rate 2000000, energy 15000, length 250" dist/ask.txt
  tail -n 1 dist/ask.txt | grep -qx "$4\. change .*: rate 2000000, energy 15000, length 250"
}

cross_table 1000 29400000 30600000 151
grep -qx "1\. change rate: rate 102000, energy 300000, length 250" dist/ask.txt
cross_table 100 29850000 30150000 601

# A plan that couldn't be written isn't a success. This runs with standard output closed.
status=0
dist/ask hosts/c/sample.unit 1000,40,250 100,10,250 rate,energy,length >&- 2>dist/ask.txt || status=$?
[ "$status" = 2 ]
grep -q "^can't write the answer: " dist/ask.txt

build check
dist/check

build growth
dist/growth

build tables
dist/tables
