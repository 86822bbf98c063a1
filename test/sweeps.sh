#!/bin/sh
# Checks sweeping and parking on a very large unit.
. test/common.sh
build hosts/c/ask.c

awk -f test/units/notches.awk >"$out/notches.unit"

ask 0 "$out/notches.unit" 5,2000000000,1000 1999900000,2000000000,1000 rate,energy,length <<END
nearest: rate 1999900000, energy 2000000000, length 1000
energy can't go up: energy
1. park energy: rate 5, energy 0, length 1000
2. change rate: rate 1999900000, energy 0, length 1000
3. change energy: rate 1999900000, energy 2000000000, length 1000
END

ask 0 "$out/notches.unit" 5,9,1000 1999900000,9,1000 rate,energy,length energy <<END
nearest: rate 1999900000, energy 9, length 1000
no order of changes was found
in the way: notch 1
END
