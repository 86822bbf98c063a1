#!/bin/sh
# Checks that a long staircase on a calibration table takes under 3 s of processor time.
. test/common.sh
build hosts/c/ask.c

# The arguments are the number of bands, the first band's floor and ceiling, and the changes to
# expect.
cross_table() {
  awk -v n="$1" -v floor="$2" -v ceiling="$3" -f test/units/windows.awk >"$out/windows.unit"
  (
    ulimit -t 3
    "$out/ask" "$out/windows.unit" 100000,300000,250 2000000,15000,250 rate,energy,length
  ) >"$out/ask.txt"
  grep -qx "nearest: rate 2000000, energy 15000, length 250" "$out/ask.txt"
  tail -n 1 "$out/ask.txt" | grep -qx "$4\. change .*: rate 2000000, energy 15000, length 250"
}

cross_table 1000 29400000 30600000 151
grep -qx "1\. change rate: rate 102000, energy 300000, length 250" "$out/ask.txt"
cross_table 100 29850000 30150000 601

build test/c/staircases.c
"$out/staircases"
