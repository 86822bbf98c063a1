# Writes a unit in which each setting sweeps two billion values. The rate has 2,000 notches, and one
# limit has 20,000 alternatives.
BEGIN {
  split("rate energy length", settings)
  for (i in settings) {
    printf "%s 0..2000000000\n%s sweeps\n%s parks at 0\n", settings[i], settings[i], settings[i]
  }
  for (i = 2000; i > 0; i--) {
    printf "notch %d: if energy > 0 then rate < %d or rate > %d\n", i, i * 999999, i * 999999
  }
  printf "comb: length <= 0"
  for (i = 20000; i > 0; i--) printf " or rate <= %d", i * 99999
  print ""
}
