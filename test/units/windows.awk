# Writes a table that gives each of n bands of rates its own power window. The variables floor and
# ceiling are those of the first band.
BEGIN {
  print "rate 1..2000000\nenergy 0..400000\nlength 190..20000"
  for (i = 0; i < n; i++) {
    band = sprintf("if rate > %d and rate <= %d", 2000000 / n * i, 2000000 / n * (i + 1))
    printf "hot %d: %s then rate * energy <= %d000\n", i, band, ceiling + i
    printf "cold %d: %s then rate * energy >= %d000\n", i, band, floor + i
  }
}
