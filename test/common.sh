# What the scripts in this folder share. They run in the package's folder, and side by side, so each
# builds the library in a folder of its own.
set -eu

out=dist/test/$(basename "$0" .sh)
stet build --lib c laser.stet -o "$out"

# Builds a program from one C file, and names it after that file.
build() {
  cc -O2 -Wall -Wextra -iquote "$out" "$1" "$out/laser_rt.c" "$out/laser_try.c" "$out/liblaser.a" \
    -pthread -o "$out/$(basename "$1" .c)"
}

# Runs the small caller, and compares its status and output with the first argument and standard
# input.
ask() {
  expected=$1
  shift
  status=0
  "$out/ask" "$@" >"$out/ask.txt" 2>&1 || status=$?
  diff -u - "$out/ask.txt"
  [ "$status" = "$expected" ]
}
