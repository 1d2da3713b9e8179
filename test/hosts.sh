#!/bin/sh
set -eu
# Builds the library for C, and runs its C callers. It runs in the package's folder.

stet build --lib c namelist.stet -o dist/c
compile() {
  cc -O2 -Wall -Wextra -Werror -iquote dist/c "hosts/c/$1.c" dist/c/libnamelist.a -pthread -o "dist/$1"
}

compile launcher
dist/launcher < hosts/c/forecast.nml > dist/forecast.out
diff hosts/c/forecast.expected dist/forecast.out

status=0
echo '&physics drag(:, 1) = 2*0.1, 2*0.2 /' | dist/launcher > dist/refused.out 2>&1 || status=$?
test "$status" = 1
echo 'line 1, col 30: too many values: this assignment to drag has room for 3' | diff - dist/refused.out

# Prints what the launcher reports as the value of a real.
reported() {
  echo "&physics drag = $1 /" | dist/launcher | awk 'NR == 1 { print $6 }'
}

test "$(reported 0.30000000000000004)" = 0.30000000000000004

# Whatever its size, a reported real is the same double as the one that was given.
awk 'BEGIN { for (power = -300; power <= 300; power += 3) printf "%.17g\n", sin(power) * 10 ^ power }' |
  while read -r given; do echo "$given $(reported "$given")"; done |
  awk 'NF != 2 || $1 + 0 != $2 + 0 { print $1, "was reported as", $2; bad = 1 } END { exit bad || NR == 0 }'

compile tests
dist/tests
