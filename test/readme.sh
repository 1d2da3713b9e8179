#!/bin/sh
set -eu
# Runs the C program in README.md, exactly as it's written there. It runs in the package's folder.

out=dist/readme
stet build --lib c namelist.stet -o "$out/c"
awk '/^```/ { is_c = ($0 == "```c"); next } is_c' README.md > "$out/readme.c"
compile() {
  cc -O2 -g -Wall -Wextra -Werror -iquote "$out/c" -iquote "$out" "$1" "$out/c/libnamelist.a" -pthread -o "$2"
}

compile "$out/readme.c" "$out/readme"
"$out/readme" > "$out/readme.out"
diff hosts/c/readme.expected "$out/readme.out"

if ! command -v valgrind > /dev/null; then
  echo "Valgrind is needed to look for leaks and bad accesses" > "$SKIP_FILE"
  exit 0
fi

compile hosts/c/limits.c "$out/limits"
valgrind -q --error-exitcode=1 --exit-on-first-error=yes --leak-check=full --show-leak-kinds=all \
  --errors-for-leak-kinds=all "$out/limits" > "$out/limits.out"

# The limits have to reach each way that a launch can end.
for outcome in 'parse ran out' 'compact ran out' 'refused: subscript' "12*'none'"; do
  grep -qF "$outcome" "$out/limits.out" || { echo "no limit gave: $outcome"; exit 1; }
done
