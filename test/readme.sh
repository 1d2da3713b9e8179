#!/bin/sh
set -eu
# Runs the examples in README.md, as they're written there. It runs in the package's folder.

out=dist/readme
mkdir -p "$out"
block() {
  awk -v fence='```'"$1" '/^```/ { is_inside = ($0 == fence); next } is_inside' README.md
}

# The commands build in this script's own folder, since test/hosts.sh runs at the same time. What the
# build prints comes before the launcher's output.
block sh | sed "s|dist/|$out/|g" > "$out/try.sh"
block text > "$out/try.expected"
sh -e "$out/try.sh" > "$out/try.out"
test -s "$out/try.expected"
sed -n '/^physics/,$p' "$out/try.out" | diff "$out/try.expected" -

block c > "$out/readme.c"
compile() {
  cc -O2 -g -Wall -Wextra -Werror -iquote "$out/c" -iquote "$out" "$1" "$out/c/libnamelist.a" -pthread -o "$2"
}

compile "$out/readme.c" "$out/readme"
"$out/readme" > "$out/readme.out"
diff hosts/c/readme.expected "$out/readme.out"

if ! command -v valgrind > /dev/null; then
  echo "Valgrind is needed to look for leaks and bad accesses" > "$SKIP_FILE"
  exit 0
fi

compile hosts/c/limits.c "$out/limits"
valgrind -q --error-exitcode=1 --exit-on-first-error=yes --leak-check=full --show-leak-kinds=all \
  --errors-for-leak-kinds=all "$out/limits" > "$out/limits.out"

# The limits have to reach each way that a launch can end.
for outcome in 'parse ran out' 'compact ran out' 'refused: subscript' "12*'none'"; do
  grep -qF "$outcome" "$out/limits.out" || { echo "no limit gave: $outcome"; exit 1; }
done
