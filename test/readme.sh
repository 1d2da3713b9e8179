#!/bin/sh
set -eu
# Runs the C program in README.md, exactly as it's written there. It runs in the package's folder.

out=dist/readme
stet build --lib c namelist.stet -o "$out/c"
awk '/^```/ { is_c = ($0 == "```c"); next } is_c' README.md > "$out/readme.c"
compile() {
  cc -O2 -g -Wall -Wextra -Werror -iquote "$out/c" -iquote "$out" "$1" "$out/c/libnamelist.a" -pthread -o "$2"
}

compile "$out/readme.c" "$out/readme"
"$out/readme" > "$out/readme.out"
diff hosts/c/readme.expected "$out/readme.out"
