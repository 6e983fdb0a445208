#!/bin/sh
# Builds the library, and runs the C programs that call it, except for busy.c, which digests.sh
# runs. It runs in the package's folder.
set -eu

stet build --lib c repaint.stet -o dist/c

compile() {
  name=$1
  shift
  cc -O2 -Wall -Wextra -Werror -iquote dist/c "$@" dist/c/librepaint.a -pthread -o "dist/$name"
}

compile tests hosts/c/tests.c hosts/c/compositor.c
dist/tests

compile memory hosts/c/memory.c
dist/memory

compile demo hosts/c/demo.c hosts/c/compositor.c
dist/demo

compile bench hosts/c/bench.c
dist/bench

# Each of the README's examples has to run as it's shown.
rm -f dist/example*
awk '/^```/ { file = /^```c$/ ? "dist/example" ++count ".c" : ""; next } file { print > file }' README.md
for source in dist/example*.c; do
  example=$(basename "$source" .c)
  compile "$example" "$source"
  "dist/$example" > "dist/$example.txt"
done

# The first has to print what the README says that it does.
awk '/^```/ { is_output = /^```text$/; next } is_output' README.md | diff - dist/example1.txt

# The one that runs out of memory has to carry on with a new screen.
guarded=$(grep -l repaint_TRY dist/example*.c) || { echo "The README has no example of repaint_TRY."; exit 1; }
test "$(cat "${guarded%.c}.txt")" = "paint (0, 0) to (3840, 2160)
out of memory
paint (0, 0) to (3840, 2160)"
