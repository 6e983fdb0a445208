#!/bin/sh
# Builds the library, and runs the C programs that call it. It runs in the package's folder.
set -eu

stet build --lib c repaint.stet -o dist/c

compile() {
  name=$1
  shift
  cc -O2 -Wall -Wextra -Werror -iquote dist/c "$@" dist/c/librepaint.a -pthread -o "dist/$name"
}

compile tests hosts/c/tests.c hosts/c/compositor.c
dist/tests

compile demo hosts/c/demo.c hosts/c/compositor.c
dist/demo

compile bench hosts/c/bench.c
dist/bench

# The digests are of the frames that the plain version in tests/plain/ gives.
compile busy hosts/c/busy.c
test "$(dist/busy 2000)" = 013b282e6015ef67
test "$(dist/busy 2000 128 3)" = 714f2381c8591015

# The README's example of running out of memory has to carry on with a new screen.
awk '/^```c$/ { code = ""; next } /^```$/ && code ~ /repaint_TRY/ { printf "%s", code; exit }
  { code = /^```/ ? "" : code $0 "\n" }' README.md > dist/guarded.c
test -s dist/guarded.c || { echo "The README has no example of repaint_TRY."; exit 1; }
compile guarded dist/guarded.c
printed=$(dist/guarded)
test "$printed" = "paint (0, 0) to (3840, 2160)
out of memory
paint (0, 0) to (3840, 2160)"
