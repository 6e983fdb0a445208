#!/bin/sh
# Checks that the busy desktop gets the same frames as ever, from the plain version in tests/plain/
# and from the library. It runs in the package's folder.
#
# If the frames are meant to change, change the plain version first. This then prints the digests
# that it gives, which are the ones to put below.
set -eu

failed=0

# Takes a digest, and then the arguments for hosts/c/busy.c.
expect_digest() {
  wanted=$1
  shift
  digest=$("$folder/busy" "$@")
  if [ "$digest" != "$wanted" ]; then
    echo "With $source, busy $* gives $digest, and not $wanted."
    failed=1
  fi
}

for source in tests/plain/screen.stet repaint.stet; do
  folder=dist/digests/$(basename "$source" .stet)
  stet build --lib c "$source" --name repaint -o "$folder"
  cc -O2 -Wall -Wextra -Werror -iquote "$folder" hosts/c/busy.c "$folder/librepaint.a" -pthread -o "$folder/busy"
  expect_digest 013b282e6015ef67 2000
  expect_digest 714f2381c8591015 2000 128 3
done

exit $failed
