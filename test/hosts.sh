#!/bin/sh
# Releases the library for C, and runs the C tests and the demo. It runs in the package's folder.
set -eu

stet release --no-tests --lib c punch.stet -o dist/c

# A C user reads the header beside README.md, so it mustn't disown any claim.
grep -q 'Claims proved' dist/c/punch.h
if grep -A3 'not proved:' dist/c/punch.h; then exit 1; fi

compile() {
  cc -O2 -Wall -Wextra -Werror -iquote dist/c "$@" dist/c/punch_rt.c dist/c/libpunch.a -pthread
}

compile hosts/c/tests.c -o dist/tests
dist/tests

compile hosts/c/demo.c -o dist/demo
for block_size in 1 64 441 1000 4096 4294967295; do
  dist/demo "$block_size" > dist/demo.printed
  diff hosts/c/demo.expected dist/demo.printed
done
