#!/bin/sh
# Releases the library for C, and runs the C tests and the demo. It runs in the package's folder.
set -eu

stet release --no-tests --lib c punch.stet -o dist/c

# A C user reads the header beside README.md, so it mustn't disown any claim.
grep -q 'Claims proved' dist/c/punch.h
if grep -A3 'not proved:' dist/c/punch.h; then exit 1; fi

compile() {
  cc -O2 -Wall -Wextra -Werror -iquote dist/c "$@" dist/c/punch_rt.c dist/c/libpunch.a -pthread
}

compile hosts/c/tests.c -o dist/tests
dist/tests

compile hosts/c/refusal_tests.c -o dist/refusal_tests
dist/refusal_tests

# Builds a program so that it fails if any of its blocks touches the heap.
compile_no_heap() {
  cat hosts/c/no_heap.h "$1" > "$2.c"
  compile -iquote hosts/c "$2.c" -o "$2"
}

compile hosts/c/demo.c -o dist/demo
compile_no_heap hosts/c/demo.c dist/demo_no_heap
for demo in dist/demo dist/demo_no_heap; do
  for block_size in 1 64 441 1000 4096 4294967295; do
    "$demo" "$block_size" > dist/demo.printed
    diff hosts/c/demo.expected dist/demo.printed
  done
done
