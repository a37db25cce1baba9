#!/bin/sh
# Releases the library for C, and runs the example, the C tests and the demo. It runs in the package's folder.
set -eu

stet release --no-tests --lib c punch.stet -o dist/c

# A C user reads the header beside README.md, so it mustn't disown any claim.
grep -q 'Claims proved' dist/c/punch.h
if grep -A3 'not proved:' dist/c/punch.h; then exit 1; fi

compile() {
  cc -O2 -Wall -Wextra -Werror -iquote dist/c "$@" dist/c/punch_rt.c dist/c/libpunch.a -pthread
}

# Prints README.md's first block of code in that language.
shown_as() {
  awk -v fence='```' -v language="$1" 'on && $0 == fence { exit } on; $0 == fence language { on = 1 }' README.md
}

# README.md shows the example as it is, and what it prints.
shown_as c | diff - hosts/c/example.c
compile hosts/c/example.c -o dist/example
dist/example > dist/example.printed
shown_as text | diff - dist/example.printed

compile hosts/c/tests.c -o dist/tests
dist/tests

compile hosts/c/refusal_tests.c -o dist/refusal_tests
dist/refusal_tests

# Builds a program so that it fails if any of its blocks touches the heap.
compile_no_heap() {
  cat hosts/c/no_heap.h "$1" > "$2.c"
  compile -iquote hosts/c "$2.c" -o "$2"
}

compile hosts/c/demo.c -o dist/demo
compile_no_heap hosts/c/demo.c dist/demo_no_heap
for demo in dist/demo dist/demo_no_heap; do
  for block_size in 1 64 441 1000 4096 4294967295; do
    "$demo" "$block_size" > dist/demo.printed
    diff hosts/c/demo.expected dist/demo.printed
  done
done

# With a slip in the middle of its first take, the demo tells the engineer and records the same session.
# Users start from the demo, so it has no slip and no switch for one. A copy is given one here, just ahead of the
# press of stop, which keeps its script in order of time. demo.expected has the first punch from 145000 to 241000.
slip_time=160000
for slip in \
  '{.kind = punch_command_set_loop, .set_loop = {0, 1}}' \
  '{.kind = punch_command_locate, .locate = -5}' \
  '{.kind = 200}'
do
  sed "/{.kind = punch_command_stop}/ s/^/  {$slip_time, $slip},/" hosts/c/demo.c > dist/slip.c
  compile_no_heap dist/slip.c dist/demo_slip
  for block_size in 1 256 4096; do
    dist/demo_slip "$block_size" > dist/demo.printed 2> dist/demo.told
    diff hosts/c/demo.expected dist/demo.printed
    test "$(grep -c 'was left out' dist/demo.told)" = 1
  done

  # In one block with the slip, record is left out too.
  dist/demo_slip 4294967295 > dist/demo.printed 2> dist/demo.told
  grep -q 'so was record' dist/demo.told
  if grep take dist/demo.printed; then exit 1; fi
done
