#!/bin/sh
# Builds the library for C, and runs the C tests. It runs in the package's folder.
set -eu

stet build --lib c punch.stet -o dist/c

compile() {
  cc -O2 -Wall -Wextra -Werror -iquote dist/c "$@" dist/c/punch_rt.c dist/c/libpunch.a -pthread
}

compile hosts/c/tests.c -o dist/tests
dist/tests
