#!/bin/sh
# Builds the library for C, and runs the example and the C tests. It runs in the package's folder.
set -eu

stet build --lib c aerotable.stet -o dist/c

compile() {
  cc -O2 -Wall -Wextra -Werror -Idist/c "$1" dist/c/libaerotable.a -pthread -lm -o "$2"
}

compile examples/flight.c dist/flight
dist/flight > dist/flight.out
diff test/flight.expected dist/flight.out

compile test/from_c.c dist/from_c
dist/from_c

compile examples/timing.c dist/timing
