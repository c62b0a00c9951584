#!/bin/sh
# Builds the library for C, and runs the examples and the C tests. It runs in the package's folder.
set -eu

stet build --lib c aerotable.stet -o dist/c

compile() {
  cc -O2 -Wall -Wextra -Werror -Idist/c "$1" dist/c/libaerotable.a -pthread -lm -o "$2"
}

compile examples/flight.c dist/flight
dist/flight > dist/flight.out
diff test/flight.expected dist/flight.out

compile test/from_c.c dist/from_c
dist/from_c

compile examples/timing.c dist/timing

# README.md's program has to print just what README.md says.
block() {
  sed -n "/^\`\`\`$1\$/,/^\`\`\`\$/p" README.md | sed '1d;$d'
}

block c > dist/lift.c
compile dist/lift.c dist/lift
dist/lift > dist/lift.out
block text | diff - dist/lift.out
