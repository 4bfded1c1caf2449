#!/bin/sh
# Runs a busy simulated day of about 130 million echoes through the built program, $PROGRAM, and
# leaves its script in the file `script`. The checksum is that of what the plain version printed.
set -eu

awk '
  function below(n) { state = state * 48271 % 2147483647; return state % n }

  function fill(file,  size) {
    size = 200 + below(8801)
    print "fill file" file, size (below(5) == 0 ? " via " routes[1 + below(route_count)] : "")
  }

  BEGIN {
    state = 2027
    route_count = split("pip thule,ochre vesper,thule thule,tallow ochre,tallow ochre thule," \
      "pip tallow vesper,ochre ochre vesper", routes, ",")
    for (file = 0; file < 500; file++) fill(file)
    print "static 0.01%"
    for (round = 0; round < 24; round++) {
      print "cut " 1 + below(55) "s"
      print "wait 30m"
      for (count = 0; count < 20; count++) print "read file" below(500)
      for (count = 0; count < 5; count++) fill(below(500))
      print "outlast"
    }
  }
' > script

# The answers mustn't depend on how many cores search the static.
for cores in 1 2 4; do
  STET_CORES=$cores timeout 60 "$PROGRAM" script > out
  test "$(cksum < out)" = "2996061238 1954113"
done
