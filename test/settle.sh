#!/bin/sh
# Has the built program, $PROGRAM, settle skies that are full. Each of these runs needs less than a
# second.
set -eu

# These run the file `script`, and check how many of its lines of output match a pattern.
run() { timeout 20 "$PROGRAM" script > out; }
expect_lines() { test "$(grep -c "$2" out)" -eq "$1"; }

# Small files take every slot, and a flare destroys those on one path, one after another.
{
  seq 37000 | sed 's/.*/fill file& 1 outlasting 2.5s/'
  printf 'cut 2.5s\nsettle\nflare pip\nsettle\n'
} > script
run
expect_lines 1 ' settled, with 37,000 files that outlast any cut of 2.5s$'
expect_lines 1 ' settled, with 27,000 files that outlast any cut of 7.5s$'

# Over 100,000 copies are garbled and replaced while it waits.
cat > script <<'END'
fill near 640000 via pip pip pip pip pip pip pip pip
fill far 3072000 via tallow ochre vesper thule
static 5%
wait 1m
settle
END
run
expect_lines 1 ' not settled after 600s$'

# It follows each of thousands of writes.
seq 5000 | awk '{ print "fill file" $1 " 1\nsettle" }' > script
run
expect_lines 5000 ' settled, with '

# An old version that fills thule's path is cleared away, among thousands of other files.
{
  seq 15000 | sed 's/.*/fill file& 1 via ochre/'
  printf 'fill a 3072000 via thule\ncut 1us in 1s\nwrite a new via pip\nsettle\nsky\n'
} > script
run
expect_lines 1 ' settled, with 15,001 files '
expect_lines 1 ' thule .* 12,000  *0$'
