#!/bin/sh
# Has the built program, $PROGRAM, choose slots for thousands of blocks in crowded skies. Each of
# these runs needs less than a second.
set -eu

# These run the file `script`, and check how many of its lines of output match a pattern.
run() { timeout 10 "$PROGRAM" script > out; }
expect_lines() { test "$(grep -c "$2" out)" -eq "$1"; }

# One file, where the usual staggering is spoiled. Only 6,140 of thule's slots are free.
cat > script <<'END'
fill full 3072000 via vesper
fill big 1.5MB via thule
wait 2.8s
fill a 768000 outlasting 2m
fill a 768000 outlasting 62.8s
outlast
cut 62.8s
read a
END
run
expect_lines 1 'the most that one body can give is 62.8s$'
expect_lines 1 ' a  *6,000  *62.8s '
expect_lines 1 ' read a: 768,000 bytes'

# Small files take every slot in the sky.
seq 37001 | sed 's/.*/fill file& 1 outlasting 2.5s/' > script
run
expect_lines 37000 ' wrote '
expect_lines 1 'no body has room for two copies$'

# Half of thule's slots are free, but no two that are opposite. So each file's search for two copies
# goes all the way around.
{
  seq 3000 | awk '{ print "fill odd" $1 " 1 via thule\nwait 20ms" }'
  echo 'wait 239.98s'
  seq 3000 | awk '{ print "fill even" $1 " 1 via thule\nwait 20ms" }'
  seq 4000 | sed 's/.*/fill file& 1 via pip/'
  seq 4000 | sed 's/.*/protect file& 2m/'
} > script
run
expect_lines 2000 ' protected .* via thule thule thule:'
expect_lines 2000 " can't make .* the most that one body can give is 105s$"
