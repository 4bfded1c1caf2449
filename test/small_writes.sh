#!/bin/sh
# Writes 20,000 small files into a crowded sky, while the remains of a large torn file are being
# cleared away. The built program, $PROGRAM, needs a fraction of a second for that.
set -eu

{
  seq 15000 | sed 's/.*/fill tallow& 1 via tallow/'
  seq 15000 | sed 's/.*/fill ochre& 1 via ochre/'
  seq 12000 | sed 's/.*/fill vesper& 1 via vesper/'
  echo 'cut 1us in 2m'
  echo 'fill torn 3072000 via thule'
  seq 20000 | sed 's/.*/fill pip& 1 via pip/'
  echo list
} > script

timeout 5 "$PROGRAM" script > out
grep -q ' torn .* being cleared away$' out
test "$(grep -c ' complete$' out)" -eq 62000
