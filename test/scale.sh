#!/bin/sh
# Runs millions of echoes through the built program, $PROGRAM.
set -eu

# Runs the file `script`, and checks that this many files were written and all read back the same.
check_run() {
  timeout 60 "$PROGRAM" script > out
  sed -n 's/.* wrote \([^ ]*\) via [a-z ]*: \(.*CRC [0-9a-f]*\).*/\1 \2/p' out > written
  sed -n 's/.*  read \([^ ]*\): \(.*CRC [0-9a-f]*\).*/\1 \2/p' out > read_back
  test "$(wc -l < written)" -eq "$1"
  diff written read_back
  tail -n 1 out | grep -E 'end: [0-9]+,[0-9]{3},[0-9]{3} echoes caught'
}

# The largest file that the default route holds goes through a cut and an hour of static.
cat > script <<'END'
fill large 3072000
fill extra 1
wait 1h
cut 59.99s
wait 8m
list
static 0.01%
wait 1h
read large
END
check_run 1
grep -q 'no room for extra' out
grep -q '36,000 of 36,000' out

# Every slot on every path is in use, before a cut and after it.
cat > script <<'END'
fill p 2560000 via pip pip
fill t 1920000 via tallow tallow
fill o 1920000 via ochre ochre
fill v 1536000 via vesper vesper
fill h 1536000 via thule thule
cut 2.5s
wait 10m
sky
read p
read t
read o
read v
read h
END
check_run 5
test "$(grep -cE ' ([0-9]+,000) +\1$' out)" -eq 5

# There are thousands of small files.
{
  seq 2000 | sed 's/.*/fill file& 200/'
  echo 'cut 59.99s'
  seq 2000 | sed 's/.*/read file&/'
} > script
check_run 2000
