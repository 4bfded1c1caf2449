# Reviews

## 2027-01-07, of commit 3c56749

I found one small bug. I saw no wrong bytes, no panic, and no lost file beyond the gaps listed below.
In the scripts here, `;` stands for a new line.

### Bug: after some interrupted first writes, a read says "no such file" and not "lost"

- **Input:** `cut 1s; cut 1s in 10s; write a x; read a`
- **Right answer:** `can't read a: it's lost`. NOTES.md says that a read says so "after an interrupted
  first write or delete that left no whole version", and makes no exception.
- **What it did:** it printed `the cut interrupted the write of a`, and then `can't read a: no such
  file`. Yet `cut 1s in 0s; write a x; read a`, where nothing is sent either, says `it's lost`.

No data is harmed. src/outlasting.tests:119 expects "no such file" in a like case, so the owner may
prefer to change the note.

### Known gaps that could hurt a user, for the owner to decide

README.md or NOTES.md names each of these, so they aren't counted as bugs. I saw each one happen.

1. **An old version can come back after `settle`.** `write a old via thule; cut 1s in 1s; write a new
   via pip; settle; flare pip; settle; cut 1s; read a` says `a is lost` and `settled, with no files`,
   and then reads `"old"`, with no warning. It also reads `"old"` with just `cut 10s` between the first
   `settle` and the read. SPEC.md says that outdated echoes never pass for current data, and --help
   says that `settle` waits "until it's safe to cut again".
2. **`protect` can reassure me about a file that the cut then takes.** `write a x; flare vesper; flare
   thule; protect a 60s; cut 60s; read a` says `a is already staggered for cuts of 60s`, and then
   `it's lost`. The line doesn't say that two of the three copies are garbled. `settle` does look.
3. **An interrupted overwrite can lose both versions.**
   - `write a old via thule thule; cut 1m in 200s; write a new via pip; read a` loses the file, though
     the old version outlasts any cut of two minutes and the write was never done.
   - `write a old via pip pip; cut 1s in 1s; write a new via thule; wait 239s; flare thule; read a`
     loses it, though intact echoes of the old version come home until the station drops them.
4. **Protecting can make a file weaker against flares.** `write a x; protect a 2m; flare thule; read a`
   loses the file. Without the `protect` it's read back.
5. **`settle` waits for a file that `outlast` already calls lost.** `write a x via thule; flare thule;
   outlast; settle` takes four minutes to say `settled, with no files`. This is the open question in
   NOTES.md.
6. **Settling after every write is slow in a full sky.** 74,000 one-block writes take 0.13 s, and 55 s
   with a `settle` after each, though none of those has anything to wait for.

One more, which no page names: "wrote" doesn't mean that the file is still there. `write a x via thule;
static 100%; write a y via pip` prints `a is lost`, and four minutes later `wrote a via pip`.

### What I tried

- 13,000 random scripts of every command, with cuts at and beside the round trips, judged from the
  output alone. No read gave an outdated version, and no file came back after a read called it lost.
  `settle` matched a `wait` of the same length to the microsecond. Its count and time matched
  `outlast`, and both commands' promises held under real cuts.
- 3,000 scripts with a cut planned during or after a `protect`, half of them in crowded skies. No file
  was lost to a cut that it outlasted before. The time in a refusal was always accepted and outlasted,
  and a microsecond more was refused.
- Every slot full, with five files and with 74,000. Thousands of named cuts in skies with random and
  regular holes, 100,000 cuts, 100,000 overwrites and a 5 MB line each took under a second. A day of
  5% static on a full pip took 18 s. Waits of over 90,000 years were instant after 3,000 random scripts.
- The largest sizes and times, empty and Unicode text, names and text that look like commands, CR LF,
  a NUL, a folder as the script, a full or closed output, the program piped into itself, the tour and
  README.md's `protect` example.

## 2027-01-07, of commit 05b4a67

This second review looked where the first didn't. I found one more bug, in what `outlast` shows. I saw
no wrong bytes and no panic. The code hasn't changed, so the bug and the gaps above still stand.

### Bug: `outlast`'s chart shows cuts of up to 30 seconds longer than the file outlasts

- **Input:** `write a x; outlast; wait 204s; cut 217s; read a`. The chart is the one in README.md's
  first example. Its heading says `█ is 240s`, and the 35th bar, for a start in 204 seconds, is `█`.
- **Right answer:** a chart that doesn't promise over 216s for that start, which is all that the file
  outlasts. NOTES.md's rule 7 is "If I'm told that a file outlasts a cut, it does".
- **What it did:** it showed `█`, and after a cut 23 seconds shorter than that it printed `can't read a:
  it's lost`.

The other heights do the same. `fill a 1.5MB via thule thule; outlast; cut 125s; read a` shows `▅`,
or 150s, for every start, and loses the file. In random scripts, a cut of 240s at a `█` lost the file
2,443 times in 2,729, and a cut of 225s did 1,216 times.

The two figures beside the chart are right. src/promises.tests:61 takes a bar to mean only "over one
step less", and that always held. But the heading, README.md, NOTES.md and --help don't say so, and the
chart is what a user has for timing a later cut.

### More known gaps that could hurt a user, for the owner to decide

NOTES.md names both, so they aren't counted as bugs. The numbers go on from the list above.

7. **One other file can undo a write's staggering, and "wrote" doesn't say so.** Only `outlast` and
   `settle` show it.
   - `fill big 2MB via thule; write a x via thule thule; wait 239.5s; cut 1s; read a` loses `a`. Its
     copies are 0.02s apart, though the free slots would give over 80s. README.md's puzzle says, with no
     condition, that this route "outlasts any cut of two minutes".
   - `fill big 1.5MB via vesper; wait 5s; write a x; wait 119s; cut 7s; read a` loses `a` too. The default
     route gives 5.01s there and not 60s, with nine tenths of the sky empty.
8. **`list` can call a file complete when all of its copies are garbled.** `write a x via thule; flare
   thule; list` says `1 of 1  complete`, while `outlast` says "lost".

### What I tried

- The plain version, built as a program in a scratch copy, against the real one. They printed the same
  for 30,000 random scripts of 80 commands, in static of up to 100% and with times at and beside the
  slots' edges. So they did for 1,500 with files of up to 2.56 MB on the moons, whose crowded paths the
  tests don't compare.
- 1,500 scripts with large files in light static, with random seeds. The output didn't change with the
  number of cores, with the static switched away and back, or with a start up to 99,000 years later.
- 6,000 scripts judged from the output alone. A read or a refusal left all else as a `wait` of the same
  length does, unless a cut was due just as it ended. That cut then falls in the next command that waits.
  8,500 files outlasted real cuts of their "any time" figure, and those that `outlast` called lost were.
- 160 skies with up to 3,000 files of up to 40 blocks, each staggered for a time at or near the most
  that its copies can give. None took over 0.2 s.
- Long runs. A full sky for 100,000 years counts its echoes without overflow, and a million short waits
  take 0.3 s. The slowest were one file in 0.0001% static for 100,000 years, at 51 s for 670 billion
  echoes, and 12,000 files with a cut before each read, at 53 s for 30 million replaced copies.
- Shell characters and `#` inside words, joined emoji and Persian, escape codes, bytes that aren't UTF-8,
  the limits of `--seed`, a named pipe, and closed input. A lone CR doesn't end a line, so a script with
  such endings that begins with a comment runs nothing, and exits with 0.
