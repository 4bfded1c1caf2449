# Reviews

## 2027-01-07, of commit 3c56749

I found one small bug. I saw no wrong bytes, no panic, and no lost file beyond the gaps listed below.
In the scripts here, `;` stands for a new line.

### Bug: after some interrupted first writes, a read says "no such file" and not "lost"

- **Input:** `cut 1s; cut 1s in 10s; write a x; read a`
- **Right answer:** `can't read a: it's lost`. NOTES.md says that a read says so "after an interrupted
  first write or delete that left no whole version", and makes no exception.
- **What it did:** it printed `the cut interrupted the write of a`, and then `can't read a: no such
  file`. Yet `cut 1s in 0s; write a x; read a`, where nothing is sent either, says `it's lost`.

No data is harmed. src/outlasting.tests:119 expects "no such file" in a like case, so the owner may
prefer to change the note.

### Known gaps that could hurt a user, for the owner to decide

README.md or NOTES.md names each of these, so they aren't counted as bugs. I saw each one happen.

1. **An old version can come back after `settle`.** `write a old via thule; cut 1s in 1s; write a new
   via pip; settle; flare pip; settle; cut 1s; read a` says `a is lost` and `settled, with no files`,
   and then reads `"old"`, with no warning. It also reads `"old"` with just `cut 10s` between the first
   `settle` and the read. SPEC.md says that outdated echoes never pass for current data, and --help
   says that `settle` waits "until it's safe to cut again".
2. **`protect` can reassure me about a file that the cut then takes.** `write a x; flare vesper; flare
   thule; protect a 60s; cut 60s; read a` says `a is already staggered for cuts of 60s`, and then
   `it's lost`. The line doesn't say that two of the three copies are garbled. `settle` does look.
3. **An interrupted overwrite can lose both versions.**
   - `write a old via thule thule; cut 1m in 200s; write a new via pip; read a` loses the file, though
     the old version outlasts any cut of two minutes and the write was never done.
   - `write a old via pip pip; cut 1s in 1s; write a new via thule; wait 239s; flare thule; read a`
     loses it, though intact echoes of the old version come home until the station drops them.
4. **Protecting can make a file weaker against flares.** `write a x; protect a 2m; flare thule; read a`
   loses the file. Without the `protect` it's read back.
5. **`settle` waits for a file that `outlast` already calls lost.** `write a x via thule; flare thule;
   outlast; settle` takes four minutes to say `settled, with no files`. This is the open question in
   NOTES.md.
6. **Settling after every write is slow in a full sky.** 74,000 one-block writes take 0.13 s, and 55 s
   with a `settle` after each, though none of those has anything to wait for.

One more, which no page names: "wrote" doesn't mean that the file is still there. `write a x via thule;
static 100%; write a y via pip` prints `a is lost`, and four minutes later `wrote a via pip`.

### What I tried

- 13,000 random scripts of every command, with cuts at and beside the round trips, judged from the
  output alone. No read gave an outdated version, and no file came back after a read called it lost.
  `settle` matched a `wait` of the same length to the microsecond. Its count and time matched
  `outlast`, and both commands' promises held under real cuts.
- 3,000 scripts with a cut planned during or after a `protect`, half of them in crowded skies. No file
  was lost to a cut that it outlasted before. The time in a refusal was always accepted and outlasted,
  and a microsecond more was refused.
- Every slot full, with five files and with 74,000. Thousands of named cuts in skies with random and
  regular holes, 100,000 cuts, 100,000 overwrites and a 5 MB line each took under a second. A day of
  5% static on a full pip took 18 s. Waits of over 90,000 years were instant after 3,000 random scripts.
- The largest sizes and times, empty and Unicode text, names and text that look like commands, CR LF,
  a NUL, a folder as the script, a full or closed output, the program piped into itself, the tour and
  README.md's `protect` example.
