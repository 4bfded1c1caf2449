# Notes

## Open questions about the spec
None.

## Rules that must always hold
1. A read gives me exactly the bytes that I wrote, or no bytes at all. A garbled echo is never
   believed, and an interrupted overwrite leaves the file old, new or lost, and never a mix.
2. I get my file if an intact copy of each block of its current version comes home to a powered
   station, even if it does so just once, during my read. If not, I'm told that it's lost.
3. Old versions don't come back.
   - What I've overwritten or deleted is gone for good, since a write or a delete is done only when
     the last old echo is gone.
   - While the power stays on, a read never gives me a version that the station has given up for a
     newer one.
   - No cut brings back a file once a read has told me that it's lost, or a version older than the
     one that the station kept once `settle` has said "settled".
4. Nothing gets through a cut except the echoes that are still on their way when the power returns,
   and the time of day, as if it were read from the sky.
5. While it has power, the station keeps just its directory, the file that's being written or read,
   and spare copies that wait for their slot. The narrator remembers names only, to tell "lost" from
   "no such file" and to give `outlast` its rows.
6. No path carries more than its delay and its bandwidth allow.
7. Given time and power, a file that survived gets all of its copies back.
8. If I'm told that a file outlasts a cut, by a bar or by a line, it does. One that was written or
   protected for a time outlasts any one cut of up to that time that starts while all of its copies
   are in flight and intact, if nothing more is garbled, even after other writes and earlier cuts.
9. I'm never refused a cut that I name, or given more copies than I need, when some choice of free
   slots on one body would do.
10. Protecting never changes a file's bytes. If nothing is garbled, it never exposes the file to a cut
    that it would have outlasted at any time, even a cut that interrupts it.
11. Settling only lets time pass, so every later answer is just what it would be after a `wait` of the
    same length. It never waits longer than it has to: it ends at the first moment when all that it
    waits for (see README.md) is so, or else after ten minutes.

## Other rules

### Scripts
- Each command runs until it's done, and the next begins with the power on.
- A number may have any count of decimals, if it comes to a whole number of microseconds, bytes or
  millionths. Any other is a mistake, and nothing is rounded.
- A script with a mistake doesn't run at all. Settling doesn't count towards its 100,000 years, and
  nor do the times for `outlasting` and `protect`. It's a mistake for one of those to be zero, or to
  have `via` together with `outlasting`.
- Lines are printed in batches, and before any wait of over an hour.
- A name can't have control characters, and names are compared byte for byte.

### Echoes and cuts
- An echo arrives, and is sent out again, in an instant. One that's due at the very moment that the
  power fails or returns is caught.
- Static and flares flip one burst of up to 64 bits in a frame. Nobody forges frames.
- `outlast`'s chart is blank if a block has no echo in flight.
- Cuts that overlap are one cut. A planned cut that's due after the script ends never happens.
- A wait that would end in the dark lasts until the power returns. It lasts through another cut that
  begins just then, and so does an interrupted `settle`.
- The first power-on is under an empty sky. After each cut, reads, writes and deletes wait out the
  four minutes of listening, and a read keeps the blocks that it hears meanwhile.
- `settle` doesn't wait for the "replenished" line, which can come later if the station had made
  spares for a version that it then gave up.

### Writes
- A write is done when its last copy has left and the old version is gone. Until then it needs slots
  for both, so a very large file has to be deleted before it's rewritten. An empty file takes one block.
- A write that doesn't fit is refused and changes nothing, and the script goes on. It first waits for
  any slots that the remains of lost files still hold. A refused `fill` uses up no random bytes.
- "Staggered for only" goes by the new version's slots, even if static has damaged or destroyed it
  before the write is done. What its route "can give" is the "any time" figure of a one-byte file
  that's written on that route as a script's first command.
- If the usual staggering falls short of the time for `outlasting` or `protect`, the whole file takes
  the lowest-numbered free slots that give it. Its copies leave within one round trip.
- If no route will do for that time, the station waits until all remains of lost files and old
  versions are gone, even when no sky could give the time, and chooses once more. If a route will do
  at once, it doesn't wait for a better one.
- A refused `protect` speaks only of the free slots, and doesn't count those that the file already
  has. So "the most that one body can give" can be less than a time for which it's already staggered.
- "Is missing" counts the copies, over all blocks, that aren't in flight or that a flare has garbled.
- `protect` gathers a file under all of the rules for a read. If the file is lost after each block
  was heard, it's written again whatever its slots gave, and stays lost if that's refused.

### Lost files
- A file is lost as soon as one block has no copy left, and its other blocks are then cleared away.
  Reads say that it's lost until it's deleted or rewritten. So does a read after an interrupted first
  write or delete that left no whole version.
- Once I've been told that a cut interrupted a write, its name counts for every command until it's
  deleted, even if the write was still waiting to begin and would have been refused.
- If the version that the station kept after a cut is then lost, a read that heard each of its blocks
  intact still gives it, once the other versions are gone. Any other read says that it's lost, once
  the last echo of every version has been cleared away, even if it has heard all of another version.
- If no version seems whole when the listening ends, none is kept and the file is lost. A read that
  had already heard all of a version still gives it.
