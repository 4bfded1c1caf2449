# Notes

## Open questions about the spec
None.

## Rules that must always hold
1. A read gives me exactly the bytes that I wrote, or no bytes at all.
2. If an intact copy of each block comes home to a powered station, I get my file. If not, I'm told
   that it's lost.
3. A garbled echo is never believed, and what I've overwritten or deleted never comes back.
4. Nothing gets through a cut except the echoes that are still on their way when the power returns.
5. No path carries more than its delay and its bandwidth allow.
6. Given time and power, a file that survived gets all of its copies back.
7. If I'm told that a file outlasts a cut, by a bar or by a line, it does.
8. While the power stays on, a read never gives me a version that the station has given up for a
   newer one.
9. Once a read has told me that a file is lost, no cut brings it back.
10. If an intact copy of each block of the current version comes home during my read, I get my file.
11. A write or a delete is done only when the last old echo is gone. An interrupted overwrite leaves
    the file old, new or lost, and never a mix.
12. While it has power, the station keeps just its directory, the file that's being written or read,
    and spare copies that wait for their slot. Only the time of day outlasts a cut, as if it were
    read from the sky.
13. The narrator remembers names only, to tell "lost" from "no such file".
14. A file that was written or protected for a time outlasts any one cut of up to that time that
    starts while all of its copies are in flight and intact, if nothing more is garbled. That stays
    so after other writes and earlier cuts.
15. I'm never refused, or given more copies than I need, when some choice of free slots on one body
    would do.
16. Protecting never changes a file's bytes. If nothing is garbled, it never exposes the file to a cut
    that it would have outlasted at any time, even a cut that interrupts it.
17. Settling only lets time pass. Every later answer is just what it would be after a `wait` of the
    same length.
18. `settle` never waits longer than it has to: it ends at the first moment when the listening is over,
    every file that isn't lost has all of its copies in flight and intact, and no echo is left of a
    version older than one that the station kept, or else after ten minutes.
19. Once `settle` has said "settled", no cut brings back a version older than the one that the station
    kept.

## Other rules
- Each command runs until it's done, and the next begins with the power on. A wait that would end in
  the dark lasts until the power returns.
- A write is done when its last copy has left and the old version is gone. Until then it needs slots
  for both, so a very large file has to be deleted before it's rewritten.
- A write that doesn't fit is refused and changes nothing, and the script goes on. It first waits for
  any slots that the remains of lost files still hold.
- "Staggered for only" goes by the new version's slots, even if static has damaged or destroyed it
  before the write is done.
- If the usual staggering falls short of the time for `outlasting` or `protect`, the whole file takes
  the lowest-numbered free slots that give it. Its copies leave within one round trip.
- If no route will do for that time, the station waits until all remains of lost files and old
  versions are gone, even when no sky could give the time, and chooses once more. If a route will do
  at once, it doesn't wait for a better one. A refused `fill` uses up no random bytes.
- `protect` gathers a file under all of the rules for a read. If the file is lost after each block
  was heard, it's written again whatever its slots gave, and stays lost if that's refused.
- `settle` waits until a copy that a flare has garbled is replaced, or the station finds that the file
  is lost, even if `outlast` says "lost" already.
- `settle` doesn't wait for the "replenished" line, which can come later if the station had made
  spares for a version that it then gave up.
- If another cut begins just as the power returns, an interrupted `settle` lasts through that one too,
  as a wait does (rule 17).
- An echo arrives, and is sent out again, in an instant. One that's due at the very moment that the
  power fails or returns is caught.
- Cuts that overlap are one cut. A planned cut that's due after the script ends never happens.
- The first power-on is under an empty sky. After each cut, reads, writes and deletes wait out the
  four minutes of listening, and a read keeps the blocks that it hears meanwhile.
- When the listening ends, the station keeps the newest version that seems whole, so it keeps the old
  one if it has learned by then that the new one is broken. While the power stays on, no read gives
  any other version, older or newer, even a read that began earlier and has heard all of it.
- If the kept version is then lost, a read that heard each of its blocks intact still gives it, once
  the other versions are gone. Any other read says that it's lost, once the last echo of every
  version has been cleared away.
- If no version seems whole, none is kept and the file is lost. A read that had already heard all of
  a version still gives it.
- An interrupted overwrite may lose both versions, and the old one isn't kept longer to prevent that:
  - The old version is dropped once the new one has left. If the new one's route is weaker, a cut
    that the old one would have outlasted can take the file before the write is done.
  - If the version that's kept is garbled, but won't come home until the listening is over, the
    older ones go with it, and `outlast` says "lost".
- A second cut wipes the station's choice. So an old version that was still being cleared away may
  return, even after its file was announced as lost, unless a read has answered or `settle` has said
  "settled" since.
- A file is lost as soon as one block has no copy left, and its other blocks are then cleared away.
  Reads say that it's lost until it's deleted or rewritten. So does a read after an interrupted first
  write or delete that left no whole version.
- Once I've been told that a cut interrupted a write, its name counts for every command until it's
  deleted, even if the write was still waiting to begin and would have been refused.
- The station only learns that an echo is garbled when it arrives, so `list` can lag behind `outlast`.
- Static and flares flip one burst of up to 64 bits in a frame. Nobody forges frames.
- An empty file takes one block. A name can't have control characters, and names are compared byte
  for byte.
- A number may have any count of decimals, if it comes to a whole number of microseconds, bytes or
  millionths. Any other is a mistake, and nothing is rounded.
- A script with a mistake doesn't run at all. Its waits and cuts may add up to 100,000 years, so that
  the clock can't overflow. Settling doesn't count towards that, and nor do the times for
  `outlasting` and `protect`. It's a mistake for one of those to be zero, or to have `via` together
  with `outlasting`.
