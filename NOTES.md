# Notes

## Open questions about the spec
- **When does an overwrite make the old echoes outdated?** An echo can't be recalled, and a station
  that has lost its memory can't tell that a newer version existed once every trace of that one is
  gone. So a write or a delete is only reported done when the last old echo has come home and been
  dropped. If a cut interrupts it before then, the file ends up old, new or lost, and never a mix.
  After the next read, the other version never comes back. Until then, a file that was announced as
  lost can return as its old version, if another cut comes while that's being cleared away.
- **May an interrupted overwrite lose both versions?** Today it may, in two ways:
  - The old version is dropped once the new one has left. If the new one's route is weaker, a cut
    that the old one would have outlasted can take the file before the write is done.
  - After a cut, the station keeps the newest version that seems whole. If that one is garbled but
    won't come home until the listening is over, the older ones go with it, and `outlast` says
    "lost". A read that hears all of the old version meanwhile gives that, just once.

  Keeping the old version for longer would only move the moment at which that can happen, and would
  slow every overwrite.
- **Who reports a file lost when nothing of it returns?** The station can't, since it has forgotten
  the name. The narrator of the run remembers names, and never contents, to tell "lost" from "no
  such file".
- **What may the station keep?** While it has power, its directory, the file that's being written or
  read, and spare copies that wait for their slot. Only the time of day outlasts a cut, as if it
  were read from the sky.

## Rules that must always hold
1. A read gives me exactly the bytes that I wrote, or no bytes at all.
2. If an intact copy of each block comes home to a powered station, I get my file. If not, I'm told
   that it's lost.
3. A garbled echo is never believed, and what I've overwritten or deleted never comes back.
4. Nothing gets through a cut except the echoes that are still on their way when the power returns.
5. No path carries more than its delay and its bandwidth allow.
6. Given time and power, a file that survived gets all of its copies back.
7. If I'm told that a file outlasts a cut, it does.

## Other rules
- Each command runs until it's done, and the next begins with the power on. A wait that would end in
  the dark lasts until the power returns.
- A write is done when its last copy has left and the old version is gone. Until then it needs slots
  for both, so a very large file has to be deleted before it's rewritten.
- A write that doesn't fit is refused and changes nothing, and the script goes on. It first waits for
  any slots that the remains of lost files still hold.
- A copy whose ideal slot is taken gets the next free one, so a sky that's crowded with different
  routes staggers less well. `outlast` shows the real figures.
- An echo arrives, and is sent out again, in an instant. One that's due at the very moment that the
  power fails or returns is caught.
- Cuts that overlap are one cut. A planned cut that's due after the script ends never happens.
- The first power-on is under an empty sky. After each cut, reads, writes and deletes wait out the
  four minutes of listening, and a read keeps the blocks that it hears meanwhile.
- A file is lost as soon as one block has no copy left, and its other blocks are then cleared away.
  Reads say that it's lost until it's deleted or rewritten. So does a read after an interrupted first
  write or delete that left no whole version.
- The station only learns that an echo is garbled when it arrives, so `list` can lag behind `outlast`.
- Static and flares flip one burst of up to 64 bits in a frame. Nobody forges frames.
- An empty file takes one block. A name can't have control characters, and names are compared byte
  for byte.
- A script with a mistake doesn't run at all. Its waits and cuts may add up to 100,000 years, so that
  the clock can't overflow.
