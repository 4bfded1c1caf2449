# Notes

## Open questions about the spec
- **When does an overwrite make the old echoes outdated?** An echo can't be recalled, and a station
  that has lost its memory can't tell that a newer version existed once every trace of that one is
  gone. So a write or a delete is only reported done when the last old echo has come home and been
  dropped. If a cut interrupts it before then, the file ends up old, new or lost, and never a mix.
  The first read afterwards settles which, for good.
- **Who reports a file lost when nothing of it returns?** The station can't, since it has forgotten
  the name. The narrator of the run remembers names, and never contents, to tell "lost" from "no
  such file".
- **What may the station keep?** While it has power, its directory, the file that's being written or
  read, and spare copies that wait for their slot. Only the time of day outlasts a cut, as if it
  were read from the sky.

## Rules that must always hold
1. A read gives me exactly the bytes that I wrote, or no bytes at all.
2. If an intact copy of each block comes home to a powered station, I get my file. If not, I'm told
   that it's lost.
3. A garbled echo is never believed, and what I've overwritten or deleted never comes back.
4. Nothing gets through a cut except the echoes that are still on their way when the power returns.
5. No path carries more than its delay and its bandwidth allow.
6. Given time and power, a file that survived gets all of its copies back.
7. If I'm told that a file outlasts a cut, it does.
