// Finds the copies that `settle` has to wait for, once the listening is over. This looks at the sky
// itself, since the station takes an echo that a flare has garbled for a copy until it comes home.
import ./clock { Micros, minute }
import ./directory { Directory }
import ./path { Paths }
import ./sky { Berth, Dial }
import ./store { Store }

pub const max_settling: Micros = 10 * minute

// Where the directory lists one copy: its entry's id, and its number among that entry's berths.
pub data Position { id: Size = 0, number: Size = 0 }

pub data Awaited { position: Position, berth: Berth }

// Whether this is a copy of a live version, and has no unflared echo in flight.
spec fn is_missing(directory: Directory, paths: Paths, now: Micros, id: Int, number: Int) -> Bool {
  directory.entries.get(id) is some(some(entry))
    and entry.echoes_left is none
    and entry.berths().get(number) is some(recorded)
    and not (recorded is some(berth) and paths.carry_unflared(berth, now))
}

// Whether this is a copy of a displaced version, and has an echo in flight, garbled or not.
spec fn lingers(directory: Directory, paths: Paths, id: Int, number: Int) -> Bool {
  directory.entries.get(id) is some(some(entry))
    and entry.is_displaced
    and entry.berths().get(number) is some(some(berth))
    and paths.carry(berth)
}

spec fn is_awaited(directory: Directory, paths: Paths, now: Micros, id: Int, number: Int) -> Bool {
  is_missing(directory, paths, now, id, number) or lingers(directory, paths, id, number)
}

pub spec fn awaits_nothing(directory: Directory, paths: Paths, now: Micros) -> Bool {
  every id: Int, number: Int { not is_awaited(directory, paths, now, id, number) }
}

// Returns a copy of a live version that has no unflared echo in flight, or one of a displaced
// version that still has an echo. The search begins at `from` and goes around, so a caller that
// waits for one copy after another needn't start again each time.
pub fn find_awaited(directory: Directory, paths: Paths, now: Micros, from: Position) -> Awaited? {
  claim (result is none) == awaits_nothing(directory, paths, now)

  dial = Dial(now)
  first_awaited(directory, paths, dial, from)
    else first_awaited(directory, paths, dial, Position {})
}

fn first_awaited(directory: Directory, paths: Paths, dial: Dial, from: Position) -> Awaited? {
  claim match result {
    some(found) => is_awaited(directory, paths, dial.now, found.position.id, found.position.number)
    none => from != Position {} or awaits_nothing(directory, paths, dial.now)
  }

  for id in from.id..directory.entries.size {
    entry = directory.entries[id] else continue
    first = if id == from.id { from.number } else { 0 }

    // Each reason to wait has its own loop, so that the usual one, over live copies, stays tight.
    // One loop that tested both made a `settle` after every write a fifth slower.
    if not entry.is_retired() {
      for number in first..entry.copies_wanted() {
        berth = entry.berths()[number] else panic("a version that's kept has every berth recorded")
        if not paths.has_unflared_echo(berth, dial) {
          return Awaited { position: Position { id, number }, berth }
        }
      }
    }

    if entry.is_displaced {
      for number in first..entry.copies_wanted() {
        berth = entry.berths()[number] else continue
        if paths.has_echo(berth) { return Awaited { position: Position { id, number }, berth } }
      }
    }
  }

  none
}

// Returns the longest cut that all live versions are staggered for, or none if there aren't any.
pub fn shared_guarantee(directory: Directory, store: Store) -> Micros? {
  var shortest: Micros? = none
  for batch in store.batches {
    // This comes first, since it's far quicker than looking the version up.
    if shortest is some(span) and span <= batch.guarantee { continue }
    if directory.is_live(batch.version) { shortest = batch.guarantee }
  }

  shortest
}
