// Static, which garbles echoes at random. The same seed gives the same damage.
//
// Each echo takes one draw from the generator. The draws don't depend on the echoes, so they're
// searched in advance for the few that matter, and the others are only counted.
import random { Rng }
import ./lookahead { Chance, Findings, Mark, Search, max_sweep_chance, million, sweep_size }

// The search keeps no further ahead than this, so that its suspects take little memory. It always
// has enough sweeps to share among a few cores.
const min_sweeps = 4
const max_sweeps = 48
const max_suspects = 2000

pub type Noise {
  chance: Chance = 0,
  position: Int = 0,                // how many draws have been used
  chance_since: Int = 0,            // the position at which the chance was set
  planned_at: Int = 0,              // the position at the last `plan_search`
  known: Mark,                      // at or before `position`
  searched: Mark,                   // how far the search has got
  suspects: Deque<Mark> = Deque(),  // what it has found from `position` on
}

pub fn Noise.new(seed: u64) -> Noise {
  start = Mark { position: 0, rng: random.new(seed) }
  Noise { known: start, searched: start }
}

pub fn Noise.set_chance(edit self, chance: Chance) {
  if chance == @chance { return }
  @chance = chance
  @chance_since = @position
  @planned_at = @position
  @known.advance_to(@position)
  @searched = @known
  @suspects.clear()
}

// Returns how many of the next `count` echoes are sure to be spared, before one that may not be.
pub fn Noise.quiet_run(edit self, count: Int) -> Int {
  if @chance == 0 { return count }
  while @suspects.is_empty() {
    if @searched.position - @position >= count { return count }
    @search(@position + count)
  }

  min(@suspects[0].position - @position, count)
}

// Searches further, on the way to `end`.
fn Noise.search(edit self, end: Int) {
  // A sweep costs about as much as a sixth of its draws do singly, and a new chance would waste it.
  if @chance <= max_sweep_chance and end - @chance_since > sweep_size / 6 {
    @add_findings(@next_search((@position - @chance_since) / 4).run())
  } else if lookahead.first_suspect(edit @searched, end, @chance) is some(suspect) {
    @suspects.push_back(suspect)
  }
}

fn Noise.max_lead(self) -> Int {
  (max_suspects * million / @chance).clamp(min_sweeps * sweep_size, max_sweeps * sweep_size)
}

// Returns a search of about this many draws, if that isn't too many.
fn Noise.next_search(self, draws: Int) -> Search {
  sweeps = draws.clamp(1, @max_lead()).ceil_div(sweep_size)
  Search { chance: @chance, start: @searched, sweeps }
}

// Returns a search that's worth running alongside the next commands. It guesses what they'll need
// from the draws that have been taken since the last call.
pub fn Noise.plan_search(edit self) -> Search? {
  used = @position - replace(edit @planned_at, @position)
  if not 0 < @chance <= max_sweep_chance or used < sweep_size { return none }

  // Commands that ran out of draws would repeat the search for themselves, so some are kept in
  // hand.
  reserve = min(3 * used, @max_lead())
  if @searched.position - @position < reserve / 2 { @add_findings(@next_search(reserve).run()) }
  missing = @position + reserve + min(used, reserve) - @searched.position
  if missing > 0 { @next_search(min(missing, used + used / 4)) } else { none }
}

// Keeps whatever part of a planned search is still of use.
pub fn Noise.add_findings(edit self, findings: Findings) {
  if findings.chance != @chance or findings.end.position <= @searched.position { return }

  // The chance has been changed and changed back.
  if findings.start > @searched.position { return }
  for suspect in findings.suspects {
    if suspect.position >= @searched.position { @suspects.push_back(suspect) }
  }

  @searched = findings.end
}

// Lets this many echoes of a quiet run go by.
pub fn Noise.pass(edit self, count: Int) {
  if @chance > 0 { @position += count }
}

// Returns whether the next echo is garbled.
pub fn Noise.strikes(edit self) -> Bool {
  if @quiet_run(1) == 1 {
    @pass(1)
    return false
  }

  @known = @suspects[0]
  chance = @chance
  @draw((edit rng) => rng.below(million) < chance)
}

// Flips bits in one burst of up to 64, which a CRC-64 is certain to catch.
pub fn Noise.garble(edit self, edit bytes: [u8]) {
  require bytes.size >= 8

  starts = bytes.size - 7
  (at, burst) = @draw((edit rng) => (rng.below(starts), rng.next() | u64(1) << rng.below(64)))
  bytes.store_le64(at, bytes.load_le64(at) ^ burst)
}

// Lends the generator to `f`, and counts the draws that it takes.
fn Noise.draw<T: Plain>(edit self, f: fn(edit Rng) -> T) -> T {
  @known.advance_to(@position)
  var rng = copy @known.rng
  drawn = f(edit rng)
  while @known.rng.stand_in() != rng.stand_in() { @known.advance_to(@known.position + 1) }

  @position = @known.position
  if @searched.position < @position { @searched = @known }
  while @suspects.first() is some(first) and first.position < @position { @suspects.pop_front() }
  drawn
}
