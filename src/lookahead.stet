// Searches the generator's coming draws for suspects. A draw is a suspect if `rng.below(million)`
// would make it a number below the chance, or would reject it and draw again.
import parallel
import random { Rng }
import ./leap { Leap, generator, leap_each }

pub const million = 1_000_000

// The chance that an echo is garbled on one trip, in parts per million.
pub type Chance = Int where 0 <= it <= million

// The generator as it is after this many draws.
pub data Mark { position: Int, rng: Rng }

pub fn Mark.advance_to(edit self, position: Int) {
  require position >= @position

  for _ in @position..position { _ = @rng.next() }
  @position = position
}

// 2^64 % million. `below` rejects a draw if the low half of its product with million is less.
const rejected_below: u64 = 551_616

inline fn is_suspect(draw: u64, chance: Chance) -> Bool {
  draw.mul_high(million) < u64(chance) or draw *% million < rejected_below
}

// Moves `from` past the first suspect and returns that, or moves it to `end` if there is none.
pub fn first_suspect(edit from: Mark, end: Int, chance: Chance) -> Mark? {
  var rng = from.rng
  for position in from.position..end {
    before = rng
    if is_suspect(rng.next(), chance) {
      from = Mark { position: position + 1, rng }
      return Mark { position, rng: before }
    }
  }

  from = Mark { position: end, rng }
  none
}

// A sweep cuts its draws into stretches, and searches those side by side in vector lanes.
const lanes = 16
const stretch = 1 << 14
pub const sweep_size = lanes * stretch

// A sweep sifts the draws in groups, and goes back over each group that may have a suspect. Above
// this chance too many groups do.
const group_size = 32
pub const max_sweep_chance = million / 100

const lane_leaps: [Leap; lanes] = {
  var leaps = [Leap(0); lanes]
  one_stretch = Leap(stretch)
  for k in 1..lanes { leaps[k] = leaps[k - 1].then(one_stretch) }
  leaps
}

// The sieve takes one 32-bit product for each half of the state's word b, and lets through all of
// the suspects and about one in 6,000 other draws.
//
// A draw is 5,760 b + 9 t, modulo 2^64, for some t below 128. So the draw's high half is at most
// 5,760 short of 5,760 (high + 1). And if it's rejected, 703,125 b is from -139,527 to 67 modulo
// 2^51, which puts 703,125 (low + 1) just about 703,125. The lanes hold ~b, whose halves are
// -(high + 1) and -(low + 1), so nothing has to be added.
const high_factor = u32(0) -% 5760
const low_factor = u32(0) -% 703_125
const low_limit: u32 = 703_125 + 67

inline fn high_limit(chance: Chance) -> u32 { u32((chance << 32) / million + 5760) }

// The generators of a sweep, in a form that takes five instructions to step. In terms of a state's
// words a, b, c and d, `now` is ~b, `next` is the next state's ~b, `mix` is b ^ d, and `sum` is the
// next state's a, xor `sum_mask`.
type Lanes { now: [u64; lanes], next: [u64; lanes], mix: [u64; lanes], sum: [u64; lanes] }

const sum_mask = u64.max_value() <<% 17

inline fn Lanes.of(rngs: [Rng]) -> Lanes {
  var made = Lanes { now: [0; lanes], next: [0; lanes], mix: [0; lanes], sum: [0; lanes] }
  for k, rng in rngs {
    (a, b, c, d) = rng.stand_in()
    made.now[k] = ~b
    made.next[k] = ~(a ^ b ^ c)
    made.mix[k] = b ^ d
    made.sum[k] = a ^ b ^ d ^ sum_mask
  }

  made
}

inline fn Lanes.rng(self, k: Int) -> Rng {
  a = @sum[k] ^ sum_mask ^ @mix[k]
  b = ~@now[k]
  generator(a, b, a ^ b ^ ~@next[k], b ^ @mix[k])
}

// Takes one draw in each lane, and lowers `least` to the sieve's products.
inline fn Lanes.sift(edit self, factors: [u32; 2 * lanes], edit least: [u32; 2 * lanes]) {
  var halves = [u32(0); 2 * lanes]
  for k in 0..lanes {
    halves[2 * k] = u32.wrap(@now[k])
    halves[2 * k + 1] = u32.wrap(@now[k] >> 32)
  }

  for k in 0..2 * lanes { least[k] = min(least[k], halves[k] *% factors[k]) }
  for k in 0..lanes {
    after_next = @sum[k] ^ @now[k] ^ (@now[k] <<% 17)
    @mix[k] = ~(@next[k] ^ @mix[k].rotate_left(45))
    @sum[k] ^= @mix[k]
    @now[k] = @next[k]
    @next[k] = after_next
  }
}

// Moves `from` on by `sweep_size` draws, and returns the suspects among them, in order.
pub simd fn sweep(edit from: Mark, chance: Chance) -> List<Mark> {
  require chance <= max_sweep_chance

  var factors = [u32(0); 2 * lanes], limits = [u32(0); 2 * lanes]
  for k in 0..2 * lanes {
    factors[k] = if k % 2 == 0 { low_factor } else { high_factor }
    limits[k] = if k % 2 == 0 { low_limit } else { high_limit(chance) }
  }

  var state = Lanes.of(leap_each(from.rng, lane_leaps)), suspects = List<Mark>()
  for start in from.position..from.position + stretch by group_size {
    before = state
    var least = [u32.max_value(); 2 * lanes]

    // Two steps bring `now` and `next` back to the same registers.
    for _ in 0..group_size / 2 {
      state.sift(factors, edit least)
      state.sift(factors, edit least)
    }

    var hits: u32 = 0
    for k in 0..2 * lanes {
      hits |= if least[k] <= limits[k] { u32(1) << k } else { 0 }
    }

    hits = (hits | hits >> 1) & 0x5555_5555
    while hits != 0 {
      k = hits.trailing_zeros() / 2
      hits &= hits - 1
      var mark = Mark { position: start + k * stretch, rng: before.rng(k) }
      end = mark.position + group_size
      while first_suspect(edit mark, end, chance) is some(suspect) { suspects.push(suspect) }
    }
  }

  from = Mark { position: from.position + sweep_size, rng: state.rng(lanes - 1) }
  suspects.sort_by(suspect => suspect.position)
  suspects
}

// A job for other cores. It holds all that it needs, so the simulation can go on meanwhile.
pub data Search { chance: Chance, start: Mark, sweeps: Int }

pub data Findings { chance: Chance, start: Int, suspects: List<Mark>, end: Mark }

const sweep_leap = Leap(sweep_size)

pub fn Search.run(self) -> Findings {
  require @sweeps >= 1

  var starts: List<Mark> = [@start]
  while starts.size < @sweeps {
    last = starts[starts.size - 1]
    starts.push(Mark {
      position: last.position + sweep_size,
      rng: leap_each(last.rng, [sweep_leap])[0],
    })
  }

  parts = parallel.map(starts, start => {
    var end = start
    suspects = sweep(edit end, @chance)
    (suspects, end)
  })

  Findings {
    chance: @chance,
    start: @start.position,
    suspects: parts.flat_map(part => part.0),
    end: parts[@sweeps - 1].1,
  }
}
