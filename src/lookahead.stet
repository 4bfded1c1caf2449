// Searches the generator's coming draws for suspects. A draw is a suspect if `rng.below(million)`
// would make it a number below the chance, or would reject it and draw again.
import random { Rng }

pub const million = 1_000_000

// The chance that an echo is garbled on one trip, in parts per million.
pub type Chance = Int where 0 <= it <= million

// The generator as it is after this many draws.
pub data Mark { position: Int, rng: Rng }

pub fn Mark.advance_to(edit self, position: Int) {
  require position >= @position

  for _ in @position..position { _ = @rng.next() }
  @position = position
}

// 2^64 % million. `below` rejects a draw if the low half of its product with million is less.
const rejected_below: u64 = 551_616

inline fn is_suspect(draw: u64, chance: Chance) -> Bool {
  draw.mul_high(million) < u64(chance) or draw *% million < rejected_below
}

// Moves `from` past the first suspect and returns that, or moves it to `end` if there is none.
pub fn first_suspect(edit from: Mark, end: Int, chance: Chance) -> Mark? {
  var rng = from.rng
  for position in from.position..end {
    before = rng
    if is_suspect(rng.next(), chance) {
      from = Mark { position: position + 1, rng }
      return Mark { position, rng: before }
    }
  }

  from = Mark { position: end, rng }
  none
}
