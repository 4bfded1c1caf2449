// Static, which garbles echoes at random. The same seed gives the same damage.
import random

pub const million = 1_000_000

// The chance that an echo is garbled on one trip, in parts per million.
pub type Chance = Int where 0 <= it <= million

pub type Noise { rng: random.Rng, pub chance: Chance = 0 }

pub fn Noise.new(seed: u64) -> Noise { Noise { rng: random.new(seed) } }

pub fn Noise.strikes(edit self) -> Bool { @chance > 0 and @rng.below(million) < @chance }

// Flips bits in one burst of up to 64, which a CRC-64 is certain to catch.
pub fn Noise.garble(edit self, edit bytes: [u8]) {
  require bytes.size >= 8

  at = @rng.below(bytes.size - 7)
  burst = @rng.next() | u64(1) << @rng.below(64)
  bytes.store_le64(at, bytes.load_le64(at) ^ burst)
}
