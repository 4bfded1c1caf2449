// Moves a generator far ahead, without making the draws between.
//
// The generator is xoshiro256**, whose step is linear in the 256 bits of its state. So the state
// after any number of steps is the xor of some of the next 256 states. Which ones is given by x to
// that power, modulo the step's characteristic polynomial.
import random { Rng }

// A polynomial whose coefficients are bits, lowest first.
pub type Leap { words: [u64; 4] }

// The characteristic polynomial, without its x^256.
const modulus: [u64; 4] = [
  0x9d11_6f2b_b0f0_f001, 0x0280_002b_cefd_1a5e, 0x04b4_edcf_2625_9f85, 0x0003_c03c_3f3e_cb19,
]

pub fn Leap.new(steps: Size) -> Leap {
  var power = Leap { words: [1, 0, 0, 0] }
  for bit in reverse 0..u64(steps).bit_width() {
    power = power.then(power)
    if steps >> bit & 1 == 1 { power = power.plus_one() }
  }

  power
}

fn Leap.plus_one(self) -> Leap {
  var words = [u64(0); 4]
  for k in 0..4 {
    carry = if k == 0 { 0 } else { @words[k - 1] >> 63 }
    words[k] = (@words[k] <<% 1 | carry) ^ if @has(255) { modulus[k] } else { 0 }
  }

  Leap { words }
}

// Returns the leap that's as long as the two together.
pub fn Leap.then(self, other: Leap) -> Leap {
  var product = Leap { words: [0; 4] }
  for bit in reverse 0..256 {
    product = product.plus_one()
    if other.has(bit) {
      for k in 0..4 { product.words[k] ^= @words[k] }
    }
  }

  product
}

inline fn Leap.has(self, bit: Size) -> Bool { @words[bit / 64] >> (bit % 64) & 1 == 1 }

// Returns where each of these leaps takes the generator.
pub simd fn leap_each<n>(start: Rng, leaps: [Leap; n]) -> List<Rng> {
  var rng = start
  var a = [u64(0); n], b = [u64(0); n], c = [u64(0); n], d = [u64(0); n], bits = [u64(0); n]
  for word in 0..4 {
    for k in 0..n { bits[k] = leaps[k].words[word] }
    for _ in 0..64 {
      state = rng.stand_in()
      for k in 0..n {
        mask = u64(0) -% (bits[k] & 1)
        bits[k] >>= 1
        a[k] ^= state.0 & mask
        b[k] ^= state.1 & mask
        c[k] ^= state.2 & mask
        d[k] ^= state.3 & mask
      }

      _ = rng.next()
    }
  }

  List.filled_by(n, k => generator(a[k], b[k], c[k], d[k]))
}

pub inline fn generator(a: u64, b: u64, c: u64, d: u64) -> Rng {
  Rng.from_stand_in((a, b, c, d)) else panic("a generator never steps to all zeros")
}

test "a leap lands where single steps do" (seed: u64, first: u16, second: u8) {
  var rng = random.new(seed)
  landed = leap_each(rng, [Leap(first), Leap(first).then(Leap(second))])
  for _ in 0..first { _ = rng.next() }
  expect landed[0].stand_in() == rng.stand_in()
  for _ in 0..second { _ = rng.next() }
  expect landed[1].stand_in() == rng.stand_in()
}
