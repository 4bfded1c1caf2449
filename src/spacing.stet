// Finds free slots on one path for a file, so that no block has a long gap between its copies.
//
// If there's any way to seat the file, then every stretch of `max_gap` slots has a copy of each
// block. So the same slots would also do if they were dealt out in order, like cards: the first
// copy of every block, then the second of every block, and so on. Only such plans are searched.
//
// Every copy starts at slot 0, and only moves up past slots that no such plan could give it. So the
// search ends at the lowest plan, if there is one.

// The slots of one block's copies.
pub type Hand = List<Int>

// Whether each copy is at most `max_gap` slots behind the next, around a path of `size` slots.
pub spec fn is_spaced(hand: [Int], size: Int, max_gap: Int) -> Bool {
  every number in 0..hand.size {
    0 <= hand[number] < size and gap_after(hand, number, size) <= max_gap
  }
}

spec fn gap_after(hand: [Int], number: Int, size: Int) -> Int {
  if not 0 <= number < hand.size { return 0 }
  (if number + 1 < hand.size { hand[number + 1] } else { hand[0] + size }) - hand[number]
}

// Returns a hand for each block, or none if no choice of free slots would do. `states` has a byte
// for each slot around the path, which is 0 if it's free.
pub fn deal(states: [u8], block_count: Int, copies: Int, max_gap: Int) -> List<Hand>? {
  require block_count >= 1, copies >= 1
  claim if result is some(hands) {
    hands.size == block_count and every hand in hands {
      hand.size == copies and is_spaced(hand, states.size, max_gap)
    }
  }

  if copies * max_gap < states.size { return none }
  var hands = List.filled(block_count, List.filled(copies, 0))

  // Each move is forced by a chain of earlier ones, and a round follows every chain through all of
  // the blocks. If there's a plan, no chain needs to visit a slot twice. So these rounds are
  // enough, as in the Bellman-Ford algorithm.
  for _ in 0..states.size.ceil_div(block_count) {
    invariant every hand in hands { hand.size == copies }

    for index in 0..block_count {
      invariant every done in 0..index { is_spaced(hands[done], states.size, max_gap) }

      for number in 0..copies {
        invariant every done in 0..number { 0 <= hands[index][done] < states.size }

        lowest = max(hands[index][number], dealt_before(hands, index, number) + 1)
        hands[index][number] = try free_from(states, lowest)
      }

      if not close_gaps(edit hands[index], states, max_gap) { return none }
    }

    if is_in_order(hands) { return hands }
  }

  none
}

// Returns the slot of the copy that's dealt just before this one, or -1 for the very first.
fn dealt_before(hands: [Hand], index: Int, number: Int) -> Int {
  if index > 0 { return hands[index - 1][number] }
  if number > 0 { hands[hands.size - 1][number - 1] } else { -1 }
}

// A round leaves each block after the one before, but the last may have overtaken the first.
fn is_in_order(hands: [Hand]) -> Bool {
  for number, slot in hands[0] {
    if slot <= dealt_before(hands, 0, number) { return false }
  }

  true
}

// Moves up each copy that's too far behind the next, until none is. Returns false if one runs out
// of slots.
fn close_gaps(edit hand: [Int], states: [u8], max_gap: Int) -> Bool {
  proved require every slot in hand { 0 <= slot < states.size }
  claim if result { is_spaced(hand, states.size, max_gap) }

  loop {
    var has_moved = false
    for number in reverse 0..hand.size {
      invariant has_moved
        or every done in number..hand.size { gap_after(hand, done, states.size) <= max_gap }

      next = if number + 1 < hand.size { hand[number + 1] } else { hand[0] + states.size }
      if next - hand[number] <= max_gap { continue }
      hand[number] = free_from(states, next - max_gap) else return false
      has_moved = true
    }

    if not has_moved { return true }
  }
}

inline fn free_from(states: [u8], start: Int) -> Int? {
  if (try states.get(start)) == 0 { return start }
  start + try states[start..].find(0)
}
