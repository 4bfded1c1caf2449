import sim

// A path in which each dot is a free slot.
fn drawn(picture: Str) -> List<u8> { picture.bytes.map(byte => u8(Int(byte != '.'))) }

expect deal(drawn("........"), 2, 2, 4) == [[0, 4], [1, 5]]
expect deal(drawn("........"), 1, 2, 3) is none
expect deal(drawn(".#..#.#."), 1, 2, 4) == [[3, 7]]
expect deal(drawn(".#..#.#."), 2, 2, 4) is none
expect deal(drawn("###...##"), 1, 3, 6) == [[3, 4, 5]]

fn widest_gap(hand: [Int], size: Int) -> Int {
  slots = hand.sorted()
  var widest = slots[0] + size - slots[slots.size - 1]
  for at in 1..slots.size { widest = max(widest, slots[at] - slots[at - 1]) }
  widest
}

// Tries every way to give the slots from this one on to the hands, or to leave them out.
fn can_seat(states: [u8], slot: Int, edit hands: List<Hand>, copies: Int, max_gap: Int) -> Bool {
  missing = hands.sum(hand => copies - hand.size)
  if missing == 0 {
    return hands.all(hand => widest_gap(hand, states.size) <= max_gap)
  }

  if missing > states[slot..].count(state => state == 0) { return false }
  if hands.any(hand => hand.size < copies and slot - (hand.last() else -1) > max_gap) {
    return false
  }

  for index in 0..hands.size {
    if states[slot] != 0 or hands[index].size == copies { continue }
    hands[index].push(slot)
    if can_seat(states, slot + 1, edit hands, copies, max_gap) { return true }
    _ = hands[index].pop()
    if hands[index].is_empty() { break }  // One empty hand is like another.
  }

  can_seat(states, slot + 1, edit hands, copies, max_gap)
}

fn expect_plan(states: [u8], block_count: Int, copies: Int, max_gap: Int) {
  hands = deal(states, block_count, copies, max_gap) else []
  expect hands.size == block_count
  expect Set.of(hands.flat_map(hand => hand)).size == block_count * copies
  for hand in hands {
    expect hand.size == copies and hand.all(slot => states[slot] == 0)
    expect widest_gap(hand, states.size) <= max_gap
  }
}

test "on every short path, a plan is found just if there's any way to seat the file" {
  set_time_limit(120s)
  size = each(1..=11)
  for bits in 0..1 << size {
    states = List.filled_by(size, slot => u8(bits >> slot & 1))
    for copies in 2..=8 {
      for block_count in 1..=size / copies + 1 {
        for max_gap in 0..size {
          var hands = List.filled(block_count, List<Int>())
          if can_seat(states, 0, edit hands, copies, max_gap) {
            expect_plan(states, block_count, copies, max_gap)
          } else {
            expect deal(states, block_count, copies, max_gap) is none
          }
        }
      }
    }
  }
}

test "on a longer path, a seating that's hidden among other free slots is found" (_seed: u64) {
  (size, copies, block_count) = (200 + Sim.below(400), 2 + Sim.below(7), 1 + Sim.below(25))
  (arc, jitter) = (sim.one_of([10, size]), sim.one_of([1, 3, 20, size]))
  start = Sim.below(size)
  var states = List.filled(size, u8(1)), max_gap = 0
  for _ in 0..block_count {
    first = start + Sim.below(arc)
    hand = List.filled_by(copies, number => {
      var slot = (first + number * size / copies + Sim.below(jitter)) % size
      while states[slot] == 0 { slot = (slot + 1) % size }
      states[slot] = 0
      slot
    })

    max_gap = max(max_gap, widest_gap(hand, size))
  }

  for _ in 0..Sim.below(sim.one_of([1, 20, size])) { states[Sim.below(size)] = 0 }
  expect_plan(states, block_count, copies, max_gap)
}
