// Sets of the slots on one path, with a bit for each.

// This is enough for the path that has the most slots.
const word_count = 320
pub const slot_limit = 64 * word_count

pub type Slot = Int where 0 <= it < slot_limit

pub type SlotSet {
  words: [u64; word_count] = [0; word_count],
  used_words: [u64; word_count / 64] = [0; word_count / 64],  // a bit for each word that isn't 0
}

pub fn SlotSet.new() -> SlotSet { SlotSet {} }

inline fn bit(position: Size) -> u64 { u64(1) << (position % 64) }

inline fn bits_from(position: Size) -> u64 { u64.max_value() <<% (position % 64) }

pub inline fn SlotSet.has(self, slot: Slot) -> Bool { @words[slot / 64] & bit(slot) != 0 }

pub inline fn SlotSet.add(edit self, slot: Slot) {
  word = slot / 64
  @words[word] |= bit(slot)
  @used_words[word / 64] |= bit(word)
}

pub inline fn SlotSet.remove(edit self, slot: Slot) {
  word = slot / 64
  @words[word] &= ~bit(slot)
  @used_words[word / 64] &= ~(u64(Int(@words[word] == 0)) << (word % 64))
}

// Returns the first member from `start` on, going around to slot 0 if it has to.
pub inline fn SlotSet.next_from(self, start: Slot) -> Slot? {
  nearby = @words[start / 64] & bits_from(start)
  if nearby != 0 { return start / 64 * 64 + nearby.trailing_zeros() }

  after = (start / 64 + 1) % word_count
  var group = after / 64, used = @used_words[group] & bits_from(after)
  for _ in 0..=@used_words.size {
    if used != 0 {
      word = group * 64 + used.trailing_zeros()
      return word * 64 + @words[word].trailing_zeros()
    }

    group = if group + 1 == @used_words.size { 0 } else { group + 1 }
    used = @used_words[group]
  }

  none
}

// A set that can count its members below any slot, in a few steps.
//
// `counts` has the members before each word. A change would alter all of the later counts, so
// those after the word `gap` are kept less the set's size, and a change at the gap alters none.
// Slots change as they pass the station, so the gap seldom has far to move.
pub type CountedSet {
  pub readonly members: SlotSet = SlotSet {},
  pub readonly size: Int = 0,
  counts: [i16; word_count] = [0; word_count],
  gap: Int = 0,
}

pub fn CountedSet.new() -> CountedSet { CountedSet {} }

pub inline fn CountedSet.count_below(self, slot: Slot) -> Int {
  word = slot / 64
  before = Int(@counts[word]) + Int(word > @gap) * @size
  before + (@members.words[word] & ~bits_from(slot)).count_ones()
}

pub inline fn CountedSet.add(edit self, slot: Slot) {
  require not @members.has(slot)

  @move_gap(slot / 64)
  @members.add(slot)
  @size += 1
}

pub inline fn CountedSet.remove(edit self, slot: Slot) {
  require @members.has(slot)

  @move_gap(slot / 64)
  @members.remove(slot)
  @size -= 1
}

inline fn CountedSet.move_gap(edit self, word: Int) {
  change = i16(if word > @gap { @size } else { -@size })
  for edit count in @counts[min(word, @gap) + 1..max(word, @gap) + 1] { count += change }
  @gap = word
}
