// Sets of the slots on one path, with a bit for each.

// This is enough for the path that has the most slots.
const word_count = 320
pub const slot_limit = 64 * word_count

pub type Slot = Int where 0 <= it < slot_limit

// A bit for each word that isn't 0.
type UsedWords = [u64; word_count / 64]

pub type SlotSet {
  words: [u64; word_count] = [0; word_count],
  used_words: UsedWords = [0; word_count / 64],
}

pub fn SlotSet.new() -> SlotSet { SlotSet {} }

inline fn bit(position: Size) -> u64 { u64(1) << (position % 64) }

inline fn bits_from(position: Size) -> u64 { u64.max_value() <<% (position % 64) }

pub inline fn SlotSet.has(self, slot: Slot) -> Bool { @words[slot / 64] & bit(slot) != 0 }

pub inline fn SlotSet.add(edit self, slot: Slot) {
  word = slot / 64
  @words[word] |= bit(slot)
  @used_words[word / 64] |= bit(word)
}

pub inline fn SlotSet.remove(edit self, slot: Slot) { @remove_bits(slot / 64, bit(slot)) }

inline fn SlotSet.remove_bits(edit self, word: Size, bits: u64) {
  @words[word] &= ~bits
  @used_words[word / 64] &= ~(u64(Int(@words[word] == 0)) << (word % 64))
}

// The bits of a word for the positions from `start` to before `end`, which may lie outside it.
inline fn bits_between(start: Int, end: Int) -> u64 {
  require start < 64, end > 0

  u64.max_value() <<% max(start, 0) & u64.max_value() >> max(64 - end, 0)
}

// Visits the words that have the slots from `start` to before `end`, with those slots' bits. It
// passes over the words that aren't in `used_words`.
inline fn each_word(used_words: UsedWords, start: Slot, end: Int, visit: fn(Size, u64)) {
  require start < end <= slot_limit

  first = start / 64
  last = (end - 1) / 64
  for group in first / 64..=last / 64 {
    var used = used_words[group] & bits_between(first - 64 * group, last + 1 - 64 * group)
    while used != 0 {
      word = 64 * group + used.trailing_zeros()
      used &= used - 1
      visit(word, bits_between(start - 64 * word, end - 64 * word))
    }
  }
}

pub inline fn each_bit(bits: u64, visit: fn(Size)) {
  var left = bits
  while left != 0 {
    visit(left.trailing_zeros())
    left &= left - 1
  }
}

// Visits the members from `start` to before `end`, in order.
pub inline fn SlotSet.each(self, start: Slot, end: Int, visit: fn(Slot)) {
  each_word(
    @used_words,
    start,
    end,
    (word, bits) => each_bit(@words[word] & bits, at => visit(64 * word + at)),
  )
}

// The same, and removes them.
pub inline fn SlotSet.take_each(edit self, start: Slot, end: Int, visit: fn(Slot)) {
  each_word(copy @used_words, start, end, (word, bits) => {
    taken = @words[word] & bits
    @remove_bits(word, bits)
    each_bit(taken, at => visit(64 * word + at))
  })
}

// Returns the first member from `start` on, going around to slot 0 if it has to.
pub inline fn SlotSet.next_from(self, start: Slot) -> Slot? {
  nearby = @words[start / 64] & bits_from(start)
  if nearby != 0 { return start / 64 * 64 + nearby.trailing_zeros() }

  after = (start / 64 + 1) % word_count
  var group = after / 64, used = @used_words[group] & bits_from(after)
  for _ in 0..=@used_words.size {
    if used != 0 {
      word = group * 64 + used.trailing_zeros()
      return word * 64 + @words[word].trailing_zeros()
    }

    group = if group + 1 == @used_words.size { 0 } else { group + 1 }
    used = @used_words[group]
  }

  none
}

// A row is as many counts as fit in one vector.
const row_size = 16

// A set that can count its members below any slot, in a few steps.
pub type CountedSet {
  pub readonly members: SlotSet = SlotSet {},
  pub readonly size: Int = 0,
  before_row: [i16; 2 * row_size] = [0; 2 * row_size],  // the members before each row of words
  within_row: [i16; word_count] = [0; word_count],      // and those in its row before each word
}

pub fn CountedSet.new() -> CountedSet { CountedSet {} }

pub inline fn CountedSet.count_below(self, slot: Slot) -> Int {
  word = slot / 64
  before = Int(@before_row[word / row_size]) + Int(@within_row[word])
  before + (@members.words[word] & ~bits_from(slot)).count_ones()
}

pub inline fn CountedSet.add(edit self, slot: Slot) {
  require not @members.has(slot)

  @members.add(slot)
  @count(slot / 64, 1)
}

pub inline fn CountedSet.remove(edit self, slot: Slot) {
  require @members.has(slot)

  @members.remove(slot)
  @count(slot / 64, -1)
}

// Removes the members from `start` to before `end`.
pub fn CountedSet.remove_all(edit self, start: Slot, end: Int) {
  each_word(copy @members.used_words, start, end, (word, bits) => {
    @count(word, -i16((@members.words[word] & bits).count_ones()))
    @members.remove_bits(word, bits)
  })
}

// No count is over `slot_limit`, so these sums can't wrap.
inline fn CountedSet.count(edit self, word: Size, change: i16) {
  require word < word_count

  row = word / row_size
  for k in 0..2 * row_size {
    @before_row[k] +%= if i16(k) > i16(row) { change } else { 0 }
  }

  for k in 0..row_size {
    @within_row[row * row_size + k] +%= if i16(k) > i16(word % row_size) { change } else { 0 }
  }

  @size += change
}
