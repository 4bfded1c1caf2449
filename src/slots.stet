// Sets of the slots on one path, with a bit for each.
part proofs/slots

// This is enough for the path that has the most slots.
const word_count = 320
pub const slot_limit = 64 * word_count

pub type Slot = Int where 0 <= it < slot_limit

// A bit for each word that isn't 0.
type UsedWords = [u64; word_count / 64]

pub type SlotSet {
  words: [u64; word_count] = [0; word_count],
  used_words: UsedWords = [0; word_count / 64],
}
  claim every word in 0..word_count { is_set(@used_words, word) == (@words[word] != 0) }

spec fn is_set(words: [u64], at: Int) -> Bool {
  0 <= at < 64 * words.size and has_bit(words[at / 64], at % 64)
}

// Whether a number is a member. The claims about a set are all in these terms.
pub spec fn SlotSet.holds(self, slot: Int) -> Bool { is_set(@words, slot) }

pub fn SlotSet.new() -> SlotSet {
  claim every slot: Int { not result.holds(slot) }

  SlotSet {}
}

inline fn bit(position: Size) -> u64 {
  claim every k in 0..64 { has_bit(result, k) == (k == position % 64) }

  u64(1) << (position % 64)
}

inline fn bits_from(position: Size) -> u64 {
  claim every k in 0..64 { has_bit(result, k) == (k >= position % 64) }

  u64.max_value() <<% (position % 64)
}

pub inline fn SlotSet.has(self, slot: Slot) -> Bool {
  claim result == @holds(slot)

  @words[slot / 64] & bit(slot) != 0
}

pub inline fn SlotSet.add(edit self, slot: Slot) {
  claim every other: Int { @holds(other) == ((old self).holds(other) or other == slot) }
  claim @words == (old @words).with_item_at(slot / 64, (old @words)[slot / 64] | bit(slot))

  word = slot / 64
  @words[word] |= bit(slot)
  @used_words[word / 64] |= bit(word)
}

pub inline fn SlotSet.remove(edit self, slot: Slot) {
  claim every other: Int { @holds(other) == ((old self).holds(other) and other != slot) }

  @remove_bits(slot / 64, bit(slot))
}

inline fn SlotSet.remove_bits(edit self, word: Size, bits: u64) {
  claim every slot: Int {
    @holds(slot)
      == ((old self).holds(slot) and not (slot / 64 == word and has_bit(bits, slot % 64)))
  }

  claim @words == (old @words).with_item_at(word, (old @words)[word] & ~bits)

  @words[word] &= ~bits
  @used_words[word / 64] &= ~(u64(Int(@words[word] == 0)) << (word % 64))
}

// The bits of a word for the positions from `start` to before `end`, which may lie outside it.
inline fn bits_between(start: Int, end: Int) -> u64 {
  require start < 64, end > 0
  claim every k in 0..64 { has_bit(result, k) == (start <= k < end) }

  u64.max_value() <<% max(start, 0) & u64.max_value() >> max(64 - end, 0)
}

// Returns the first word from `from` on that has any members, or `word_count` if there is none.
inline fn SlotSet.next_word(self, from: Size) -> Size {
  require from <= word_count
  claim from <= result <= word_count, result == word_count or @words[result] != 0
  claim every word in from..result { @words[word] == 0 }

  var at = from
  while at < word_count {
    invariant from <= at <= word_count, every word in from..at { @words[word] == 0 }

    used = @used_words[at / 64] & bits_from(at)
    proof lowest_bit(used)
    prove every k in 0..64 {
      has_bit(used, k) == (k >= at % 64 and @words[at / 64 * 64 + k] != 0)
    }

    if used != 0 { return at / 64 * 64 + used.trailing_zeros() }
    at = at / 64 * 64 + 64
  }

  word_count
}

// Returns the first member from `start` on, or `slot_limit` if there is none.
pub inline fn SlotSet.first_from(self, start: Size) -> Size {
  require start < slot_limit
  claim start <= result <= slot_limit, result == slot_limit or @holds(result)
  claim every slot in start..result { not @holds(slot) }

  nearby = @words[start / 64] & bits_from(start)
  proof lowest_bit(nearby)

  if nearby != 0 { return start / 64 * 64 + nearby.trailing_zeros() }

  word = @next_word(start / 64 + 1)
  if word == word_count { return slot_limit }
  word * 64 + @words[word].trailing_zeros()
}

// Returns the first member from `start` on, going around to slot 0 if it has to.
pub inline fn SlotSet.next_from(self, start: Slot) -> Slot? {
  claim if result is some(next) {
    @holds(next) and every slot in 0..slot_limit {
      if @holds(slot) {
        if next >= start { not start <= slot < next } else { next <= slot < start }
      }
    }
  } else {
    every slot in 0..slot_limit { not @holds(slot) }
  }

  ahead = @first_from(start)
  if ahead < slot_limit { return ahead }
  Slot.of(@first_from(0))
}

pub inline fn each_bit(bits: u64, visit: fn(Size)) {
  var left = bits
  while left != 0 {
    visit(left.trailing_zeros())
    left &= left - 1
  }
}

// How many members are below a slot.
pub spec fn SlotSet.rank(self, slot: Int) -> Int {
  claim 0 <= result <= max(slot, 0)

  if slot <= 0 { 0 } else { @rank(slot - 1) + Int(@holds(slot - 1)) }
}

pub proof fn same_rank_over_gap(set: SlotSet, start: Int, end: Int) {
  require 0 <= start <= end, every slot in start..end { not set.holds(slot) }
  decreases end - start
  claim set.rank(end) == set.rank(start)

  if end > start { same_rank_over_gap(set, start, end - 1) }
}

// A row is as many counts as fit in one vector.
const row_size = 16

// Running totals of a set's members, by word.
type Totals {
  size: Int = 0,
  before_row: [i16; 2 * row_size] = [0; 2 * row_size],  // the members before each row of words
  within_row: [i16; word_count] = [0; word_count],      // and those in its row before each word
}

// A set that can count its members below any slot, in a few steps.
pub type CountedSet { pub readonly members: SlotSet = SlotSet {}, totals: Totals = Totals {} }
  claim @totals.match_up(@members.words)

pub fn CountedSet.new() -> CountedSet {
  claim every slot: Int { not result.members.holds(slot) }

  set = CountedSet {}
  set
}

pub inline fn CountedSet.size(self) -> Int {
  claim result == @members.rank(slot_limit) by { rank_by_words(@members, word_count) }

  @totals.size
}

pub inline fn CountedSet.count_below(self, slot: Slot) -> Int {
  claim result == @members.rank(slot) by {
    rank_by_words(@members, slot / 64)
    rank_in_word(@members, slot / 64, slot % 64)
  }

  word = slot / 64
  before = Int(@totals.before_row[word / row_size]) + Int(@totals.within_row[word])
  before + (@members.words[word] & ~bits_from(slot)).count_ones()
}

pub inline fn CountedSet.add(edit self, slot: Slot) {
  proved require not @members.holds(slot)
  claim every other: Int {
    @members.holds(other) == ((old @members).holds(other) or other == slot)
  }

  claim @size() == (old self).size() + 1

  spec before = self
  @members.add(slot)
  @totals.count(slot / 64, 1)
  proof one_bit_more(before.members.words[slot / 64], slot % 64)
  proof totals_follow(before.totals, before.members.words, @totals, @members.words, slot / 64, 1)
}

// Removes the members from `start` to before `end`.
pub fn CountedSet.remove_all(edit self, start: Slot, end: Int) {
  require start <= end <= slot_limit
  claim every slot: Int {
    @members.holds(slot) == ((old @members).holds(slot) and not start <= slot < end)
  }

  var word = @members.next_word(start / 64)
  while 64 * word < end {
    invariant every slot: Int {
      @members.holds(slot)
        == ((old @members).holds(slot) and not start <= slot < min(64 * word, end))
    }

    @remove_bits(word, bits_between(start - 64 * word, end - 64 * word))
    word = @members.next_word(word + 1)
  }
}

pub inline fn CountedSet.remove(edit self, slot: Slot) {
  claim every other: Int {
    @members.holds(other) == ((old @members).holds(other) and other != slot)
  }

  @remove_bits(slot / 64, bit(slot))
}

inline fn CountedSet.remove_bits(edit self, word: Size, bits: u64) {
  require word < word_count
  claim every slot: Int {
    @members.holds(slot)
      == ((old @members).holds(slot) and not (slot / 64 == word and has_bit(bits, slot % 64)))
  }

  spec before = self
  change = -i16((@members.words[word] & bits).count_ones())
  @totals.count(word, change)
  @members.remove_bits(word, bits)
  proof totals_follow(before.totals, before.members.words, @totals, @members.words, word, change)
}

// Records that a word's members have changed by this many. No total is over `slot_limit`, so these
// sums can't wrap.
inline fn Totals.count(edit self, word: Size, change: i16) {
  require word < word_count
  claim @follow(old self, word, change)

  row = word / row_size
  for k in 0..2 * row_size {
    @before_row[k] +%= if i16(k) > i16(row) { change } else { 0 }
  }

  for k in 0..row_size {
    @within_row[row * row_size + k] +%= if i16(k) > i16(word % row_size) { change } else { 0 }
  }

  @size += change
}
