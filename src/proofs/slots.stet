// Lemmas about bits, and about counting them.
part of slots

proof fn lowest_bit(bits: u64) {
  claim if bits != 0 { has_bit(bits, bits.trailing_zeros()) }
  claim every k in 0..64 {
    if has_bit(bits, k) { bits != 0 and bits.trailing_zeros() <= k }
  }
}

proof fn one_bit_more(bits: u64, k: Int) {
  require 0 <= k < 64, not has_bit(bits, k)
  claim (bits | bit(k)).count_ones() == bits.count_ones() + 1
}

spec fn ones_below(bits: u64, k: Int) -> Int {
  if 0 <= k < 64 { (bits & ~bits_from(k)).count_ones() } else { bits.count_ones() }
}

proof fn ones_below_next(bits: u64, k: Int) {
  require 0 <= k < 64
  claim ones_below(bits, k + 1) == ones_below(bits, k) + Int(has_bit(bits, k))
  claim ones_below(bits, 0) == 0
}

// How many bits are set in the words before this one.
spec fn ones_before(words: [u64], word: Int) -> Int {
  claim 0 <= result <= 64 * max(word, 0)

  if not 0 < word <= words.size { return 0 }
  ones_before(words, word - 1) + words[word - 1].count_ones()
}

spec fn Totals.match_up(self, words: [u64]) -> Bool {
  @size == ones_before(words, word_count)
    and (every row in 0..word_count / row_size {
      @before_row[row] == ones_before(words, row * row_size)
    })
    and every word in 0..word_count {
      @within_row[word] == ones_before(words, word) - ones_before(words, word / row_size * row_size)
    }
}

spec fn Totals.follow(self, before: Totals, word: Int, change: i16) -> Bool {
  @size == before.size + change
    and (every row in 0..2 * row_size {
      @before_row[row] == before.before_row[row] +% if row > word / row_size { change } else { 0 }
    })
    and every other in 0..word_count {
      is_after = other > word and other / row_size == word / row_size
      @within_row[other] == before.within_row[other] +% if is_after { change } else { 0 }
    }
}

proof fn totals_follow(
  totals: Totals,
  words: [u64],
  new_totals: Totals,
  new_words: [u64],
  word: Int,
  change: i16,
) {
  require words.size == word_count, new_words.size == word_count, 0 <= word < word_count
  require every other in 0..word_count { other == word or new_words[other] == words[other] }
  require new_words[word].count_ones() == words[word].count_ones() + change
  require totals.match_up(words), new_totals.follow(totals, word, change)
  claim new_totals.match_up(new_words)

  prove every end in 0..=word_count {
    ones_before(new_words, end) == ones_before(words, end) + if end > word { change } else { 0 }
  }
}

proof fn rank_in_word(set: SlotSet, word: Int, k: Int) {
  require 0 <= word < word_count, 0 <= k <= 64
  decreases k
  claim set.rank(64 * word + k) == set.rank(64 * word) + ones_below(set.words[word], k)

  ones_below_next(set.words[word], max(k - 1, 0))
  if k > 0 { rank_in_word(set, word, k - 1) }
}

proof fn rank_by_words(set: SlotSet, word: Int) {
  require 0 <= word <= word_count
  decreases word
  claim set.rank(64 * word) == ones_before(set.words, word)

  if word > 0 {
    rank_by_words(set, word - 1)
    rank_in_word(set, word - 1, 64)
  }
}
