// Ranges of machine integers that may wrap past the largest value.
//
// The words of one width form a circle, and a range is a stretch of it. Each reading has a seam on
// that circle, where its greatest number is followed by its least. For bytes, the unsigned seam is
// between 255 and 0, and the signed one between 127 and 128.

pub module

part arithmetic, bitwise, comparisons, division, masks, resizing, seams, sets, shifts, widening
part proofs/arithmetic, proofs/bitwise, proofs/comparisons, proofs/division, proofs/masks
part proofs/resizing, proofs/seams, proofs/sets, proofs/shifts

must not panic

import cost  // join_all's claim about its steps uses this, in sets.stet.
import ./interval
import ./lemmas {
  division_by_magnitudes, halving_keeps_order, halving_shrinks, low_bits_wrap_alike,
  multiples_are_a_step_apart, product_is_between, products_wrap_alike, quotient_grows,
  shift_clears_low_bits, sums_wrap_alike, whole_turns,
}
import ./stretch {
  BitOperation, Stretch, only_varying_bits_vary, smeared, smears_to, varying_bits_all_vary,
}
import ./words {
  fits, greatest_number, halved, least_number, max_word, next_number, number_of, read_word,
  signed_seam, word_count, word_of, wrap,
}

pub type Width = words.Width
pub type Reading = words.Reading
pub type Interval = interval.Interval

// The words from first up to last, passing from the largest word to 0 if last is the lower.
// Each set of words is stored in one way, so `==` compares the sets.
pub type Range { pub readonly width: Width, first: u64, last: u64, has_words: Bool }
  claim @first < 1 << @width and @last < 1 << @width
  // The full range starts at 0, and the empty range has 0 for both ends.
  claim @first != @last + 1
  claim @has_words or (@first == 0 and @last == 0)

pub Range is Equal

pub Range is Shown {
  fn text(self) -> Text {
    if @is_empty() { "empty" } else { "[{@first}, {@last}]" }
  }
}

// What an operation may do, over all the words of its operands. The flags describe the machine, and
// a language may leave more undefined, as C does with a left shift of a negative number.
pub data Outcome {
  // Every word that it may produce, including those that it wraps to when it overflows.
  range: Range,
  // Whether an exact result may be outside what a word can stand for, under the given reading.
  may_overflow: Bool = false,
  // Whether a divisor may be 0, or a shift's count may be the width or more.
  may_be_undefined: Bool = false,
}

fn Outcome.empty(width: Width) -> Outcome { Outcome { range: Range.empty(width) } }

// The range of a value in code that can't be reached.
pub fn Range.empty(width: Width) -> Range {
  claim result.width == width and result.is_empty()

  Range { width, first: 0, last: 0, has_words: false }
}

// The range of a value that nothing is known about.
pub fn Range.full(width: Width) -> Range {
  claim result.width == width and result.is_full()

  Range { width, first: 0, last: max_word(width), has_words: true }
}

// The words from first up to last, including both. It wraps if last is the lower.
pub fn Range.new(width: Width, first: u64, last: u64) -> Range {
  require first <= max_word(width) and last <= max_word(width)
  claim result.width == width
  claim every word: u64 { result.holds(word) == is_between(word, first, last, width) }

  if last < first and first - last == 1 { return Range.full(width) }
  Range { width, first, last, has_words: true }
}

// The words that the numbers from low to high wrap to, so either may be negative.
pub fn Range.of_numbers(width: Width, low: i128, high: i128) -> Range {
  require low <= high
  claim result.width == width
  claim result.size() == min(high - low + 1, 1 << width)
  claim every number: i128 {
    if low <= number <= high { result.holds_wrapped(number) }
  }

  claim every word: u64 {
    if result.holds(word) { next_number(low, word, width) <= high }
  }

  distance = high.checked_sub(low) else return Range.full(width)
  if distance >= max_word(width) { return Range.full(width) }
  Range(width, wrap(low, width), wrap(high, width))
}

// The one word that a number wraps to.
pub fn Range.constant(width: Width, number: i128) -> Range {
  claim result.width == width and result.size() == 1 and result.holds_wrapped(number)

  word = wrap(number, width)
  Range(width, word, word)
}

pub fn Range.is_empty(self) -> Bool {
  claim result == every word: u64 { not @holds(word) }

  not @has_words
}

pub fn Range.is_full(self) -> Bool {
  claim result == every word: u64 { @holds(word) == (word < 1 << @width) }

  prove (@first == 0 and @last == max_word(@width)) or not @holds(wrap(@last + 1, @width))
  @first == 0 and @last == max_word(@width)
}

// The number of words in the range.
pub fn Range.size(self) -> i128 {
  claim result == @count_below(1 << @width)

  if @is_empty() { return 0 }
  count = i128(@last) - @first + 1
  if @first <= @last { count } else { count + word_count(@width) }
}

// The first and the last word, or none if the range is empty.
pub fn Range.ends(self) -> (u64, u64)? {
  claim (result is none) == @is_empty()
  claim if result is some((first, last)) {
    max(first, last) < 1 << @width and Range(@width, first, last) == self
  }

  if @is_empty() { none } else { (@first, @last) }
}

// The range's word, if it has exactly one.
pub fn Range.only_word(self) -> u64? {
  claim every word: u64 { (result == word) == (@size() == 1 and @holds(word)) }

  if @has_words and @first == @last { @first } else { none }
}

pub fn Range.has(self, word: u64) -> Bool {
  claim result == @holds(word)

  if @is_empty() or word > max_word(@width) { return false }
  word -% @first <= @last -% @first
}

// The least and the greatest number that the words stand for, or none if the range is empty.
pub fn Range.bounds(self, reading: Reading) -> Interval? {
  claim (result is none) == @is_empty()
  claim if result is some(bounds) {
    every word: u64 {
      if @holds(word) { bounds.holds(number_of(word, @width, reading)) }
    }
  }

  claim if result is some(bounds) {
    @holds_number(bounds.low, reading) and @holds_number(bounds.high, reading)
  }

  if @is_empty() { return none }
  low = read_word(@first, @width, reading)
  high = read_word(@last, @width, reading)
  if low <= high { return Interval { low, high } }
  Interval { low: least_number(@width, reading), high: greatest_number(@width, reading) }
}

// The claims say what a range holds by these definitions.

spec fn is_between(word: Int, first: Int, last: Int, width: Width) -> Bool {
  if first <= last {
    first <= word <= last
  } else {
    first <= word < 1 << width or 0 <= word <= last
  }
}

pub spec fn Range.holds(self, word: Int) -> Bool {
  @has_words and is_between(word, @first, @last, @width)
}

// How many of the words below a limit it holds, counted one by one.
spec fn Range.count_below(self, limit: Int) -> Int {
  opaque

  require 0 <= limit <= 1 << @width
  claim result
    == if not @has_words {
      0
    } else if @first <= @last {
      min(limit, @last + 1) - min(limit, @first)
    } else {
      min(limit, @last + 1) + max(limit - @first, 0)
    }

  if limit == 0 { return 0 }
  @count_below(limit - 1) + Int(@holds(limit - 1))
}

// Whether it holds the word that a number wraps to.
pub spec fn Range.holds_wrapped(self, number: Int) -> Bool { @holds(word_of(number, @width)) }

// Whether one of its words stands for a number.
pub spec fn Range.holds_number(self, number: Int, reading: Reading) -> Bool {
  fits(number, @width, reading) and @holds(if number < 0 { number + (1 << @width) } else { number })
}

// Whether an outcome is right about one exact result: its range has the word that this wraps to,
// and it warns of overflow if this doesn't fit.
pub spec fn Outcome.allows(self, exact: Int, reading: Reading) -> Bool {
  @range.holds_wrapped(exact) and (@may_overflow or fits(exact, @range.width, reading))
}
