// A slow, plain model of words and ranges, which the tests compare the package with.
import random
import wordrange { Outcome, Range, Reading, Width }

// A range, with its words in order from the first.
pub data Listed { range: Range, words: List<u64> }

// The words that some numbers in a row wrap to.
pub fn Listed.new(width: Width, first: i128, size: Int) -> Listed {
  words = List.filled_by(size, step => to_word(first + step, width))
  range = if size == 0 { Range.empty(width) } else { Range(width, words[0], words[size - 1]) }
  Listed { range, words }
}

pub fn Listed.numbers(self, reading: Reading) -> List<i128> {
  @words.map(word => to_number(word, @range.width, reading))
}

// Every range of a small width, shortest first, and then by first word.
pub fn all_ranges(width: Width) -> List<Listed> {
  count = 1 << width
  var all: List<Listed> = [Listed(width, 0, 0)]
  for size in 1..=count {
    for first in 0..(if size == count { 1 } else { count }) { all.push(Listed(width, first, size)) }
  }

  all
}

pub fn to_number(word: u64, width: Width, reading: Reading) -> i128 {
  is_negative = reading is :signed and word >> (width - 1) == 1
  if is_negative { word - (i128(1) << width) } else { word }
}

pub fn to_word(number: i128, width: Width) -> u64 { u64(number.floor_mod(i128(1) << width)) }

// What the real operation does with one choice of operands.
pub data Run { word: u64, overflows: Bool }

pub fn Run.of(exact: i128, width: Width, reading: Reading) -> Run {
  word = to_word(exact, width)
  Run { word, overflows: to_number(word, width, reading) != exact }
}

pub fn Run.outcome(self, width: Width) -> Outcome {
  Outcome { range: Range(width, @word, @word), may_overflow: @overflows }
}

// The runs of an operation on every pair of numbers from two ranges.
pub fn all_runs(
  a: Listed,
  b: Listed,
  reading: Reading,
  exact: fn(i128, i128) -> i128,
) -> List<Run> {
  width = a.range.width
  var runs = List<Run>()
  for x in a.words {
    for y in b.words {
      number = exact(to_number(x, width, reading), to_number(y, width, reading))
      runs.push_unique(Run.of(number, width, reading))
    }
  }

  runs
}

pub fn expect_allowed(outcome: Outcome, run: Run) {
  expect outcome.range.has(run.word)
  expect outcome.may_overflow or not run.overflows
}

// The range of an outcome that mustn't set a flag.
pub fn unflagged(outcome: Outcome) -> Range {
  expect not outcome.may_overflow and not outcome.may_be_undefined
  outcome.range
}

// A range that may be too long to list, and one of its words.
pub data Sample { range: Range, word: u64 }

// Most samples are near a seam, and lengths of every magnitude are equally likely.
pub fn Sample.draw(edit rng: random.Rng, width: Width) -> Sample {
  seam = i128(rng.below(2)) << (width - 1)
  first = seam + draw_distance(edit rng, width) - draw_distance(edit rng, width)
  length = draw_distance(edit rng, width)
  step = match rng.below(3) {
    0 => i128(0)
    1 => length
    else => draw_distance(edit rng, width) % (length + 1)
  }

  range = Range(width, to_word(first, width), to_word(first + length, width))
  Sample { range, word: to_word(first + step, width) }
}

fn draw_distance(edit rng: random.Rng, width: Width) -> i128 {
  rng.next() % (i128(1) << rng.below(width + 1))
}

pub fn Sample.number(self, reading: Reading) -> i128 { to_number(@word, @range.width, reading) }

pub fn Sample.constant(self) -> Range { Range(@range.width, @word, @word) }

// Checks the same pairs of samples on every run, at every width.
pub fn each_sample_pair(check: fn(Width, Sample, Sample)) {
  var rng = random.new(1)
  for width in 1..=64 {
    for _ in 0..1000 {
      check(width, Sample.draw(edit rng, width), Sample.draw(edit rng, width))
    }
  }
}

// The range may have more words than the runs do, but the warning has to be exactly right.
pub fn expect_all_allowed(outcome: Outcome, runs: [Run]) {
  for run in runs { expect_allowed(outcome, run) }
  expect outcome.may_overflow == runs.any(run => run.overflows)
  expect outcome.range.is_empty() == runs.is_empty()
}

// A range of up to 6 words. Most start near a seam, or near another word that's given.
fn Listed.draw(edit rng: random.Rng, width: Width, neighbor: u64) -> Listed {
  landmark: i128 = match rng.below(4) {
    0 => neighbor
    1 => i128(rng.below(2)) << (width - 1)
    2 => i128(2 * rng.below(2) - 1) << rng.below(width)  // A seam of a narrower width.
    else => rng.next()
  }

  first = landmark + rng.below(12) - 8
  Listed(width, first, 1 + rng.below(6))
}

// Checks pairs of ranges that are short enough to list, at the widths that machines have.
pub fn each_short_pair(check: fn(Width, Listed, Listed)) {
  var rng = random.new(1)
  for width in [8, 16, 32, 64] {
    for _ in 0..500 {
      a = Listed.draw(edit rng, width, 0)
      check(width, a, Listed.draw(edit rng, width, a.words[0]))
    }
  }
}

// The best range that there could be for some words. It tries starting at each of them.
pub fn shortest_cover(width: Width, words: [u64]) -> Range {
  stretches = words.map(first => (reach(width, first, words), first))
  (length, first) = stretches.min() else return Range.empty(width)
  Range(width, first, to_word(i128(first) + length, width))
}

// How far around the circle it is from one word to the farthest of the others.
fn reach(width: Width, first: u64, words: [u64]) -> u64 {
  words.map(word => to_word(i128(word) - first, width)).max() else 0
}

pub fn best_outcome(width: Width, runs: [Run]) -> Outcome {
  Outcome {
    range: shortest_cover(width, runs.map(run => run.word)),
    may_overflow: runs.any(run => run.overflows),
  }
}

// Checks every pair of small ranges, and then the short pairs of wide words.
pub fn each_listed_pair(check: fn(Width, Listed, Listed)) {
  for width in 1..=3 {
    all = all_ranges(width)
    for a in all {
      for b in all { check(width, a, b) }
    }
  }

  each_short_pair(check)
}

// Checks every small range, and then the first of each short pair of wide words.
pub fn each_listed(check: fn(Width, Listed)) {
  for width in 1..=4 {
    for a in all_ranges(width) { check(width, a) }
  }

  each_short_pair((width, a, _) => check(width, a))
}

// The size of the plain interval from the least of some numbers to the greatest.
pub fn span_size(numbers: [i128]) -> i128 {
  (some(least), some(greatest)) = (numbers.min(), numbers.max()) else return 0
  greatest - least + 1
}

// The first of all_ranges that has the words. That's plainly the best, but only suits small widths.
fn searched_cover(all: [Listed], words: [u64]) -> Range {
  found = all.first_where(listed => words.all(word => listed.words.has(word)))
  found?.range else panic("the full range has every word")
}

test "the two ways to find the shortest cover agree" {
  width = each(1..=4)
  (all, all_words) = (all_ranges(width), Listed(width, 0, 1 << width).words)
  for subset in 0..(1 << all_words.size) {
    words = all_words.filter(word => (subset >> word) % 2 == 1)
    expect shortest_cover(width, words) == searched_cover(all, words)
  }
}
