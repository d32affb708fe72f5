import random
import wordrange { Outcome, Range, Reading, Width }
import ./model {
  Listed, all_ranges, each_listed_pair, each_sample_pair, shortest_cover, span_size, to_number,
  to_word,
}
import ./operators { Operator }

const bitwise_operators: List<Operator> = [:bit_and, :bit_or, :bit_xor]

fn real_word(x: u64, operator: Operator, y: u64) -> u64 {
  u64(operator.exact(x, y) else panic("no bitwise operator traps"))
}

// It has to give the range with its operands in either order, and set no flag.
fn expect_gives(a: Range, operator: Operator, b: Range, range: Range) {
  expect operator.outcome(a, b) == Outcome { range }
  expect operator.outcome(b, a) == Outcome { range }
}

fn cut_at_seams(listed: Listed) -> List<List<u64>> {
  half = u64(1) << (listed.range.width - 1)
  var parts = List<List<u64>>()
  for word in listed.words {
    if parts.is_empty() or word == 0 or word == half { parts.push([]) }
    parts[parts.size - 1].push(word)
  }

  parts
}

fn all_results(xs: [u64], operator: Operator, ys: [u64]) -> List<u64> {
  xs.flat_map(x => ys.map(y => real_word(x, operator, y)))
}

// What an operation should give, found by trying every pair of words.
fn expected_range(a: Listed, operator: Operator, b: Listed) -> Range {
  width = a.range.width
  var stretches = List<Range>()
  for xs in cut_at_seams(a) {
    for ys in cut_at_seams(b) {
      results = all_results(xs, operator, ys)
      (some(least), some(greatest)) = (results.min(), results.max()) else panic("a part has words")
      stretches.push(Range(width, least, greatest))
    }
  }

  Range.join_all(width, stretches)
}

fn draw_listed(edit rng: random.Rng, width: Width) -> Listed {
  first = rng.below(1 << width)
  Listed(width, first, 1 + rng.below(1 << width))
}

test "a result is the shortest cover of what each pair of parts can give" {
  operator = each(bitwise_operators)
  each_listed_pair((_, a, b) => {
    expect_gives(a.range, operator, b.range, expected_range(a, operator, b))
  })

  var rng = random.new(1)
  for width in 4..=7 {
    for _ in 0..500 {
      (a, b) = (draw_listed(edit rng, width), draw_listed(edit rng, width))
      expect_gives(a.range, operator, b.range, expected_range(a, operator, b))
    }
  }
}

test "a result has every real word, and is no longer than their plain interval" {
  (operator, reading) = (each(bitwise_operators), each(Reading.all))
  each_listed_pair((width, a, b) => {
    range = operator.outcome(a.range, b.range).range
    results = all_results(a.words, operator, b.words)
    expect results.all(word => range.has(word))
    expect range.size() <= span_size(results.map(word => to_number(word, width, reading)))
  })
}

test "a long range keeps every result, and constants give a constant, at any width" {
  operator = each(bitwise_operators)
  each_sample_pair((width, a, b) => {
    word = real_word(a.word, operator, b.word)
    expect operator.outcome(a.range, b.range).range.has(word)
    expect_gives(a.constant(), operator, b.constant(), Range(width, word, word))
  })
}

test "and with all ones, or with 0 and xor with 0 change nothing" {
  each_sample_pair((width, a, _) => {
    expect_gives(a.range, :bit_and, Range.constant(width, -1), a.range)
    expect_gives(a.range, :bit_or, Range.constant(width, 0), a.range)
    expect_gives(a.range, :bit_xor, Range.constant(width, 0), a.range)
  })
}

test "not gives exactly the complements" {
  expect Range(8, 250, 10).bit_not() == Outcome { range: Range(8, 245, 5) }
  each_listed_pair((width, a, _) => {
    complements = a.words.map(word => to_word(~word, width))
    expect a.range.bit_not() == Outcome { range: shortest_cover(width, complements) }
  })
}

fn byte(number: Int) -> Range { Range.constant(8, number) }

test "masks limit a byte" {
  expect_gives(Range.full(8), :bit_and, byte(15), Range(8, 0, 15))
  expect_gives(Range.full(8), :bit_and, byte(240), Range(8, 0, 240))
  expect_gives(byte(12), :bit_and, byte(10), Range(8, 8, 8))
  expect_gives(Range(8, 65, 90), :bit_xor, byte(32), Range(8, 97, 122))
}

test "any byte or 1 is a safe divisor" {
  expect_gives(Range.full(8), :bit_or, byte(1), Range(8, 1, 255))
  odd = Range.full(8).bit_or(byte(1)).range
  expect not Range.full(8).divide(odd, each(Reading.all)).may_be_undefined
}

test "the least and the greatest result needn't come from the ends" {
  expect_gives(Range(8, 9, 10), :bit_and, Range(8, 12, 14), Range(8, 8, 10))
  expect_gives(Range(8, 9, 10), :bit_or, Range(8, 12, 14), Range(8, 13, 15))
  expect_gives(Range(8, 9, 10), :bit_xor, Range(8, 12, 14), Range(8, 4, 7))
  expect_gives(Range(8, 2, 4), :bit_or, Range(8, 9, 20), Range(8, 10, 23))
}

test "bitwise operations across the seams" {
  expect_gives(Range(8, 250, 5), :bit_and, byte(254), Range(8, 250, 4))
  expect_gives(Range(8, 250, 5), :bit_xor, byte(128), Range(8, 122, 133))
  expect_gives(Range(8, 250, 5), :bit_xor, Range(8, 250, 5), Range(8, 248, 7))
  expect_gives(Range(8, 100, 20), :bit_and, byte(255), Range(8, 100, 20))
  expect_gives(Range(8, 100, 50), :bit_xor, byte(128), Range(8, 228, 178))
  expect_gives(Range(8, 255, 0), :bit_and, byte(200), Range(8, 200, 0))
  expect_gives(Range(8, 127, 128), :bit_and, byte(128), Range(8, 0, 128))  // This is a tie.
}

test "bitwise operations at the widest and the narrowest width" {
  not_seven = Range.constant(64, 7).bit_not().range
  expect_gives(Range(64, 8, 4103), :bit_and, not_seven, Range(64, 8, 4096))
  top_half = Range(64, 9223372036854775808, 18446744073709551615)
  expect_gives(Range.full(64), :bit_or, Range.constant(64, 9223372036854775808), top_half)
  expect_gives(Range.constant(1, 1), :bit_xor, Range.constant(1, 1), Range(1, 0, 0))
}

test "an empty operand gives the empty range" {
  expect_gives(Range.empty(8), each(bitwise_operators), byte(255), Range.empty(8))
}

test "a narrower operand can give a result outside the wider one's, and so a new flag" {
  (mask, fifteen) = (Range.constant(8, 240), Range.constant(8, 15))
  (wide, narrow) = (Range.full(8).bit_and(mask).range, Range(8, 255, 0).bit_and(mask).range)
  expect not wide.covers(narrow)
  expect wide.add(fifteen, :unsigned) == Outcome { range: Range(8, 15, 255) }
  expect narrow.add(fifteen, :unsigned) == Outcome { range: Range(8, 255, 15), may_overflow: true }
}
