import wordrange { Interval, Range, Reading }
import ./model { all_ranges, each_listed_pair, to_word }

test "a small range has exactly its words" {
  width = each(1..=4)
  for listed in all_ranges(width) {
    (range, words) = (listed.range, listed.words)
    for word in u64(0)..20 { expect range.has(word) == words.has(word) }
    expect range.size() == words.size
    expect range.is_empty() == words.is_empty()
    expect range.is_full() == (words.size == 1 << width)
    expect range.ends() == words.last().map(last => (words[0], last))
    expect range.only_word() == if words.size == 1 { words.first() } else { none }
  }
}

test "a small range's bounds are its least and greatest numbers" {
  (width, reading) = (each(1..=4), each(Reading.all))
  for listed in all_ranges(width) {
    numbers = listed.numbers(reading)
    expect listed.range.bounds(reading)?.low == numbers.min()
    expect listed.range.bounds(reading)?.high == numbers.max()
  }
}

test "a range's pieces list each of its numbers once, in order" {
  reading = each(Reading.all)
  each_listed_pair((_, a, _) => {
    var numbers = List<i128>()
    for piece in a.range.pieces(reading) {
      Interval { low, high } = piece else break
      for number in low..=high { numbers.push(number) }
    }

    expect numbers == a.numbers(reading).sorted()
  })
}

test "two pieces have a number between them" {
  (width, reading) = (each(1..=4), each(Reading.all))
  for listed in all_ranges(width) {
    [some(lower), some(upper)] = listed.range.pieces(reading) else continue
    expect upper.low - lower.high >= 2
  }
}

test "the full range is one piece under either reading" {
  width = each(1..=64)
  (full, half) = (Range.full(width), i128(1) << (width - 1))
  expect full.pieces(:signed) == [Interval { low: -half, high: half - 1 }, none]
  expect full.pieces(:unsigned) == [Interval { low: 0, high: 2 * half - 1 }, none]
}

expect Range.full(8).pieces(:signed) == [Interval { low: -128, high: 127 }, none]
expect Range.full(8).pieces(:unsigned) == [Interval { low: 0, high: 255 }, none]
expect Range.full(1).pieces(:signed) == [Interval { low: -1, high: 0 }, none]

test "a range that lacks only 0 is two signed pieces" {
  [lower, upper] = Range(8, 1, 255).pieces(:signed)
  expect lower == Interval { low: -128, high: -1 }
  expect upper == Interval { low: 1, high: 127 }
}

test "a range that crosses both seams is two pieces under either reading" {
  range = Range(8, 100, 50)
  expect range.pieces(:signed)
    == [Interval { low: -128, high: 50 }, Interval { low: 100, high: 127 }]
  expect range.pieces(:unsigned)
    == [Interval { low: 0, high: 50 }, Interval { low: 100, high: 255 }]
}

test "a range of numbers has exactly the words that they wrap to" {
  for low in -20..20 {
    for size in 1..12 {
      words = List.filled_by(size, step => to_word(low + step, 3))
      range = Range.of_numbers(3, low, low + size - 1)
      for word in u64(0)..8 { expect range.has(word) == words.has(word) }
    }
  }
}

test "the full range is the same wherever it starts" {
  expect Range(8, 7, 6) == Range.full(8)
  expect Range.of_numbers(64, i128.min_value(), i128.max_value()) == Range.full(64)
  expect Range.full(64).size() == i128(1) << 64
  expect Range.full(64).bounds(:signed) == Interval { low: Int.min_value(), high: Int.max_value() }
}

test "ranges of different widths are unequal" {
  expect Range.constant(8, 1) != Range.constant(16, 1)
  expect Range.empty(8) != Range.empty(16)
}

expect Range.constant(64, -1).only_word() == u64.max_value()
expect "{Range.of_numbers(8, -6, 5)} {Range.empty(8)}" == "[250, 5] empty"
expect "{Range(64, 5, 9223372036854775807)}" == "[5, 9223372036854775807]"
