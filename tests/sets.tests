import wordrange { Range }
import ./model { all_ranges, each_listed_pair, shortest_cover, to_word }

test "covers is exact, and ranges join and meet in the shortest range" {
  each_listed_pair((width, a, b) => {
    words = a.words + b.words
    constants = words.map(word => Range.constant(width, word))
    expect a.range.covers(b.range) == b.words.all(word => a.words.has(word))
    expect a.range.join(b.range) == shortest_cover(width, words)
    expect Range.join_all(width, constants) == shortest_cover(width, words)
    expect a.range.meet(b.range) == shortest_cover(width, a.words.filter(word => b.words.has(word)))
  })
}

test "a join goes over whichever seam makes it shorter" {
  expect Range(8, 1, 2).join(Range(8, 250, 251)) == Range(8, 250, 2)
  expect Range(8, 120, 121).join(Range(8, 130, 131)) == Range(8, 120, 131)
}

test "opposite words are joined from the lower one, in either order" {
  width = each(2..=64)
  (low, high) = (u64(1), (u64(1) << (width - 1)) + 1)
  (a, b) = (Range.constant(width, low), Range.constant(width, high))
  expect a.join(b) == Range(width, low, high)
  expect b.join(a) == Range(width, low, high)
}

test "ranges that overlap at both ends join to everything, and meet in the shorter" {
  (a, b) = (Range(8, 0, 200), Range(8, 190, 10))
  expect a.join(b).is_full()
  expect a.meet(b) == b
}

test "join_all gives the shortest range for any three small ones" {
  all = all_ranges(3)
  a = all[each(0..all.size)]
  for b in all {
    for c in all {
      joined = Range.join_all(3, [a.range, b.range, c.range])
      expect joined == shortest_cover(3, a.words + b.words + c.words)
    }
  }
}

type Length = Int where 1 <= it <= 40

test "join_all gives the shortest range for many, in any order" (stretches: List<(u8, Length)>) {
  var ranges = List<Range>(), words = List<u64>()
  for (first, length) in stretches {
    ranges.push(Range.of_numbers(8, first, first + length - 1))
    for step in 0..length { words.push_unique(to_word(first + step, 8)) }
  }

  expect Range.join_all(8, ranges) == shortest_cover(8, words)
}

test "join_all leaves open the gap that joining in order would close" {
  (a, b, c) = (Range(8, 10, 10), Range(8, 200, 200), Range(8, 11, 199))
  expect a.join(b).join(c).is_full()
  expect Range.join_all(8, [a, b, c]) == Range(8, 10, 200)
}

test "join_all finds what a table of a million constants can hold" {
  entries = List.filled_by(1_000_000, at => Range.constant(32, 3 * at - 300))
  expect Range.join_all(32, entries) == Range.of_numbers(32, -300, 2_999_697)
}

expect Range.join_all(8, []).is_empty()
