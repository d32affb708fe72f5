import wordrange { Range }
import ./model { Listed, all_ranges, each_sample_pair }

// The rule for widening, followed one word at a time.
fn widened_by_steps(before: Range, newer: Range) -> Range {
  (old_first, old_last) = before.ends() else return newer
  joined = before.join(newer)
  (joined_first, joined_last) = joined.ends() else panic("a join keeps the old words")
  count = u64(1) << before.width
  var first = joined_first, last = joined_last, size = joined.size()
  while joined_last != old_last and last != count / 2 - 1 and last != count - 1 {
    last += 1
    size += 1
  }

  while joined_first != old_first and first != 0 and first != count / 2 {
    first -= 1
    size += 1
  }

  if size >= count { Range.full(before.width) } else { Range(before.width, first, last) }
}

test "widen agrees with a plain model on all small ranges" {
  all = all_ranges(each(1..=4))
  for a in all {
    for b in all {
      expect a.range.widen(b.range) == widened_by_steps(a.range, b.range)
    }
  }
}

test "widening loses no word, and only changes a range that lacks one" {
  each_sample_pair((_, a, b) => {
    widened = a.range.widen(b.range)
    expect widened.has(a.word) and widened.has(b.word)
    expect (widened == a.range) == a.range.covers(b.range)
  })
}

// The most times that widening can change a range, by any series of ranges from a list.
fn most_changes(start: Range, all: [Listed]) -> Int {
  var next = List<Range>()
  for listed in all { next.push_unique(start.widen(listed.range)) }
  next.filter(range => range != start).map(range => 1 + most_changes(range, all)).max() else 0
}

test "a small range changes at most three times, or four if it starts empty" {
  all = all_ranges(each(1..=4))
  for listed in all {
    expect most_changes(listed.range, all) <= if listed.words.is_empty() { 4 } else { 3 }
  }
}

expect most_changes(Range.empty(3), all_ranges(3)) == 4

test "a last word that grows goes up to the end of its half" {
  expect Range(8, 5, 5).widen(Range(8, 6, 6)) == Range(8, 5, 127)
  expect Range(8, 5, 127).widen(Range(8, 128, 128)) == Range(8, 5, 255)
  expect Range(8, 250, 5).widen(Range(8, 250, 6)) == Range(8, 250, 127)
  expect Range(64, 0, 0).widen(Range(64, 1, 1)) == Range(64, 0, 9223372036854775807)
}

test "a first word that falls goes down to the start of its half" {
  expect Range(8, 99, 99).widen(Range(8, 98, 98)) == Range(8, 0, 99)
  expect Range(8, 0, 99).widen(Range(8, 255, 98)) == Range(8, 128, 99)
}

test "both ends can move at once, and one that's already at a seam stays" {
  expect Range(8, 10, 20).widen(Range(8, 9, 21)) == Range(8, 0, 127)
  expect Range(8, 10, 20).widen(Range(8, 10, 127)) == Range(8, 10, 127)
}

test "a stretch that goes all the way round, or further, is the full range" {
  expect Range(8, 5, 255).widen(Range(8, 0, 0)) == Range.full(8)
  expect Range(8, 250, 5).widen(Range(8, 249, 6)) == Range.full(8)
  expect Range(8, 100, 20).widen(Range(8, 21, 21)) == Range.full(8)
  expect Range(1, 0, 0).widen(Range(1, 1, 1)) == Range.full(1)
}

test "a range that covers the newer one stays, and an empty one becomes it" {
  expect Range(8, 10, 20).widen(Range(8, 12, 15)) == Range(8, 10, 20)
  expect Range(8, 10, 20).widen(Range.empty(8)) == Range(8, 10, 20)
  expect Range.empty(8).widen(Range(8, 3, 4)) == Range(8, 3, 4)
}

test "widening breaks a tie as join does" {
  expect Range(8, 10, 10).widen(Range(8, 138, 138)) == Range(8, 10, 255)
  expect Range(8, 138, 138).widen(Range(8, 10, 10)) == Range(8, 0, 138)
}
