// Times each operation on 64-bit ranges, many of which cross a seam.
import random
import wordrange { Equality, Range }

const range_count = 1000

fn draw_range(edit rng: random.Rng) -> Range {
  seam = u64(rng.below(2)) << 63
  first = seam -% (rng.next() >> rng.below(64))
  Range(64, first, first +% (rng.next() >> rng.below(64)))
}

fn time(name: Str, ranges: [Range], operation: fn(Range, Range) -> Range) {
  start = Clock.monotonic()
  var total_size: i128 = 0
  for a in ranges {
    for b in ranges { total_size += operation(a, b).size() }
  }

  calls = ranges.size * ranges.size
  nanoseconds = (Clock.monotonic() - start).micros() * 1000 / calls
  Console.print("{name.pad_end(12)} {nanoseconds} ns, for a mean size of {total_size / calls}")
}

// The mask and the pattern come from another range's ends, so that they change with each call.
fn test_bits(range: Range, equality: Equality, source: Range) -> Range {
  (mask, bits) = source.ends() else return range
  range.assume_masked(mask, equality, bits & mask) else Range.empty(64)
}

fn main() {
  var rng = random.new(1)
  ranges = List.filled_by(range_count, _ => draw_range(edit rng))
  counts = Range(8, 1, 5)
  time("join", ranges, (a, b) => a.join(b))
  time("widen", ranges, (a, b) => a.widen(b))
  time("add", ranges, (a, b) => a.add(b, :signed).range)
  time("abs", ranges, (_, b) => b.abs().range)
  time("multiply", ranges, (a, b) => a.multiply(b, :signed).range)
  time("divide", ranges, (a, b) => a.divide(b, :signed).range)
  time("shift_left", ranges, (_, b) => b.shift_left(counts, :signed).range)
  time("shift_right", ranges, (_, b) => b.shift_right(counts, :signed).range)
  time("assume", ranges, (a, b) => a.assume(:less, b, :signed)?.0 else Range.empty(64))
  time("bit_and", ranges, (a, b) => a.bit_and(b).range)
  time("bit_or", ranges, (a, b) => a.bit_or(b).range)
  time("bit_xor", ranges, (a, b) => a.bit_xor(b).range)
  time("masked ==", ranges, (a, b) => test_bits(a, :equal, b))
  time("masked !=", ranges, (a, b) => test_bits(a, :not_equal, b))
}
