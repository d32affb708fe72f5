// Whole loops, worked through as README.md says.
import random
import ./tests/model { Listed, Run, all_ranges, each_sample_pair, expect_allowed, to_number }
import ./tests/operators { Operator, is_true }
import ./wordrange { Comparison, Outcome, Reading, Width }

// What's left of i where `i comparison limit` holds.
fn assuming(i: Range, comparison: Comparison, limit: Range, reading: Reading) -> Range {
  i.assume(comparison, limit, reading)?.0 else Range.empty(i.width)
}

// for (i = start; i comparison limit; i += step)
data Loop {
  start: Range,
  comparison: Comparison,
  limit: Range,
  step: Range,
  reading: Reading,
  offer: Range? = none,
}

fn Loop.head(self) -> Range {
  var rounds = 0
  loop_head(@start, @offer, head => {
    rounds += 1
    if rounds > 4 { panic("the head changed more than three times") }
    assuming(head, @comparison, @limit, @reading).add(@step, @reading).range
  })
}

// What the counter can be in the body.
fn Loop.counter(self) -> Range { assuming(@head(), @comparison, @limit, @reading) }

fn Loop.sum(self) -> Outcome { @counter().add(@step, @reading) }

fn Loop.after(self) -> Range { assuming(@head(), @comparison.negated(), @limit, @reading) }

fn int32(number: Int) -> Range { Range.constant(32, number) }

// for (int32_t i = 0; i comparison 100; i++)
fn count_to_100(comparison: Comparison) -> Loop {
  Loop { start: int32(0), comparison, limit: int32(100), step: int32(1), reading: :signed }
}

fn plus_one(i: Range) -> Outcome { i.add(Range.constant(i.width, 1), :signed) }

test "an array loop settles in two rounds, with its index in bounds" {
  var head = int32(0)
  for last in [0, 99] {
    (i, _) = head.assume(:less, int32(100), :signed) else panic("the body runs")
    sum = i.add(int32(1), :signed)
    head = head.widen(sum.range)
    expect head == Range(32, 0, 2147483647)
    expect i == Range.of_numbers(32, 0, last)
    expect sum == Outcome { range: Range.of_numbers(32, 1, last + 1), may_overflow: false }
  }
}

test "a countdown to 0 stays in bounds if it's signed, and wraps if it isn't" {
  signed = Loop {
    start: int32(99),
    comparison: :greater_or_equal,
    limit: int32(0),
    step: int32(-1),
    reading: :signed,
  }

  expect signed.counter() == Range(32, 0, 99)
  expect Loop { ..signed, reading: :unsigned }.counter() == Range.full(32)
  expect Loop { ..signed, start: int32(-1) }.counter() == Range.empty(32)
}

test "a ring index that's masked keeps its bounds" {
  head = loop_head(int32(0), none, i => plus_one(i).range.bit_and(int32(15)).range)
  expect head == Range(32, 0, 15)
  expect plus_one(head) == Outcome { range: Range(32, 1, 16) }
}

test "a ring index that's a remainder doesn't overflow, but may seem negative" {
  head = loop_head(int32(0), none, i => plus_one(i).range.remainder(int32(10), :signed).range)
  expect head == Range.of_numbers(32, -9, 9)
  expect plus_one(head) == Outcome { range: Range.of_numbers(32, -8, 10) }
}

test "a counter is at its limit after its loop" {
  counting = count_to_100(:less)
  expect counting.head() == Range(32, 0, 100)
  expect counting.counter() == Range(32, 0, 99)
  expect counting.sum() == Outcome { range: Range(32, 1, 100) }
  expect counting.after() == int32(100)
}

test "a counter that steps by 3 may pass its limit by up to 3" {
  counting = Loop { ..count_to_100(:less_or_equal), step: int32(3) }
  expect counting.head() == Range(32, 0, 103)
  expect counting.counter() == Range(32, 0, 100)
  expect counting.sum() == Outcome { range: Range(32, 3, 103) }
  expect counting.after() == Range(32, 101, 103)
}

test "a loop that's never reached has no values" {
  nothing = Range.empty(32)
  unreached = Loop { ..count_to_100(:less), start: nothing }
  expect unreached.head() == nothing
  expect unreached.counter() == nothing
  expect unreached.after() == nothing
}

test "a loop that never runs leaves its counter as it was" {
  skipped = Loop { ..count_to_100(:less), start: int32(200) }
  expect skipped.counter().is_empty()
  expect skipped.after() == int32(200)
}

test "a counter that goes up or down to a limit has just its real values, at any width" {
  reading = each(Reading.all)
  each_sample_pair((width, start, limit) => {
    (from, to) = (start.number(reading), limit.number(reading))
    counting = Loop {
      start: start.constant(),
      comparison: if from < to { :less } else { :greater },
      limit: limit.constant(),
      step: Range.constant(width, if from < to { 1 } else { -1 }),
      reading,
    }

    expect counting.head() == Range.of_numbers(width, min(from, to), max(from, to))
    expect counting.counter().size() == (to - from).abs()
    expect counting.after() == limit.constant()
  })
}

test "a ring index of any size is no further from 0 than it really goes, at any width" {
  each_sample_pair((width, drawn, _) => {
    (zero, size) = (Range.constant(width, 0), drawn.number(:signed))
    if size > 0 {
      head =
        loop_head(zero, none, i => plus_one(i).range.remainder(drawn.constant(), :signed).range)
      expect head.covers(Range.of_numbers(width, 0, size - 1))
      expect Range.of_numbers(width, 1 - size, size - 1).covers(head)
    }

    mask = (u64(1) << Int(drawn.word % u64(width))) - 1
    expect loop_head(zero, none, i => plus_one(i).range.bit_and(Range(width, mask, mask)).range)
      == Range(width, 0, mask)
  })
}

test "a ring index that's a remainder keeps its bounds if they're offered" {
  offer = Range(32, 0, 9)
  head = loop_head(int32(0), offer, i => plus_one(i).range.remainder(int32(10), :signed).range)
  expect head == Range(32, 0, 9)
  expect plus_one(head) == Outcome { range: Range(32, 1, 10) }
}

test "a loop that ends by != keeps its bounds if they're offered, and is flagged if they aren't" {
  offered = Loop { ..count_to_100(:not_equal), offer: Range(32, 0, 100) }
  expect offered.counter() == Range(32, 0, 99)
  expect offered.sum() == Outcome { range: Range(32, 1, 100) }
  expect offered.after() == int32(100)
  expect count_to_100(:not_equal).sum().may_overflow
}

test "a poor offer loses nothing" {
  offered = Loop { ..count_to_100(:not_equal), offer: Range(32, 0, 100) }
  expect Loop { ..offered, offer: Range(32, 0, 50) }.counter().covers(Range(32, 0, 99))

  starts_past = Loop { ..offered, start: int32(200) }
  expect starts_past.counter().has(200) and starts_past.counter().covers(int32(-1))
  expect starts_past.sum().may_overflow

  steps_over = Loop { ..offered, step: int32(3) }
  expect steps_over.counter().has(102)
  expect steps_over.sum().may_overflow
}

test "an empty offer is the same as none" {
  expect Loop { ..count_to_100(:less), offer: Range.empty(32) }.head() == Range(32, 0, 100)
}

test "a poor offer can give a looser head than none" {
  offered = Loop { ..count_to_100(:less), offer: Range.of_numbers(32, -5, 5) }
  expect offered.head() == Range.of_numbers(32, -4, 100)
}

test "a counter that ends by != keeps the bounds that are offered, even across a seam" {
  (reading, is_rising) = (each(Reading.all), each(true, false))
  each_sample_pair((width, real, _) => {
    (first, last) = real.range.ends() else panic("a sample has words")
    (from, to, step) = if is_rising { (first, last, 1) } else { (last, first, -1) }
    counting = Loop {
      start: Range.constant(width, from),
      comparison: :not_equal,
      limit: Range.constant(width, to),
      step: Range.constant(width, step),
      reading,
      offer: real.range,
    }

    expect counting.head() == real.range
    expect counting.counter().size() == real.range.size() - 1
    expect counting.after() == counting.limit
  })
}

// while (i comparison limit) { i = i operator operand; ... }
data DrawnLoop {
  width: Width,
  comparison: Comparison,
  limit: i128,
  body: List<(Operator, i128)>,
  reading: Reading,
}

fn DrawnLoop.outcomes(self, head: Range) -> List<Outcome> {
  limit = Range.constant(@width, @limit)
  var i = assuming(head, @comparison, limit, @reading), outcomes = List<Outcome>()
  for (operator, operand) in @body {
    outcome = operator.outcome(i, Range.constant(@width, operand), @reading)
    outcomes.push(outcome)
    i = outcome.range
  }

  outcomes
}

// Really runs one pass, and returns the word that comes back to the head, if any does.
fn DrawnLoop.expect_pass_allowed(self, word: u64, head: Range) -> u64? {
  expect head.has(word)
  if not is_true(to_number(word, @width, @reading), @comparison, @limit) {
    limit = Range.constant(@width, @limit)
    expect assuming(head, @comparison.negated(), limit, @reading).has(word)
    return none
  }

  var i = word
  for at, outcome in @outcomes(head) {
    (operator, operand) = @body[at]
    exact = try operator.exact(to_number(i, @width, @reading), operand)
    run = Run.of(exact, @width, @reading)
    expect_allowed(outcome, run)
    i = run.word
  }

  i
}

fn DrawnLoop.expect_runs_allowed(self, entry: Listed, head: Range) {
  var seen = Set<u64>(), waiting = copy entry.words
  while waiting.pop() is some(word) {
    if seen.has(word) { continue }
    seen.add(word)
    if @expect_pass_allowed(word, head) is some(next) { waiting.push(next) }
  }
}

fn pick<T: Copy>(edit rng: random.Rng, items: [T]) -> T { items[rng.below(items.size)] }

test "a drawn loop has every value and overflow of its real runs, whatever is offered" {
  (width, reading) = (each(1..=5), each(Reading.all))
  ranges = all_ranges(width)
  numbers = Listed(width, 0, 1 << width).numbers(reading)
  operators: List<Operator> = [:add, :subtract, :multiply, :bit_and, :bit_xor, :remainder]
  var rng = random.new(1)
  for _ in 0..2000 {
    // This favors short ranges, since a long one leaves few words to lose.
    entry = ranges[rng.below(ranges.size) >> rng.below(width + 1)]
    offer = ranges[rng.below(ranges.size) >> rng.below(width + 1)]
    (comparison, limit) = (pick(edit rng, Comparison.all), pick(edit rng, numbers))
    body =
      List.filled_by(1 + rng.below(3), _ => (pick(edit rng, operators), pick(edit rng, numbers)))

    drawn = DrawnLoop { width, comparison, limit, body, reading }
    head = loop_head(entry.range, offer.range, i => drawn.outcomes(i)[body.size - 1].range)
    drawn.expect_runs_allowed(entry, head)
  }
}

// for (i = 0; i < 100; i++) { for (j = 0; j < i; j++) {} i = j; }
test "a loop inside another is worked afresh in each of the outer one's rounds" {
  inner = count_to_100(:less)
  head = loop_head(int32(0), none, i => {
    plus_one(Loop { ..inner, limit: assuming(i, :less, int32(100), :signed) }.after()).range
  })

  expect head == Range(32, 0, 100)
}
