// README.md's way to work a loop, and all that's proved about it: for any body, for several
// variables, and for a whole counting loop. Callers can't import this file. It's here so that the
// advice is checked as closely as the package's calls are.

import ./wordrange { Comparison, Range }

// The range at a loop's head. `round` takes a head, and gives the range that comes back to it.
pub fn loop_head(entry: Range, offer: Range?, round: fn(Range) -> Range) -> Range {
  var head = entry.join(offer else entry)
  loop {
    invariant head.width == entry.width and head.covers(entry)
    decreases head.changes_left()

    back = round(head)
    widened = head.widen(back)
    if widened == head { return entry.join(back) }
    head = widened
  }
}

// A claim only covers the closures that the package itself passes. So this one looks up what comes
// back to each head in a table, which can stand for any body at all.
pub fn head_for_any_body(entry: Range, offer: Range?, backs: Map<Range, Range>) -> Range {
  require (offer else entry).width == entry.width
  require every _, back in backs { back.width == entry.width }
  claim terminates
  claim never panics
  claim result.width == entry.width

  // A run is the words that the variable really has at the head, in order. None of them is lost.
  claim every run: List<u64> {
    if is_run(run, entry, backs) {
      every at in 0..run.size { result.holds(run[at]) }
    }
  }

  spec start = entry.join(offer else entry)

  // A good offer is one that the body keeps to, and it's never widened away.
  claim if backs.get(start) is some(back) and start.covers(back) { result.size() <= start.size() }

  loop_head(entry, offer, head => {
    back = backs.get(head) else Range.full(entry.width)

    // A run starts inside a settled head and can never leave it, so each later word has come back.
    prove every run: List<u64> {
      if is_run(run, entry, backs) and head.holds_all(entry) and head.holds_all(back) {
        every at in 1..run.size { back.holds(run[at]) }
      }
    }

    back
  })
}

// Whether the words start in the range on entry, and each of the rest comes back to any head that
// has the one before it. A real run's do, if the body is worked by calls that leave out no word.
spec fn is_run(words: [u64], entry: Range, backs: Map<Range, Range>) -> Bool {
  words.size > 0 and entry.holds(words[0]) and every at in 1..words.size {
    words[at] < 1 << entry.width and every head, back in backs {
      if head.holds(words[at - 1]) { back.holds(words[at]) }
    }
  }
}

// With several variables, a run has a word for each of them at each arrival. What came back in the
// last round only has to be right for a pass that starts inside all of the settled heads.
pub proof fn tightening_keeps_every_variable(
  entries: [Range],
  heads: [Range],
  backs: [Range],
  run: [List<u64>],
) {
  require entries.size == heads.size == backs.size
  require every at, head in heads {
    entries[at].width == head.width == backs[at].width
      and head.covers(entries[at])
      and head.widen(backs[at]) == head
  }

  require run.size > 0 and each_holds(entries, run[0])
  require every at in 1..run.size {
    if each_holds(heads, run[at - 1]) { each_holds(backs, run[at]) }
  }

  claim every words in run {
    words.size == entries.size
      and every at, entry in entries { entry.join(backs[at]).holds(words[at]) }
  }

  // The run never leaves the settled heads, so each arrival is on entry or has come back.
  prove every at in 0..run.size { each_holds(heads, run[at]) }
}

spec fn each_holds(ranges: [Range], words: [u64]) -> Bool {
  ranges.size == words.size and every at, range in ranges { range.holds(words[at]) }
}

// What a checker finds for `for (; i comparison limit; i += step)`.
pub data CountingLoop { body: Range, may_overflow: Bool, after: Range }

// Whatever it offers, a checker misses nothing that a counting loop really does.
pub fn work_counting_loop(
  entry: Range,
  offer: Range?,
  comparison: Comparison,
  limit: i32,
  step: i32,
) -> CountingLoop {
  require entry.width == 32, (offer else entry).width == 32
  claim terminates
  claim every run: List<i32> {
    if is_counting_run(run, entry, comparison, limit, step) {
      every i in run {
        if comparison.holds(i, limit) {
          result.body.has(u32.wrap(i))
            and (result.may_overflow or i32.min_value() <= i + step <= i32.max_value())
        } else {
          result.after.has(u32.wrap(i))
        }
      }
    }
  }

  steps = Range.constant(32, step)
  prove steps.holds_number(step, :signed)
  tightened = loop_head(entry, offer, head => {
    back = counter_where(head, comparison, limit).add(steps, :signed).range
    prove every run: List<i32> {
      if is_counting_run(run, entry, comparison, limit, step)
          and head.covers(entry)
          and head.covers(back) {
        every i in run { entry.join(back).holds_number(i, :signed) }
      }
    } by {
      settled_head_keeps_counter(run, entry, comparison, limit, step, head, back)
    }

    back
  })

  body = counter_where(tightened, comparison, limit)
  CountingLoop {
    body,
    may_overflow: body.add(steps, :signed).may_overflow,
    after: counter_where(tightened, comparison.negated(), limit),
  }
}

fn counter_where(head: Range, comparison: Comparison, limit: i32) -> Range {
  require head.width == 32
  claim result.width == 32
  claim every i: i32 {
    if head.holds_number(i, :signed) and comparison.holds(i, limit) {
      result.holds_number(i, :signed)
    }
  }

  head.assume(comparison, Range.constant(32, limit), :signed)?.0 else Range.empty(32)
}

// Whether these are values that the counter really has at the loop's head, in order from its first.
spec fn is_counting_run(
  run: [i32],
  entry: Range,
  comparison: Comparison,
  limit: i32,
  step: i32,
) -> Bool {
  run.size > 0 and entry.has(u32.wrap(run[0])) and every at in 1..run.size {
    comparison.holds(run[at - 1], limit) and run[at] == run[at - 1] +% step
  }
}

proof fn settled_head_keeps_counter(
  run: [i32],
  entry: Range,
  comparison: Comparison,
  limit: i32,
  step: i32,
  head: Range,
  back: Range,
) {
  require entry.width == 32, head.width == 32, is_counting_run(run, entry, comparison, limit, step)
  require back
    == counter_where(head, comparison, limit).add(Range.constant(32, step), :signed).range
  require head.covers(entry), head.covers(back)
  claim every i in run { entry.join(back).holds_number(i, :signed) }

  prove Range.constant(32, step).holds_number(step, :signed)
  prove every i: i32 {
    if head.has(u32.wrap(i)) and comparison.holds(i, limit) { back.has(u32.wrap(i +% step)) }
  } by {
    prove back.holds_wrapped(i + step)
  }

  prove every at in 0..run.size { head.has(u32.wrap(run[at])) }
}
