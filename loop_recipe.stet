// README.md's way to work a loop. Callers can't import this file. It's here so that the advice is
// checked as closely as the package's calls are.

import ./wordrange { Range }

// The range at a loop's head. `round` takes a head, and gives the range that comes back to it.
pub fn loop_head(entry: Range, offer: Range?, round: fn(Range) -> Range) -> Range {
  var head = entry.join(offer else entry)
  loop {
    invariant head.width == entry.width and head.covers(entry)
    decreases head.changes_left()

    back = round(head)
    widened = head.widen(back)
    if widened == head { return entry.join(back) }
    head = widened
  }
}

// A claim only covers the closures that the package itself passes. So this one looks up what comes
// back to each head in a table, which can stand for any body at all.
pub fn head_for_any_body(entry: Range, offer: Range?, backs: Map<Range, Range>) -> Range {
  require (offer else entry).width == entry.width
  require every _, back in backs { back.width == entry.width }
  claim terminates
  claim never panics
  claim result.width == entry.width

  // A run is the words that the variable really has at the head, in order. None of them is lost.
  claim every run: List<u64> {
    if is_run(run, entry, backs) {
      every at in 0..run.size { result.holds(run[at]) }
    }
  }

  spec start = entry.join(offer else entry)

  // A good offer is one that the body keeps to, and it's never widened away.
  claim if backs.get(start) is some(back) and start.covers(back) { result.size() <= start.size() }

  loop_head(entry, offer, head => {
    back = backs.get(head) else Range.full(entry.width)

    // A run starts inside a settled head and can never leave it, so each later word has come back.
    prove every run: List<u64> {
      if is_run(run, entry, backs) and head.holds_all(entry) and head.holds_all(back) {
        every at in 1..run.size { back.holds(run[at]) }
      }
    }

    back
  })
}

// Whether the words start in the range on entry, and each of the rest comes back to any head that
// has the one before it. A real run's do, if the body is worked by calls that leave out no word.
spec fn is_run(words: [u64], entry: Range, backs: Map<Range, Range>) -> Bool {
  words.size > 0 and entry.holds(words[0]) and every at in 1..words.size {
    words[at] < 1 << entry.width and every head, back in backs {
      if head.holds(words[at - 1]) { back.holds(words[at]) }
    }
  }
}

// With several variables, a run has a word for each of them at each arrival. What came back in the
// last round only has to be right for a pass that starts inside all of the settled heads.
pub proof fn tightening_keeps_every_variable(
  entries: [Range],
  heads: [Range],
  backs: [Range],
  run: [List<u64>],
) {
  require entries.size == heads.size == backs.size
  require every at, head in heads {
    entries[at].width == head.width == backs[at].width
      and head.covers(entries[at])
      and head.widen(backs[at]) == head
  }

  require run.size > 0 and each_holds(entries, run[0])
  require every at in 1..run.size {
    if each_holds(heads, run[at - 1]) { each_holds(backs, run[at]) }
  }

  claim every words in run {
    words.size == entries.size
      and every at, entry in entries { entry.join(backs[at]).holds(words[at]) }
  }

  // The run never leaves the settled heads, so each arrival is on entry or has come back.
  prove every at in 0..run.size { each_holds(heads, run[at]) }
}

spec fn each_holds(ranges: [Range], words: [u64]) -> Bool {
  ranges.size == words.size and every at, range in ranges { range.holds(words[at]) }
}
