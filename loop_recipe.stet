// README.md's way to work a loop. Callers can't import this file. It's here so that the advice is
// checked as closely as the package's calls are.

import ./wordrange { Range }

// The range at a loop's head. `round` takes a head, and gives the range that comes back to it.
pub fn loop_head(entry: Range, offer: Range?, round: fn(Range) -> Range) -> Range {
  var head = entry.join(offer else entry)
  loop {
    back = round(head)
    widened = head.widen(back)
    if widened == head { return entry.join(back) }
    head = widened
  }
}

// A claim only covers the closures that the package itself passes. So this one looks up what comes
// back to each head in a table, which can stand for any body at all.
pub fn head_for_any_body(entry: Range, offer: Range?, backs: Map<Range, Range>) -> Range {
  require (offer else entry).width == entry.width
  require every _, back in backs { back.width == entry.width }

  spec start = entry.join(offer else entry)

  // A good offer is one that the body keeps to, and it's never widened away.
  claim if backs.get(start) is some(back) and start.covers(back) { result.size() <= start.size() }

  loop_head(entry, offer, head => backs.get(head) else Range.full(entry.width))
}
