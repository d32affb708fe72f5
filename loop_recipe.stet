// README.md's way to work a loop. Callers can't import this file. It's here so that the advice is
// checked as closely as the package's calls are.

import ./wordrange { Range }

// The range at a loop's head. `round` takes a head, and gives the range that comes back to it.
pub fn loop_head(entry: Range, _offer: Range?, round: fn(Range) -> Range) -> Range {
  var head = entry
  loop {
    back = round(head)
    widened = head.widen(back)
    if widened == head { return entry.join(back) }
    head = widened
  }
}
