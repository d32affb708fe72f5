// Narrowing two ranges by assuming that a comparison of them holds.

part of wordrange

pub type Comparison = equal | not_equal | less | less_or_equal | greater | greater_or_equal

// The comparison that holds when this one doesn't, which is what an else branch assumes.
pub fn Comparison.negated(self) -> Comparison {
  claim every x: i128, y: i128 { result.holds(x, y) != @holds(x, y) }

  match self {
    :equal => :not_equal
    :not_equal => :equal
    :less => :greater_or_equal
    :less_or_equal => :greater
    :greater => :less_or_equal
    :greater_or_equal => :less
  }
}

// What's left of this range and the other if `self comparison other` holds, or none if it can't.
//
// Each side is either unchanged or shorter. If the words that are left lie at both of its ends, the
// shorter range goes around the other way, and so has some words that the old one didn't.
pub fn Range.assume(
  self,
  comparison: Comparison,
  other: Range,
  reading: Reading,
) -> (Range, Range)? {
  require @width == other.width
  claim every x: i128, y: i128 {
    if @holds_number(x, reading) and other.holds_number(y, reading) and comparison.holds(x, y) {
      result is some((left, right))
        and left.holds_number(x, reading)
        and right.holds_number(y, reading)
    }
  }

  claim if result is some((left, right)) { left.narrows(self) and right.narrows(other) }

  claim (result is none) == comparison.never_holds(self, other, reading) by {
    partnered_word_makes_it_hold(self, comparison, other, reading)
  }

  // No shorter range would do for either side.
  claim every rival: Range {
    if result is some((left, _)) and rival.keeps_left(self, comparison, other, reading) {
      left.size() <= rival.size()
    }
  } by {
    rival_keeps_partners(rival, self, comparison, other, reading)
  }

  claim every rival: Range {
    if result is some((_, right))
        and rival.keeps_left(other, comparison.mirrored(), self, reading) {
      right.size() <= rival.size()
    }
  } by {
    rival_keeps_partners(rival, other, comparison.mirrored(), self, reading)
  }

  left = @narrowed_to(other.partners(comparison, reading))
  right = other.narrowed_to(@partners(comparison.mirrored(), reading))
  if left.is_empty() or right.is_empty() { none } else { (left, right) }
}

// The same comparison, with its sides swapped.
fn Comparison.mirrored(self) -> Comparison {
  claim every x: i128, y: i128 { result.holds(y, x) == @holds(x, y) }

  match self {
    :equal | :not_equal => self
    :less => :greater
    :less_or_equal => :greater_or_equal
    :greater => :less
    :greater_or_equal => :less_or_equal
  }
}

// Every word x for which `x comparison y` holds, with some y in this range.
fn Range.partners(self, comparison: Comparison, reading: Reading) -> Range {
  claim result.width == @width
  claim every x: i128, y: i128 {
    if fits(x, @width, reading) and @holds_number(y, reading) and comparison.holds(x, y) {
      result.holds_number(x, reading)
    }
  } by {
    whole_turns(x, 1, @width)
  }

  claim every x: i128 {
    if result.holds_number(x, reading) {
      y = @best_partner(x, comparison, reading)
      @holds_number(y, reading) and comparison.holds(x, y)
    }
  }

  Interval { low, high } = @bounds(reading) else return self
  (least, greatest) = (least_number(@width, reading), greatest_number(@width, reading))
  (from, to) = match comparison {
    :equal => return self
    :not_equal if low < high => (least, greatest)
    :not_equal => (low + 1, low + max_word(@width))  // From just after the word to just before it.
    :less => (least, high - 1)
    :less_or_equal => (least, high)
    :greater => (low + 1, greatest)
    :greater_or_equal => (low, greatest)
  }

  if from > to { return Range.empty(@width) }
  partners = Range.of_numbers(@width, from, to)
  prove every x: i128 {
    if partners.holds_number(x, reading) { comparison.holds(x, low) or comparison.holds(x, high) }
  }

  partners
}

// If `x comparison y` holds for any y in this range, then it holds for this one.
spec fn Range.best_partner(self, x: i128, comparison: Comparison, reading: Reading) -> i128 {
  Interval { low, high } = @bounds(reading) else return x
  if comparison is :equal { return x }
  if comparison.holds(x, low) { low } else { high }
}

fn Range.narrowed_to(self, allowed: Range) -> Range {
  proved require @width == allowed.width
  claim result.narrows(self)
  claim every word: u64 {
    if @holds(word) and allowed.holds(word) { result.holds(word) }
  }

  claim every rival: Range {
    if rival.width == @width and rival.holds_overlap(self, allowed) {
      result.size() <= rival.size()
    }
  }

  claim result.is_empty() == every word: u64 { not (@holds(word) and allowed.holds(word)) }

  narrowed = @meet(allowed)
  if narrowed.size() < @size() { narrowed } else { self }
}

pub spec fn Comparison.holds(self, x: Int, y: Int) -> Bool {
  match self {
    :equal => x == y
    :not_equal => x != y
    :less => x < y
    :less_or_equal => x <= y
    :greater => x > y
    :greater_or_equal => x >= y
  }
}

spec fn Comparison.never_holds(self, left: Range, right: Range, reading: Reading) -> Bool {
  every x: i128, y: i128 {
    if left.holds_number(x, reading) and right.holds_number(y, reading) { not @holds(x, y) }
  }
}

pub spec fn Range.narrows(self, original: Range) -> Bool {
  self == original or (@width == original.width and @size() < original.size())
}

// Whether it holds each number x of the left range for which `x comparison y` holds, with some y of
// the right one.
spec fn Range.keeps_left(
  self,
  left: Range,
  comparison: Comparison,
  right: Range,
  reading: Reading,
) -> Bool {
  @width == left.width and every x: i128, y: i128 {
    if left.holds_number(x, reading) and right.holds_number(y, reading) and comparison.holds(x, y) {
      @holds_number(x, reading)
    }
  }
}
