// Lemmas for comparisons.stet, about the words that have a partner on the other side.

part of wordrange

proof fn rival_keeps_partners(
  rival: Range,
  left: Range,
  comparison: Comparison,
  right: Range,
  reading: Reading,
) {
  require left.width == right.width, rival.keeps_left(left, comparison, right, reading)

  spec partners = right.partners(comparison, reading)
  claim rival.holds_overlap(left, partners)

  prove every word: u64 {
    if left.holds(word) and partners.holds(word) { rival.holds(word) }
  } by {
    spec x = read_word(word, left.width, reading)
    prove left.holds_number(x, reading) and partners.holds_number(x, reading)
  }
}

proof fn partnered_word_makes_it_hold(
  left: Range,
  comparison: Comparison,
  right: Range,
  reading: Reading,
) {
  require left.width == right.width

  spec partners = right.partners(comparison, reading)
  claim every word: u64 {
    if left.holds(word) and partners.holds(word) {
      not comparison.never_holds(left, right, reading)
    }
  } by {
    spec number = read_word(word, left.width, reading)
    prove left.holds_number(number, reading) and partners.holds_number(number, reading)
  }
}
