import wordrange { KnownBits, Range }
import ./model { Listed, all_ranges, each_sample_pair, each_short_pair, to_word }

fn shared_bits(listed: Listed) -> KnownBits? {
  if listed.words.is_empty() { return none }
  all_ones = to_word(-1, listed.range.width)
  var zeros = all_ones, ones = all_ones
  for word in listed.words {
    zeros &= ~word
    ones &= word
  }

  KnownBits { zeros, ones }
}

test "the known bits are those that all the words share" {
  for width in 1..=6 {
    for listed in all_ranges(width) { expect listed.range.known_bits() == shared_bits(listed) }
  }

  each_short_pair((_, listed, _) => { expect listed.range.known_bits() == shared_bits(listed) })
}

test "every word of a long range has its known bits, at any width" {
  each_sample_pair((_, sample, _) => {
    expect sample.range.known_bits() is some(known)
      and sample.word & known.zeros == 0
      and sample.word & known.ones == known.ones
  })
}

test "the known bits of some bytes" {
  expect Range(8, 192, 223).known_bits() == KnownBits { zeros: 32, ones: 192 }
  expect Range(8, 48, 57).known_bits() == KnownBits { zeros: 192, ones: 48 }
  expect Range(8, 5, 5).known_bits() == KnownBits { zeros: 250, ones: 5 }
  expect Range(8, 250, 5).known_bits() == KnownBits { zeros: 0, ones: 0 }
  expect Range.empty(8).known_bits() is none
}
