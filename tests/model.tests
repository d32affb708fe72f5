// A slow, plain model of words and ranges, which the tests compare the package with.
import wordrange { Range, Reading, Width }

// A range, with its words in order from the first.
pub data Listed { range: Range, words: List<u64> }

// Every range of a small width, shortest first, and then by first word.
pub fn all_ranges(width: Width) -> List<Listed> {
  count = 1 << width
  var all: List<Listed> = [Listed { range: Range.empty(width), words: [] }]
  for size in 1..=count {
    for first in 0..(if size == count { 1 } else { count }) {
      words = List.filled_by(size, step => u64((first + step) % count))
      all.push(Listed { range: Range(width, words[0], words[size - 1]), words })
    }
  }

  all
}

pub fn to_number(word: u64, width: Width, reading: Reading) -> i128 {
  is_negative = reading is :signed and word >> (width - 1) == 1
  if is_negative { word - (i128(1) << width) } else { word }
}

pub fn to_word(number: i128, width: Width) -> u64 { u64(number.floor_mod(i128(1) << width)) }

// The first of all_ranges that has the words, which is the best answer that there could be.
pub fn shortest_cover(all: [Listed], words: [u64]) -> Range {
  found = all.first_where(listed => words.all(word => listed.words.has(word)))
  found?.range else panic("the full range has every word")
}
