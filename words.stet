// Single words: how many there are of a width, and which number each one stands for.

// The number of bits in a word.
pub type Width = Int where 1 <= it <= 64

// How a word is read as a number. A signed word is in two's complement.
pub type Reading = unsigned | signed

// The number of words of a width, which is the distance around the circle.
pub fn word_count(width: Width) -> i128 {
  claim result == 1 << width

  i128(max_word(width)) + 1
}

// The word that has every bit set.
pub fn max_word(width: Width) -> u64 {
  claim result == (1 << width) - 1

  u64.max_value() >> (64 - width)
}

// The word that's left when a number is cut down to a width.
pub fn wrap(number: i128, width: Width) -> u64 {
  claim result == word_of(number, width)

  u64.wrap(number) & max_word(width)
}

pub fn least_number(width: Width, reading: Reading) -> i128 {
  claim fits(result, width, reading) and not fits(result - 1, width, reading)

  greatest_number(width, reading) - max_word(width)
}

pub fn greatest_number(width: Width, reading: Reading) -> i128 {
  claim fits(result, width, reading) and not fits(result + 1, width, reading)

  match reading {
    :unsigned => max_word(width)
    :signed => max_word(width) >> 1
  }
}

// The first word past the signed seam, which is 128 for bytes. It stands for the least signed
// number, and has only its top bit set. The first word past the unsigned seam is always 0.
pub fn signed_seam(width: Width) -> u64 {
  claim 2 * result == 1 << width

  u64(greatest_number(width, :signed)) + 1
}

// The number that a word stands for.
pub fn read_word(word: u64, width: Width, reading: Reading) -> i128 {
  require word <= max_word(width)
  claim result == number_of(word, width, reading)

  if word > greatest_number(width, reading) { word - word_count(width) } else { word }
}

// The package's claims describe the real operations by these definitions, in exact numbers.

pub spec fn word_of(number: Int, width: Width) -> Int {
  claim 0 <= result < 1 << width

  number.floor_mod(1 << width)
}

pub spec fn number_of(word: Int, width: Width, reading: Reading) -> Int {
  if reading is :signed and 2 * word >= 1 << width { word - (1 << width) } else { word }
}

// The first number from a start that wraps to a word.
pub spec fn next_number(start: Int, word: Int, width: Width) -> Int {
  claim if 0 <= word < 1 << width {
    start <= result < start + (1 << width) and word_of(result, width) == word
  }

  steps = word - word_of(start, width)
  if steps >= 0 { start + steps } else { start + steps + (1 << width) }
}

// An operation overflows if its exact result doesn't fit.
pub spec fn fits(number: Int, width: Width, reading: Reading) -> Bool {
  match reading {
    :unsigned => 0 <= number < 1 << width
    :signed => -(1 << width) <= 2 * number < 1 << width
  }
}

// A number that's divided by 2 several times, rounding down.
pub spec fn halved(number: Int, times: Int) -> Int {
  require times >= 0

  number.floor_div(1 << times)
}
