// A kind's name is its dimension and then some letters: a to z, then aa, ab and so on.

// Returns the name that follows this many earlier kinds of the dimension.
pub fn name_for(dimension: Size, earlier: Size) -> Text {
  claim result == spelled(dimension, earlier)

  var suffix = "", rest = earlier + 1
  while rest > 0 {
    invariant rest >= 0 and letters(rest) + suffix.bytes == letters(earlier + 1)

    var longer = ""
    longer.push(u8('a' + (rest - 1) % 26))
    suffix = longer + suffix
    rest = (rest - 1) / 26
  }

  "{dimension}{suffix}"
}

// The claims are written in terms of these definitions, which are never compiled.

pub spec fn spelled(dimension: Int, earlier: Int) -> [u8] {
  opaque

  signed_decimal(dimension) + letters(earlier + 1)
}

// Counts from 1, which is a.
spec fn letters(number: Int) -> [u8] {
  decreases number
  claim every letter in result { 'a' <= letter <= 'z' }
  claim (result.size > 0) == (number > 0)

  if number <= 0 { return [] }
  letters((number - 1) / 26) + [u8('a' + (number - 1) % 26)]
}

pub proof fn names_are_unique(dimension: Size, earlier: Int, other_dimension: Size, other: Int) {
  require earlier >= 0, other >= 0
  claim if spelled(dimension, earlier) == spelled(other_dimension, other) {
    dimension == other_dimension and earlier == other
  }

  name = spelled(dimension, earlier)
  if name == spelled(other_dimension, other) { letters_are_unique(earlier + 1, other + 1) }
}

proof fn letters_are_unique(number: Int, other: Int) {
  require number >= 0, other >= 0, letters(number) == letters(other)
  claim number == other

  if number > 0 { letters_are_unique((number - 1) / 26, (other - 1) / 26) }
}
