// The prime fields below sixteen, and arithmetic on entries that have a byte each.
import ./cell { wrapped }

pub table Field | order: u8 {
  gf2           | 2
  gf3           | 3
  gf5           | 5
  gf7           | 7
  gf11          | 11
  gf13          | 13
}

// Returns none unless the order is a prime below sixteen.
pub fn Field.of_order(order: Int) -> Field? {
  claim (result is not none) == (order is 2 | 3 | 5 | 7 | 11 | 13)
  claim if result is some(field) { field.order == order }

  Field.all.first_where(field => field.order == order)
}

// Wraps any integer around the prime, so that -1 becomes the largest entry.
pub fn Field.reduce(self, number: Int) -> u8 {
  claim result < @order and (number - result) % @order == 0
  claim result == wrapped(self, number)

  if 0 <= number < @order { u8(number) } else { u8(number.floor_mod(Int(@order))) }
}

internal fn Field.negate(self, entry: u8) -> u8 {
  require entry < @order
  claim result < @order and (entry + result) % @order == 0

  if entry == 0 { 0 } else { @order - entry }
}

internal fn Field.invert(self, entry: u8) -> u8 {
  require 0 < entry < @order
  claim result < @order and (entry * result) % @order == 1

  inverses[Int(self)][entry]
}

const inverses: [[u8; 13]; 6] = [
  [0, 1, 0, 0, 0, 0, 0, 0, 0, 0, 0, 0, 0],
  [0, 1, 2, 0, 0, 0, 0, 0, 0, 0, 0, 0, 0],
  [0, 1, 3, 2, 4, 0, 0, 0, 0, 0, 0, 0, 0],
  [0, 1, 4, 5, 2, 3, 6, 0, 0, 0, 0, 0, 0],
  [0, 1, 6, 4, 3, 9, 2, 8, 7, 5, 10, 0, 0],
  [0, 1, 7, 9, 10, 8, 11, 2, 5, 3, 4, 6, 12],
]

const multiplication_tables: List<[[u8; 16]; 16]> = Field.all.map(field => {
  var products = [[u8(0); 16]; 16]
  for factor in 0..16 {
    for entry in 0..16 { products[factor][entry] = field.reduce(factor * entry) }
  }

  products
})

// Returns the multiples of each factor. Sixteen bytes are what a vector shuffle reads.
internal inline fn Field.multiples(self) -> [[u8; 16]] {
  claim result.size == 16
  claim every factor in 0..16 {
    every entry in 0..16 { result[factor][entry] == wrapped(self, factor * entry) }
  }

  multiplication_tables[Int(self)][..]
}

// Subtracts the step unless that would go below zero. It takes two vector instructions, since a
// difference that wraps is larger than the byte that it came from.
internal inline fn step_down(byte: u8, step: u8) -> u8 {
  claim result == if byte >= step { byte - step } else { byte }

  min(byte, byte -% step)
}

// Adds a multiple of the source to the target. Each byte holds an entry.
internal simd fn Field.add_scaled(self, edit target: [u8], source: [u8], factor: u8) {
  require source.size == target.size, factor < @order

  if factor == 0 { return }
  if self is :gf2 {
    for at in 0..target.size { target[at] ^= source[at] }
    return
  }

  order = @order
  times = @multiples()[factor]
  for at in 0..target.size {
    target[at] = step_down(target[at] +% times[Int(source[at] & 15)], order)
  }
}
