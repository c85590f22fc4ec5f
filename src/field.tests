test "only the primes below sixteen are fields" {
  orders = List.filled_by(300, n => n - 20).filter(n => Field.of_order(n) is not none)
  expect orders == [2, 3, 5, 7, 11, 13]
}

test "integers wrap around the prime" {
  expect Field.gf7.reduce(-1) == 6 and Field.gf7.reduce(23) == 2
  expect Field.gf13.reduce(Int.min_value()) == 5 and Field.gf13.reduce(Int.max_value()) == 7
}

test "a row operation is exact for every pair of entries and every factor" {
  field = each(Field.all)
  order = Int(field.order)
  source = List.filled_by(order * order, at => u8(at / order))
  for factor in 0..order {
    var target = List.filled_by(source.size, at => u8(at % order))
    field.add_scaled(edit target, source, u8(factor))
    expect target == List.filled_by(source.size, at => u8((at + factor * (at / order)) % order))
  }
}
