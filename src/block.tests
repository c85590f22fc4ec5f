// Packs 512 entries, the slow way.
fn cells_of(field: Field, entry: fn(Int) -> Int) -> List<Block> {
  var blocks = List.filled(planes(field) * entry_bits(field), zero_block)
  for at in 0..512 {
    value = u64(field.reduce(entry(at)))
    if entry_bits(field) == 4 {
      blocks[at / 128][at % 128 / 16] |= value << (4 * (at % 16))
    } else if value > 0 {
      blocks[Int(value) - 1][at / 64] |= u64(1) << (at % 64)
    }
  }

  blocks
}

test "a sum of cells is exact for every pair of bytes and every factor" {
  field = each(Field.all)
  order = Int(field.order)
  for factor in 1..order {
    for pair in 0..order * order {
      // The targets run through every pair of entries, and each meets this pair.
      var target = cells_of(field, at => if at % 2 == 0 { at / 2 } else { at / 2 / order })
      source = cells_of(field, at => if at % 2 == 0 { pair } else { pair / order })
      add_scaled_cells(field, edit target, source, u8(factor))
      expect target == cells_of(field, at => {
        if at % 2 == 0 { at / 2 + factor * pair } else { at / 2 / order + factor * (pair / order) }
      })
    }
  }
}

test "the tables give every byte's remainder" {
  field = each(Field.all)
  for byte in 0..256 {
    expect Remainders(field).reduce(u8(byte)) == byte % field.order
  }
}

test "a single entry keeps cells from being zero" {
  field = each(Field.all)
  expect are_zero(cells_of(field, _ => 0))
  expect not are_zero(cells_of(field, at => -Int(at == 511)))
}
