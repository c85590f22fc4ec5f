fn indexes_where(flags: [Bool], wanted: Bool) -> List<Int> {
  List.filled_by(flags.size, index => index).filter(index => flags[index] == wanted)
}

test "adjacent indexes make one run" {
  expect Selection.of([3, 4, 5]) == Selection.range(3, 6)
  expect Selection.of([3, 4, 1]).runs.size == 2 and Selection.range(2, 2).runs.is_empty()
}

test "a complement has the other indexes" (flags: List<Bool>) {
  expect Selection.of(indexes_where(flags, true)).complement(flags.size)
    == Selection.of(indexes_where(flags, false))
}

test "indexes are found from their places, and places from their indexes" (
  flags: List<(Bool, Bool)>,
) {
  indexes = indexes_where(flags.map(pair => pair.0), true)
  places = indexes_where(indexes.map(index => flags[index].1), true)
  picked = Selection.of(places.map(place => indexes[place]))
  expect Selection.of(indexes).at(Selection.of(places)) == picked
  expect Selection.of(indexes).places_of(picked) == Selection.of(places)
}

test "selections can be joined" {
  expect Selection.joined([Selection.of([1, 3, 4]), Selection.range(5, 7)])
    == Selection.of([1, 3, 4, 5, 6])
}
