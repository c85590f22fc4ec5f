// The permutation groups that are timed and checked at full size.

// The image of each point.
pub type Permutation = List<Int>

pub fn rotation(points: Size, by: Size) -> Permutation {
  List.filled_by(points, point => (point + by) % points)
}

fn reflection(points: Size) -> Permutation {
  List.filled_by(points, point => (points - point) % points)
}

// Exchanges the first two points, and rotates them all.
pub fn symmetric(points: Size) -> List<Permutation> {
  [List.filled_by(points, point => if point < 2 { 1 - point } else { point }), rotation(points, 1)]
}

pub fn cyclic(points: Size) -> List<Permutation> { [rotation(points, 1)] }

pub fn dihedral(points: Size) -> List<Permutation> { [rotation(points, 1), reflection(points)] }

pub fn m11() -> List<Permutation> { [rotation(11, 1), [0, 1, 6, 9, 5, 3, 10, 2, 8, 4, 7]] }

pub fn m24() -> List<Permutation> {
  [
    rotation(23, 1) + [23],
    [0, 1, 16, 12, 3, 5, 8, 17, 2, 6, 11, 22, 13, 18, 19, 14, 9, 10, 4, 21, 15, 20, 7, 23],
    [23, 22, 11, 15, 17, 9, 19, 13, 20, 5, 16, 2, 21, 7, 18, 3, 10, 4, 14, 6, 8, 12, 1, 0],
  ]
}

// Returns the action on lists of this many different points.
pub fn on_lists(group: [Permutation], length: Size) -> List<Permutation> {
  on_orbit(group, length, points => points)
}

// Returns the action on sets of this many points.
pub fn on_sets(group: [Permutation], size: Size) -> List<Permutation> {
  on_orbit(group, size, points => points.sorted())
}

fn on_orbit(
  group: [Permutation],
  length: Size,
  normalized: fn(List<Int>) -> List<Int>,
) -> List<Permutation> {
  var orbit: List<List<Int>> = [List.filled_by(length, point => point)]
  var places = Map<List<Int>, Int>(), actions = List.filled(group.size, List<Int>()), done = 0
  places[orbit[0]] = 0
  while done < orbit.size {
    for index, generator in group {
      image = normalized(orbit[done].map(point => generator[point]))
      place: Int = places.get_or_insert(image, orbit.size)
      if place == orbit.size { orbit.push(image) }
      actions[index].push(place)
    }

    done += 1
  }

  actions
}
