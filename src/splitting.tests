import ./field { Field }
import ./samples { Kind, Part }

// Returns what all of a split's cuts cost, where the first costs 1. Halving each time makes that
// 4 / 3, and taking off a line at a time makes it a quarter of the dimension.
fn cost_of_cuts(whole: Representation) -> Int {
  first = Layer { action: whole, hints: Hints {}, options: Options {} }
  first.cost() / whole.dimension.pow(3)
}

fn Layer.cost(self) -> Int {
  :cut(cut) = examine(@action, @hints, @options) else return 0
  @action.dimension.pow(3) + cut.inside.cost() + cut.outside.cost()
}

// Cuts that each take off an eighth cost 3. The rest is for a few unlucky ones.
const most_cost = 8

// An orbit has only one vector from the lines, and its next spins to everything.
test "fixed lines below a large piece aren't taken off one at a time" {
  var rng = random.new(1)
  parts = [Part { kind: :lines, size: 140 }, Part { kind: :cycle, size: 59, tied_to: [0] }]
  expect cost_of_cuts(samples.glued(edit rng, :gf13, parts, 4)) <= most_cost
}

// The first eigenvectors spin to a line each, the next to nearly everything, and the rest add a
// line each again.
test "fixed lines above a large piece aren't taken off one at a time" {
  var rng = random.new(1)
  parts = [
    Part { kind: :dense, size: 83 },
    Part { kind: :lines, size: 40 },
    Part { kind: :lines, size: 50, tied_to: [0] },
  ]

  expect cost_of_cuts(samples.glued(edit rng, :gf2, parts, 4)) <= most_cost
}

test "cuts cost little more than the first, wherever lines lie and whatever they're tied to" {
  set_time_limit(120s)
  (field, kind, place) = (each(Field.gf2, :gf13), each(Kind.cycle, :chain, :dense), each(0..3))
  var rng = random.new(1)
  var parts: List<Part> = [Part { kind: :lines, size: 40 }, Part { kind: :lines, size: 50 }]
  parts.insert(place, Part { kind, size: 83 })
  if each(false, true) { parts[1].tied_to.push(0) }
  if each(false, true) { parts[2].tied_to.push(0) }
  if each(false, true) { parts[2].tied_to.push(1) }
  expect cost_of_cuts(samples.glued(edit rng, field, parts, 4)) <= most_cost
}

// The search starts from the smallest piece, so the worst orders keep that at one end or the other.
type Order = growing | shrinking | smallest_at_ends | smallest_in_middle | shuffled

fn in_order(order: Order, growing: [Matrix], edit rng: random.Rng) -> List<Matrix> {
  var blocks = List<Matrix>()
  for block in if order is :smallest_at_ends { growing.reversed() } else { growing.list() } {
    place = match order {
      :growing => blocks.size
      :shrinking => 0
      :smallest_at_ends | :smallest_in_middle => rng.below(2) * blocks.size
      :shuffled => rng.below(blocks.size + 1)
    }

    blocks.insert(place, block)
  }

  blocks
}

test "cuts cost little more than the first, whatever order a chain's pieces are in" {
  set_time_limit(120s)
  (field, order, copies) = (each(Field.gf3, :gf7, :gf13), each(Order.all), each(1, 2))
  var rng = random.new(field.order + copies)
  sizes = List.filled_by(26 - 4 * copies, index => index + 1)
  growing = sizes.flat_map(size => {
    List.filled(copies, samples.irreducible_block(edit rng, field, size))
  })

  chain = samples.tied_in_order(field, in_order(order, growing, edit rng))
  expect cost_of_cuts(samples.disguised(edit rng, chain)) <= most_cost
}
