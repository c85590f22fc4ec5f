// Vectors that are likely to lie in preserved subspaces, and the growing of a subspace from them.
//
// More leads make a more even cut (see remedies.stet). They're costly to find, so both sides of a
// cut inherit them.
import ./matrix { Matrix }
import ./representation { Representation }
import ./subspace { Subspace }
import ./tower { Tower }

// Where leads come from, cheapest first: the null vectors of a sum of the generators, those of a
// combination with products in it, or an orbit.
pub type Source = sum | product | orbit

// The rows come in groups, which are spun in order.
pub data Leads {
  rows: Matrix,
  // The row that each group ends before.
  ends: List<Size>,
  // How many rows to spin first, if that's more than one group.
  first_batch: Size = 0,
}

pub fn is_thin(side: Int, whole: Size) -> Bool { 8 * side < whole }

pub fn Leads.one_by_one(take rows: Matrix) -> Leads {
  Leads { ends: List.filled_by(rows.rows, row => row + 1), rows }
}

fn Leads.start_of(self, group: Size) -> Size {
  if group == 0 { 0 } else { @ends[group - 1] }
}

// Returns the rows of the group that has this one.
pub fn Leads.group_with(self, row: Size) -> Matrix {
  group = @ends.partition_point(end => end <= row)
  @rows.row_range(@start_of(group), @ends[group])
}

// Returns these groups, with their rows in other coordinates.
fn Leads.carried_over(
  self,
  first: Size,
  end: Size,
  first_batch: Size,
  convert: fn(Matrix) -> Matrix,
) -> Leads {
  top = @start_of(first)
  rows = convert(@rows.row_range(top, @start_of(end)))
  Leads {
    ends: @ends[first..end].map(row => row - top),
    first_batch: min(first_batch, rows.rows / 2),
    rows,
  }
}

// A preserved subspace that isn't everything, which the first `used` groups of leads spin to.
pub type Growth {
  span: Tower,
  pub readonly leads: Leads,
  used: Size = 0,
  // Whether it stopped because more leads spun to everything, or nearly.
  is_blocked: Bool = false,
}

pub fn Growth.new(take leads: Leads) -> Growth {
  Growth { span: Tower(leads.rows.field, leads.rows.columns), leads }
}

// `span` is what the first group spins to.
pub fn Growth.started(take leads: Leads, take span: Tower) -> Growth {
  Growth { span, leads, used: 1 }
}

pub fn Growth.dimension(self) -> Size { @span.dimension() }

// Returns whether there's a subspace, and no point in looking for more leads.
pub fn Growth.is_finished(self) -> Bool {
  @dimension() > 0 and (@is_blocked or not is_thin(@dimension(), @leads.rows.columns))
}

pub fn Growth.add(edit self, more: Leads) {
  @leads.ends.append(more.ends.map(end => @leads.rows.rows + end))
  @leads.rows.append(more.rows)
}

// Spins ever larger batches of leads, until a third of the space is reached.
pub fn Growth.grow(edit self, action: Representation) {
  var largest_batch = @leads.rows.rows
  while 3 * @dimension() < action.dimension and @used < @leads.ends.size {
    top = @leads.start_of(@used)
    batch = if @dimension() == 0 {
      max(top, @leads.first_batch)
    } else {
      min(3 * top, @rows_to_gain(action.dimension / 2 - @dimension()))
    }

    next =
      max(@leads.ends.partition_point(end => end <= top + min(batch, largest_batch)), @used + 1)
    bottom = @leads.start_of(next)
    var larger = copy @span
    action.spin_onto(edit larger, @leads.rows.row_range(top, bottom))

    // Nearly everything makes a thin cut too, so it's only taken if fewer leads can't do better.
    is_too_much = is_thin(action.dimension - larger.dimension(), action.dimension)
    if is_too_much and next > @used + 1 and not @is_finished() {
      largest_batch = (bottom - top) / 4
    } else if larger.is_everything() or (is_too_much and @is_finished()) {
      @is_blocked = true
      return
    } else {
      (@span, @used) = (larger, next)
    }
  }
}

// Estimates from the leads so far how many rows would spin to this dimension.
fn Growth.rows_to_gain(self, dimension: Size) -> Size {
  dimension * @leads.start_of(@used) / @dimension()
}

// A preserved subspace, and what its two sides' searches should start from.
pub data Division {
  span: Subspace,
  source: Source,
  // Any leads for the action on the subspace, and for the action on the quotient.
  inside: Leads? = none,
  outside: Leads? = none,
}

pub fn Growth.subspace(take self) -> Subspace { (take @span).subspace() }

// `source` is where the leads came from.
pub fn Growth.division(take self, source: Source) -> Division {
  require @dimension() > 0

  inner_batch = @rows_to_gain(@dimension() / 2)
  outer_batch = min(@rows_to_gain((@leads.rows.columns - @dimension()) / 2), @leads.start_of(@used))
  span = (take @span).subspace()

  // The last group that was used, and those that blocked, would only spin to too much again.
  inside = @leads.carried_over(0, @used - 1, inner_batch, rows => rows.columns_at(span.pivots))
  end = if @is_blocked { @used } else { @leads.ends.size }
  outside = @leads.carried_over(@used, end, outer_batch, rows => span.project(rows))

  // If one row did it all, an eigenvector would have done as well.
  is_from_one_row = source is :orbit and @leads.start_of(@used) == 1
  Division { span, source: if is_from_one_row { :product } else { source }, inside, outside }
}
