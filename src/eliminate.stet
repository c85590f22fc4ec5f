// Reduces a matrix in place, a strip at a time. Each strip's pivots are found from that strip alone
// (see panel.stet), and one tall product then clears them from the other rows. Tall products make
// the best use of tables and of cores. Where many strips have only a few pivots each, those are
// gathered first, and share a product.
part of matrix

// Returns the reduced row echelon form, without its rows of zeros.
pub fn Matrix.echelon_form(self) -> Matrix { Subspace.of(self).basis() }

pub fn Matrix.rank(self) -> Size {
  var work = copy self
  work.clear_below().sum(pivots => pivots.size)
}

// Returns a basis, as rows, of the vectors `v` for which `v * self` is zero.
pub fn Matrix.null_space(self) -> Matrix { Subspace.of(@transposed()).annihilator().basis() }

// Returns none if the matrix is singular or isn't square.
pub fn Matrix.inverse(self) -> Matrix? {
  if @columns != @rows { return none }

  // This is Gauss-Jordan elimination, with the inverse taking the place of each strip that's
  // cleared.
  var work = copy self, order = List.filled_by(@rows, row => row), top = 0
  for strip in 0..@strips() {
    panel = work.strip_below(strip, top).panel()
    columns = @columns_of(strip)
    if panel.pivots.size < columns.size { return none }
    window = Window { strip: 0, top, bottom: top + columns.size }

    raised = panel.rows.map(row => order[top + row])
    for (from, to) in panel.displaced_rows() { order[top + to] = order[top + from] }
    order[top..window.bottom].copy_from(raised)

    var chosen = work.rows_of(panel, 0, top)
    work.make_room(panel, 0, top)
    chosen.clear_band(strip, 0, columns.size)
    var solved = panel.reduced.times(chosen)
    solved.put_window(Window { strip, top: 0, bottom: columns.size }, panel.reduced)

    work.clear_band(strip, top, window.bottom)
    factors = work.columns_at(columns)
    work.clear_band(strip, 0, @rows)
    work.add_product(factors, solved)
    solved.negate()
    work.put_window(window, solved)
    top = window.bottom
  }

  // Reordering a matrix's rows reorders its inverse's columns.
  if order.is_sorted() { return work }
  var places = List.filled(@rows, 0)
  for place, row in order { places[row] = place }
  work.columns_at(Selection.of(places))
}

// Returns the pivots of the reduced row echelon form, and minus its other columns.
internal fn Matrix.reduce(take self) -> (Selection, Matrix) {
  found = @clear_below()
  pivots = Selection.joined(found)
  var images = @part(0, pivots.size, pivots.complement(@columns)), bottom = pivots.size
  for own in reverse found {
    top = bottom - own.size
    if top == 0 or images.columns == 0 { break }
    solved = images.row_range(top, bottom)
    images.add_product_in(Window { strip: 0, top: 0, bottom: top }, @part(0, top, own), solved)
    bottom = top
  }

  (pivots, images)
}

// Leaves a row for each pivot at the top, which is minus a row of an echelon form, except in its
// own group's pivot columns. Returns the groups of pivot columns that were cleared together.
fn Matrix.clear_below(edit self) -> List<Selection> {
  var found = List<Selection>(), top = 0, thin_panels = 0
  for strip in 0..@strips() {
    if block.are_zero(@band(strip, top, @rows)) { continue }
    panel = @strip_below(strip, top).panel()
    is_thin = panel.pivots.size < word_width(@field)
    if is_thin { thin_panels += 1 }

    // Clearing takes a pass over all the later strips, however few pivots it's for.
    is_worth_gathering =
      is_thin and thin_panels > thin_panels_alone and @strips() - strip >= least_strips_to_gather
    pivots = if is_worth_gathering {
      @clear_gathered(panel, strip, top)
    } else {
      @clear_panel(panel, strip, top)
    }

    found.push(pivots)
    top += pivots.size
  }

  found
}

// Gathering costs as much as several passes, so it's left for where it could save many.
const thin_panels_alone = 2
const least_strips_to_gather = 24

// Clears the pivots of this strip's panel, and returns their columns.
fn Matrix.clear_panel(edit self, panel: Panel, strip: Size, top: Size) -> Selection {
  (pivots, bottom) = (@columns_of(strip).at(panel.pivots), top + panel.pivots.size)
  if strip + 1 < @strips() {
    solved = panel.reduced.columns_at(panel.pivots).times(@rows_of(panel, strip + 1, top))
    @make_room(panel, strip, top)
    @clear_by(solved, pivots, strip + 1, top)
  }

  @put_window(Window { strip, top, bottom }, panel.reduced)
  @clear_band(strip, bottom, @rows)
  pivots
}

// Gathers the next strips' pivots to go with this one's, clears them all by one panel of just their
// columns, and returns those.
fn Matrix.clear_gathered(edit self, first: Panel, first_strip: Size, top: Size) -> Selection {
  pivots = @gathered_pivots(first, first_strip, top)
  panel = @part(top, @rows, pivots).as_one_strip().panel()
  solved = panel.reduced.times(@rows_of(panel, first_strip, top))
  @make_room(panel, first_strip, top)
  @clear_by(solved, pivots, first_strip, top)
  pivots
}

// From this strip on, puts the pivots' solved rows at `top`, and clears them from the rows below.
fn Matrix.clear_by(edit self, solved: Matrix, pivots: Selection, strip: Size, top: Size) {
  bottom = top + pivots.size
  @put_window(Window { strip, top, bottom }, solved)
  below = Window { strip, top: bottom, bottom: @rows }
  @add_product_in(below, @part(bottom, @rows, pivots), solved)
}

// Returns the pivot columns of the first strip, whose panel is given, and of the next ones until
// there would be more than a strip holds. The matrix stays as it is, and only a copy of each strip
// is brought up to date.
fn Matrix.gathered_pivots(self, first: Panel, first_strip: Size, top: Size) -> Selection {
  // Clearing the pivots so far would add to each row these weights of the rows that supplied them.
  var weights = @strip_below(first_strip, top).weights_to_clear(first)
  var sources = Selection.of(first.rows)
  var found: List<Selection> = [@columns_of(first_strip).at(first.pivots)]
  for strip in first_strip + 1..@strips() {
    if sources.size == weights.rows { break }
    var rest = @part(top, @rows, @columns_of(strip))
    rest.add_product(weights, rest.rows_at(sources))
    if rest.is_zero() { continue }
    panel = rest.as_one_strip().panel()
    if sources.size + panel.rows.size > strip_width(@field) { break }

    found.push(@columns_of(strip).at(panel.pivots))
    (new_weights, new_sources) =
      (rest.as_one_strip().weights_to_clear(panel), Selection.of(panel.rows))
    weights.add_product(new_weights, weights.rows_at(new_sources))
    (weights, sources) = (weights.beside(new_weights), Selection.joined([sources, new_sources]))
  }

  Selection.joined(found)
}

// Returns how much of each of the panel's rows would clear its pivots from each of the strip's.
fn Strip.weights_to_clear(self, panel: Panel) -> Matrix {
  @columns_at(panel.pivots).times(panel.reduced.columns_at(panel.pivots))
}

fn Matrix.columns_of(self, strip: Size) -> Selection {
  width = strip_width(@field)
  Selection.range(strip * width, min((strip + 1) * width, @columns))
}

// Returns the panel's rows, from this strip on.
fn Matrix.rows_of(self, panel: Panel, first_strip: Size, top: Size) -> Matrix {
  var chosen = Matrix.zero(@field, panel.rows.size, @columns_from(first_strip))
  for strip in first_strip..@strips() {
    for place, row in panel.rows {
      chosen.put_band(strip - first_strip, place, place + 1, @band(strip, top + row, top + row + 1))
    }
  }

  chosen
}

// Makes room for the panel's rows at `top`, from this strip on, by moving the other rows there to
// where those were.
fn Matrix.make_room(edit self, panel: Panel, first_strip: Size, top: Size) {
  (plane_count, moves) = (planes(@field), panel.displaced_rows())
  for strip in first_strip..@strips() {
    for (from, to) in moves {
      cell = @band(strip, top + from, top + from + 1)
      moved = [cell[0], cell[plane_count - 1]]
      prove moved[..plane_count] == cell
      @put_band(strip, top + to, top + to + 1, moved[..plane_count])
    }
  }
}

fn Panel.displaced_rows(self) -> List<(Int, Int)> {
  var is_own = List.filled(@rows.size, false), next = 0
  for row in @rows {
    if row < @rows.size { is_own[row] = true }
  }

  @rows.filter(row => row >= @rows.size).map(row => {
    while is_own[next] { next += 1 }
    next += 1
    (next - 1, row)
  })
}

// Replaces as many of the window's strips as the source has.
fn Matrix.put_window(edit self, window: Window, source: Matrix) {
  require source.field == @field, source.columns <= @columns_from(window.strip)

  for strip in 0..source.strips() {
    @put_band(window.strip + strip, window.top, window.bottom, source.band(strip, 0, source.rows))
  }
}
