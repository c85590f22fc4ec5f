// Reduces a matrix in place, a strip at a time. Each strip's pivots are found from that strip alone
// (see panel.stet), and one tall product then clears them from the other rows. Tall products make
// the best use of tables and of cores.
part of matrix

// Returns the reduced row echelon form, without its rows of zeros.
pub fn Matrix.echelon_form(self) -> Matrix { Subspace.of(self).basis() }

pub fn Matrix.rank(self) -> Size {
  var work = copy self
  work.clear_below().sum(pivots => pivots.size)
}

// Returns a basis, as rows, of the vectors `v` for which `v * self` is zero.
pub fn Matrix.null_space(self) -> Matrix { Subspace.of(@transposed()).annihilator().basis() }

// Returns none if the matrix is singular or isn't square.
pub fn Matrix.inverse(self) -> Matrix? {
  if @columns != @rows { return none }

  // This is Gauss-Jordan elimination, with the inverse taking the place of each strip that's
  // cleared.
  var work = copy self, order = List.filled_by(@rows, row => row), top = 0
  for strip in 0..@strips() {
    panel = work.panel(strip, top)
    columns = @columns_of(strip)
    if panel.pivots.size < columns.size { return none }
    window = Window { strip: 0, top, bottom: top + columns.size }

    raised = panel.rows.map(row => order[top + row])
    for (from, to) in panel.displaced_rows() { order[top + to] = order[top + from] }
    order[top..window.bottom].copy_from(raised)

    var chosen = work.rows_of(panel, 0, top)
    work.make_room(panel, 0, top)
    chosen.clear_band(strip, 0, columns.size)
    var solved = panel.reduced.times(chosen)
    solved.put_window(Window { strip, top: 0, bottom: columns.size }, panel.reduced)

    work.clear_band(strip, top, window.bottom)
    factors = work.columns_at(columns)
    work.clear_band(strip, 0, @rows)
    work.add_product(factors, solved)
    solved.negate()
    work.put_window(window, solved)
    top = window.bottom
  }

  // Reordering a matrix's rows reorders its inverse's columns.
  if order.is_sorted() { return work }
  var places = List.filled(@rows, 0)
  for place, row in order { places[row] = place }
  work.columns_at(Selection.of(places))
}

// Returns the pivots of the reduced row echelon form, and minus its other columns.
internal fn Matrix.reduce(take self) -> (Selection, Matrix) {
  found = @clear_below()
  pivots = Selection.joined(found)
  var images = @part(0, pivots.size, pivots.complement(@columns)), bottom = pivots.size
  for own in reverse found {
    top = bottom - own.size
    if top == 0 or images.columns == 0 { break }
    solved = images.row_range(top, bottom)
    images.add_product_in(Window { strip: 0, top: 0, bottom: top }, @part(0, top, own), solved)
    bottom = top
  }

  (pivots, images)
}

// Leaves a row for each pivot at the top, which is minus a row of an echelon form, except in its
// own strip's pivot columns. Returns the pivot columns of each strip that has any.
fn Matrix.clear_below(edit self) -> List<Selection> {
  var found = List<Selection>(), top = 0
  for strip in 0..@strips() {
    if block.are_zero(@band(strip, top, @rows)) { continue }
    panel = @panel(strip, top)
    (pivots, bottom) = (@columns_of(strip).at(panel.pivots), top + panel.pivots.size)
    if strip + 1 < @strips() {
      solved = panel.reduced.columns_at(panel.pivots).times(@rows_of(panel, strip + 1, top))
      @make_room(panel, strip, top)
      @put_window(Window { strip: strip + 1, top, bottom }, solved)
      below = Window { strip: strip + 1, top: bottom, bottom: @rows }
      @add_product_in(below, @part(bottom, @rows, pivots), solved)
    }

    @put_window(Window { strip, top, bottom }, panel.reduced)
    @clear_band(strip, bottom, @rows)
    found.push(pivots)
    top = bottom
  }

  found
}

fn Matrix.columns_of(self, strip: Size) -> Selection {
  width = 8 * word_width(@field)
  Selection.range(strip * width, min((strip + 1) * width, @columns))
}

// Returns the panel's rows, from this strip on.
fn Matrix.rows_of(self, panel: Panel, first_strip: Size, top: Size) -> Matrix {
  var chosen = Matrix.zero(@field, panel.rows.size, @columns_from(first_strip))
  for strip in first_strip..@strips() {
    for place, row in panel.rows {
      chosen.put_band(strip - first_strip, place, place + 1, @band(strip, top + row, top + row + 1))
    }
  }

  chosen
}

// Makes room for the panel's rows at `top`, from this strip on, by moving the other rows there to
// where those were.
fn Matrix.make_room(edit self, panel: Panel, first_strip: Size, top: Size) {
  (depth, moves) = (planes(@field), panel.displaced_rows())
  for strip in first_strip..@strips() {
    for (from, to) in moves {
      cell = @band(strip, top + from, top + from + 1)
      moved = [cell[0], cell[depth - 1]]
      prove moved[..depth] == cell
      @put_band(strip, top + to, top + to + 1, moved[..depth])
    }
  }
}

fn Panel.displaced_rows(self) -> List<(Int, Int)> {
  var is_own = List.filled(@rows.size, false), next = 0
  for row in @rows {
    if row < @rows.size { is_own[row] = true }
  }

  @rows.filter(row => row >= @rows.size).map(row => {
    while is_own[next] { next += 1 }
    next += 1
    (next - 1, row)
  })
}

// Replaces as many of the window's strips as the source has.
fn Matrix.put_window(edit self, window: Window, source: Matrix) {
  require source.field == @field, source.columns <= @columns_from(window.strip)

  for strip in 0..source.strips() {
    @put_band(window.strip + strip, window.top, window.bottom, source.band(strip, 0, source.rows))
  }
}
