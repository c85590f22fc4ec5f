// Shares the work on a matrix's cells among cores. A *band* is some adjacent rows of one strip.
part of matrix

// The rows in `top..bottom`, from this strip to the last.
type Window { strip: Size, top: Size, bottom: Size }

inline fn Matrix.whole(self) -> Window { Window { strip: 0, top: 0, bottom: @rows } }

// Costs in this package are rough counts of processor cycles.
type Cost { of_cell: Int, of_band: Int = 0 }

// Less than this is over before another core could help.
const least_shared_cost = 30_000

// A change to every entry of a window, which can be made a band at a time. Its strips, rows and
// columns are counted from the window's corner.
trait Work {
  spec shape(self) -> Shape

  // Returns what an entry becomes. That has to keep a matrix's layout.
  spec entry(self, row: Int, column: Int, before: Int) -> Int
    claim if 0 <= before < @shape().field.order { result < @shape().field.order }
    claim if before == 0 and column >= @shape().columns { result == 0 }

  // The scratch space is empty, or as another band left it.
  pure edit_band(self, strip: Size, top: Size, edit cells: [Block], edit scratch: List<Block>)
    proved require @shape().has_room(cells, strip, top)
    claim if @shape().may_have(old cells, strip) { is_done(self, strip, top, old cells, cells) }
}

// Says that a band with this many cells starts here.
spec fn Shape.has_room(self, cells: [Block], strip: Int, top: Int) -> Bool {
  @has_band(strip, top, top + count_of(@field, cells))
    and cells.size == blocks_for(@field, count_of(@field, cells))
}

spec fn Shape.may_have(self, cells: [Block], strip: Int) -> Bool {
  fit(@field, cells, @columns_from(strip))
}

spec fn is_done<W: Work>(work: W, strip: Int, top: Int, before: [Block], after: [Block]) -> Bool {
  field = work.shape().field
  every row in 0..count_of(field, after), at in 0..width_of(field) {
    entry_in(field, after, row, at)
      == work.entry(top + row, first_column(field, strip) + at, entry_in(field, before, row, at))
  }
}

spec fn Shape.inside(self, window: Window) -> Shape {
  Shape { field: @field, rows: window.bottom - window.top, columns: @columns_from(window.strip) }
}

// Does the work on a window. The cost only decides how it's shared among cores.
fn Matrix.apply<W: Work>(edit self, work: W, window: Window, cost: Cost) {
  require window.strip <= @strips(), window.top <= window.bottom <= @rows
  proved require work.shape() == @shape().inside(window)
  claim every row in 0..@rows, column in 0..@columns {
    @entry(row, column)
      == if window.top <= row < window.bottom and column >= first_column(@field, window.strip) {
        work.entry(
          row - window.top,
          column - first_column(@field, window.strip),
          (old self).entry(row, column),
        )
      } else {
        (old self).entry(row, column)
      }
  }

  (height, strips) = (window.bottom - window.top, @strips() - window.strip)
  if height == 0 { return }
  if strips * (cost.of_band + height * cost.of_cell) < least_shared_cost {
    return @apply_alone(work, window)
  }

  // Strips are only cut to share the last few evenly among four cores, if more bands are worth it.
  is_worth_cutting = strips % 4 * height * cost.of_cell >= 4 * cost.of_band + least_shared_cost
  whole = if is_worth_cutting { strips - strips % 4 } else { strips }
  @apply_in_shares(work, window, 0, whole, height)
  @apply_in_shares(work, window, whole, strips, (strips % 4 * height).ceil_div(4))
}

fn Matrix.apply_alone<W: Work>(edit self, work: W, window: Window) {
  spec shape = (old self).shape()

  require window.strip <= @strips(), window.top <= window.bottom <= @rows
  proved require work.shape() == shape.inside(window)
  claim shape.is_edited(old @blocks, @blocks, work, window, 0, shape.strips() - window.strip)

  var scratch = List<Block>()
  for strip in 0..@strips() - window.strip {
    invariant shape.is_packed(@blocks) and @blocks.size == shape.size()
    invariant shape.is_edited(old @blocks, @blocks, work, window, 0, strip)

    start = @offset(window.strip + strip, window.top)
    end = @offset(window.strip + strip, window.bottom)
    spec before = @blocks
    proof band_is_ready(shape, before, window, strip)
    work.edit_band(strip, 0, edit @blocks[start..end], edit scratch)
    proof band_is_edited(shape, old @blocks, before, @blocks, work, window, 0, strip)
  }
}

// Gives cores the window's strips in `first..end`, this many rows at a time.
fn Matrix.apply_in_shares<W: Work>(
  edit self,
  work: W,
  window: Window,
  first: Size,
  end: Size,
  share: Size,
) {
  spec shape = (old self).shape()

  require first <= end <= @strips() - window.strip, window.top < window.bottom <= @rows
  proved require work.shape() == shape.inside(window)
  claim shape.is_edited(old @blocks, @blocks, work, window, first, end)

  (field, length) = (@field, @offset(1, 0))
  (top, bottom) = (@offset(0, window.top), @offset(0, window.bottom))
  (from, to) = (@offset(window.strip + first, 0), @offset(window.strip + end, 0))
  spec original = @blocks
  edit blocks = @blocks[..]
  prove to - from == (end - first) * length
  blocks[from..to].parallel_chunks(length, (at, edit cells) => {
    invariant shape.is_packed(blocks)
    invariant shape.is_edited(original, blocks, work, window, first, first + at / length)

    strip = first + at / length
    spec before = blocks
    prove strip < end and at == (strip - first) * length
    prove from + at == shape.offset(window.strip + strip, 0)
    proof band_is_ready(shape, original, window, strip)
    edit_in_shares(work, field, strip, edit cells[top..bottom], share)
    proof band_is_edited(shape, original, before, blocks, work, window, first, strip)
  })
}

fn edit_in_shares<W: Work>(work: W, field: Field, strip: Size, edit band: [Block], share: Size) {
  proved require work.shape().field == field, work.shape().has_room(band, strip, 0)
  claim if work.shape().may_have(old band, strip) { is_done(work, strip, 0, old band, band) }

  spec original = band
  band.parallel_chunks(share * planes(field), (at, edit cells) => {
    invariant if work.shape().may_have(original, strip) {
      every row in 0..min(at, band.size) / planes(field), place in 0..width_of(field) {
        entry_in(field, band, row, place) == work.entry(
          row,
          first_column(field, strip) + place,
          entry_in(field, original, row, place),
        )
      }
    }

    var scratch = List<Block>()
    top = at / planes(field)
    spec bottom = top + count_of(field, cells)
    spec before = band
    prove at == blocks_for(field, top) and at + cells.size == blocks_for(field, bottom)
    proof entries_of_part(field, original, top, bottom)
    prove cells == original[blocks_for(field, top)..blocks_for(field, bottom)]
    work.edit_band(strip, top, edit cells, edit scratch)
    prove cells == band[blocks_for(field, top)..blocks_for(field, bottom)]
    proof entries_of_part(field, band, top, bottom)
    proof other_rows_stay(field, before, band, top, bottom)
  })
}
