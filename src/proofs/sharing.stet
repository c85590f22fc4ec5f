// Lemmas that put work on bands together.
part of matrix

// Says that the work has been done on the window's strips in `first..end`, and nowhere else.
spec fn Shape.is_edited<W: Work>(
  self,
  before: [Block],
  after: [Block],
  work: W,
  window: Window,
  first: Int,
  end: Int,
) -> Bool {
  opaque

  every row in 0..@rows, column in 0..@columns {
    @entry(after, row, column)
      == if first <= strip_of(@field, column) - window.strip < end
          and window.top <= row < window.bottom {
            work.entry(
              row - window.top,
              column - first_column(@field, window.strip),
              @entry(before, row, column),
            )
          } else {
            @entry(before, row, column)
          }
  }
}

spec fn Shape.band_of(self, blocks: [Block], window: Window, strip: Int) -> [Block] {
  (start, end) =
    (@offset(window.strip + strip, window.top), @offset(window.strip + strip, window.bottom))
  if 0 <= start <= end <= blocks.size { blocks[start..end] } else { [] }
}

proof fn band_is_ready(shape: Shape, blocks: [Block], window: Window, strip: Int) {
  require blocks.size == shape.size(),
    shape.is_packed(blocks),
    strip >= 0,
    shape.has_band(window.strip + strip, window.top, window.bottom)
  claim 0 <= shape.offset(window.strip + strip, window.top)
    and shape.offset(window.strip + strip, window.bottom) <= blocks.size
  claim shape.inside(window).may_have(shape.band_of(blocks, window, strip), strip)

  band_is_read(shape, blocks, window.strip + strip, window.top, window.bottom)
}

proof fn band_is_edited<W: Work>(
  shape: Shape,
  original: [Block],
  before: [Block],
  after: [Block],
  work: W,
  window: Window,
  first: Int,
  strip: Int,
) {
  spec own = window.strip + strip
  spec was = shape.band_of(before, window, strip)
  spec now = shape.band_of(after, window, strip)

  require before.size == shape.size(), shape.is_packed(before), work.shape() == shape.inside(window)
  require 0 <= first <= strip, shape.has_band(own, window.top, window.bottom)
  require shape.is_edited(original, before, work, window, first, strip)
  require are_same_outside(
    before,
    after,
    shape.offset(own, window.top),
    shape.offset(own, window.bottom),
  )
  require is_done(work, strip, 0, was, now)

  claim shape.is_packed(after)
  claim shape.is_edited(original, after, work, window, first, strip + 1)

  field = shape.field
  band_is_read(shape, before, own, window.top, window.bottom)
  prove every row in 0..window.bottom - window.top, at in 0..width_of(field) {
    entry_in(field, now, row, at) == work.entry(
      row,
      first_column(field, strip) + at,
      shape.entry(before, window.top + row, first_column(field, own) + at),
    )
  }

  band_is_written(shape, before, after, own, window.top, window.bottom, now)
}

// Some of a band's cells have the entries that they had in the band.
proof fn entries_of_part(field: Field, cells: [Block], start: Int, end: Int) {
  require 0 <= start <= end <= count_of(field, cells)
  claim every row in 0..end - start, at in 0..width_of(field) {
    entry_in(field, cells[blocks_for(field, start)..blocks_for(field, end)], row, at)
      == entry_in(field, cells, start + row, at)
  }

  claim every row in start..end, at in 0..width_of(field) {
    entry_in(field, cells, row, at)
      == entry_in(field, cells[blocks_for(field, start)..blocks_for(field, end)], row - start, at)
  }
}

proof fn other_rows_stay(field: Field, before: [Block], after: [Block], start: Int, end: Int) {
  require are_same_outside(before, after, blocks_for(field, start), blocks_for(field, end))
  claim every row in 0..count_of(field, after), at in 0..width_of(field) {
    start <= row < end or entry_in(field, after, row, at) == entry_in(field, before, row, at)
  }
}
