// Shares the work on a matrix's cells among cores. A *band* is some adjacent rows of one strip.
part of matrix

// The rows in `top..bottom`, from this strip to the last.
type Window { strip: Size, top: Size, bottom: Size }

inline fn Matrix.whole(self) -> Window { Window { strip: 0, top: 0, bottom: @rows } }

// Costs in this package are rough counts of processor cycles.
type Cost { of_cell: Int, of_band: Int = 0 }

// Less than this is over before another core could help.
const least_shared_cost = 30_000

// Calls `work` on bands that make up the window. It's given the band's strip and first row, counted
// from the window's corner, its cells, and scratch space that's empty or as `work` last left it.
fn Matrix.edit_bands(
  edit self,
  window: Window,
  cost: Cost,
  work: pure fn(Int, Int, edit [Block], edit List<Block>),
) {
  (height, strips) = (window.bottom - window.top, @strips() - window.strip)
  if height == 0 { return }
  if strips * (cost.of_band + height * cost.of_cell) < least_shared_cost {
    var scratch = List<Block>()
    for strip in 0..strips {
      (start, end) =
        (@offset(window.strip + strip, window.top), @offset(window.strip + strip, window.bottom))
      work(strip, 0, edit @blocks[start..end], edit scratch)
    }

    return
  }

  // Strips are only cut to share the last few evenly among four cores, if more bands are worth it.
  is_worth_cutting = strips % 4 * height * cost.of_cell >= 4 * cost.of_band + least_shared_cost
  whole = if is_worth_cutting { strips - strips % 4 } else { strips }
  depth = planes(@field)
  (length, top, bottom) = (@rows * depth, window.top * depth, window.bottom * depth)
  edit blocks = @blocks[window.strip * length..]
  blocks[..whole * length].parallel_chunks(length, (at, edit strip) => {
    var scratch = List<Block>()
    work(at / length, 0, edit strip[top..bottom], edit scratch)
  })

  share = (strips % 4 * height).ceil_div(4) * depth
  blocks[whole * length..].parallel_chunks(length, (at, edit strip) => {
    strip[top..bottom].parallel_chunks(share, (first, edit cells) => {
      var scratch = List<Block>()
      work(whole + at / length, first / depth, edit cells, edit scratch)
    })
  })
}
