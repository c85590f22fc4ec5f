// Lists of row or column indexes, kept as runs. Pivot columns mostly come in a few long runs, which
// can be moved a block at a time.

// The indexes `start..start + count`, the first of which is at `place` in the list.
pub data Run { start: Size, place: Size, count: Size }

pub type Selection { pub readonly runs: List<Run> = [], pub readonly size: Size = 0 }

Selection is Equal

pub fn Selection.of(indexes: [Int]) -> Selection {
  var selection = Selection {}
  for index in indexes { selection.push(index, 1) }
  selection
}

pub fn Selection.range(start: Size, end: Size) -> Selection {
  var selection = Selection {}
  selection.push(start, end - start)
  selection
}

pub fn Selection.joined(parts: [Selection]) -> Selection {
  var selection = Selection {}
  for part in parts {
    for run in part.runs { selection.push(run.start, run.count) }
  }

  selection
}

fn Selection.push(edit self, start: Size, count: Size) {
  if count == 0 { return }
  if edit @runs.last() is some(last) and last.start + last.count == start {
    last.count += count
  } else {
    @runs.push(Run { start, place: @size, count })
  }

  @size += count
}

// The rest of this file is for selections whose indexes increase.

// Returns the other indexes below `total`.
pub fn Selection.complement(self, total: Size) -> Selection {
  var others = Selection {}, next = 0
  for run in @runs {
    others.push(next, run.start - next)
    next = run.start + run.count
  }

  others.push(next, total - next)
  others
}

// Returns the indexes that are at these places in the list.
pub fn Selection.at(self, places: Selection) -> Selection {
  var picked = Selection {}, current = 0
  for wanted in places.runs {
    end = wanted.start + wanted.count
    var place = wanted.start
    while place < end {
      while @runs[current].place + @runs[current].count <= place { current += 1 }
      run = @runs[current]
      count = min(end, run.place + run.count) - place
      picked.push(run.start + place - run.place, count)
      place += count
    }
  }

  picked
}

// Returns where some of the list's indexes are in it. This undoes `at`.
pub fn Selection.places_of(self, indexes: Selection) -> Selection {
  var places = Selection {}, current = 0
  for wanted in indexes.runs {
    while @runs[current].start + @runs[current].count <= wanted.start { current += 1 }
    places.push(@runs[current].place + wanted.start - @runs[current].start, wanted.count)
  }

  places
}
