// Lists of row or column indexes, kept as runs. Pivot columns mostly come in a few long runs, which
// can be moved a block at a time.

// The indexes `start..start + count`, the first of which is at `place` in the list.
pub data Run { start: Size, place: Size, count: Size }

pub type Selection { pub readonly runs: List<Run> = [], pub readonly size: Size = 0 }
  // The runs fill the list, in order.
  claim @size == end_of(@runs, @runs.size)
  claim every index, run in @runs {
    run.place == end_of(@runs, index) and run.place + run.count <= @size
  }
  claim are_in_order(@runs)

Selection is Equal

pub fn Selection.of(indexes: [Int]) -> Selection {
  var selection = Selection {}
  for index in indexes { selection.push(index, 1) }
  selection
}

pub fn Selection.range(start: Size, end: Size) -> Selection {
  claim result.size == end - start
  claim every place in 0..result.size { index_at(result.runs, place) == start + place }

  var selection = Selection {}
  selection.push(start, end - start)
  selection
}

pub fn Selection.joined(parts: [Selection]) -> Selection {
  var selection = Selection {}
  for part in parts {
    for run in part.runs { selection.push(run.start, run.count) }
  }

  selection
}

fn Selection.push(edit self, start: Size, count: Size) {
  claim @size == old @size + count
  claim every place in old @size..@size { index_at(@runs, place) == start + place - old @size }

  if count == 0 { return }
  if edit @runs.last() is some(last) and last.start + last.count == start {
    last.count += count
  } else {
    @runs.push(Run { start, place: @size, count })
  }

  @size += count
}

// The rest of this file is for selections whose indexes increase.

// Returns the runs that take each place back to its index, which has to be below `total`.
pub fn Selection.runs_back(self, total: Size) -> List<Run> {
  claim are_in_order(result) and every run in result { run.place + run.count <= total }

  var back = List<Run>(), end = 0
  back.reserve_exact(@runs.size)
  for run in @runs {
    invariant are_in_order(back) and every earlier in back { earlier.place + earlier.count <= end }

    if run.start < end { panic("the indexes have to increase") }
    back.push(Run { ..run, start: run.place, place: run.start })
    end = run.start + run.count
  }

  if end > total { panic("an index is too large") }
  back
}

// Returns the other indexes below `total`.
pub fn Selection.complement(self, total: Size) -> Selection {
  var others = Selection {}, next = 0
  for run in @runs {
    others.push(next, run.start - next)
    next = run.start + run.count
  }

  others.push(next, total - next)
  others
}

// Returns the indexes that are at these places in the list.
pub fn Selection.at(self, places: Selection) -> Selection {
  var picked = Selection {}, current = 0
  for wanted in places.runs {
    end = wanted.start + wanted.count
    var place = wanted.start
    while place < end {
      while @runs[current].place + @runs[current].count <= place { current += 1 }
      run = @runs[current]
      count = min(end, run.place + run.count) - place
      picked.push(run.start + place - run.place, count)
      place += count
    }
  }

  picked
}

// Returns where some of the list's indexes are in it. This undoes `at`.
pub fn Selection.places_of(self, indexes: Selection) -> Selection {
  var places = Selection {}, current = 0
  for wanted in indexes.runs {
    while @runs[current].start + @runs[current].count <= wanted.start { current += 1 }
    places.push(@runs[current].place + wanted.start - @runs[current].start, wanted.count)
  }

  places
}

// The claims are written in terms of these definitions, which are never compiled.

// Returns the index at a place in the list, or -1 if no run has that place.
pub spec fn index_at(runs: [Run], place: Int) -> Int { index_among(runs, runs.size, place) }

// The same, of the first `count` runs.
pub spec fn index_among(runs: [Run], count: Int, place: Int) -> Int {
  decreases count
  claim result >= -1
  claim result == -1 or any run in runs { run.place <= place < run.place + run.count }

  if count <= 0 or count > runs.size { return -1 }
  run = runs[count - 1]
  if run.place <= place < run.place + run.count {
    run.start + place - run.place
  } else {
    index_among(runs, count - 1, place)
  }
}

// Returns the place after the first `count` runs.
pub spec fn end_of(runs: [Run], count: Int) -> Int {
  if 0 < count <= runs.size { runs[count - 1].place + runs[count - 1].count } else { 0 }
}

pub spec fn are_in_order(runs: [Run]) -> Bool {
  every later in 0..runs.size, earlier in 0..later {
    runs[earlier].place + runs[earlier].count <= runs[later].place
  }
}

pub proof fn indexes_of_run(runs: [Run], index: Int, count: Int) {
  require are_in_order(runs), 0 <= index < count <= runs.size
  claim every place in runs[index].place..runs[index].place + runs[index].count {
    index_among(runs, count, place) == runs[index].start + place - runs[index].place
  }

  if index < count - 1 { indexes_of_run(runs, index, count - 1) }
}
