// What the search does about thin cuts.
import ./leads { Source, is_thin }

// What the cuts on the way to a piece say about how to search it. The default is for no cuts.
pub data History {
  // What the last cut called for, which its sides are likely to as well.
  source: Source = :sum,
  // How many of the last cuts in a row took off only a thin side.
  thin_cuts: Size = 0,
}

// Returns the history of the side that's left once a cut has taken off the other.
pub fn History.after_cut(self, source: Source, taken_off: Size, whole: Size) -> History {
  History { source, thin_cuts: if is_thin(taken_off, whole) { @thin_cuts + 1 } else { 0 } }
}

// Returns how many attempts may look for eigenvectors before the search turns to orbits.
// Eigenvectors only nibble at some representations, such as a cyclic group's.
pub fn History.quick_attempts(self) -> Int {
  if @source is :orbit { return 0 }
  match @thin_cuts {
    0 => 6
    1 => 2
    else => 0
  }
}

// Orbits only nibble at others: they have one vector from all the copies of a piece, where a null
// space has every copy. So once orbits have made a thin cut too, the two take turns.
pub fn History.is_turn_of_null_space(self) -> Bool { @thin_cuts >= 3 and @thin_cuts % 2 == 1 }
