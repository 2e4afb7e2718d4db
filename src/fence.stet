// The ink around a stroke that isn't within its reach. fencing.stet decides which ink that is.

import ./patches { Run }

// The runs are measured from the corner of the stroke's letter. They're in the picture's order, and
// don't overlap.
pub type Fence { pub readonly runs: List<Run> }

// These runs may be in any order, and may overlap.
pub fn Fence.new(take runs: List<Run>) -> Fence {
  runs.sort_by(run => (run.y, run.first))
  var merged = List<Run>()
  for run in runs {
    if edit merged.last() is some(last) and last.y == run.y and last.end >= run.first {
      last.end = max(last.end, run.end)
    } else {
      merged.push(run)
    }
  }

  Fence { runs: merged }
}

// Returns the runs that have a pixel in the columns first..end of a row.
pub fn Fence.runs_in(self, y: Int, first: Int, end: Int) -> [Run] {
  rest = @runs[@runs.partition_point(run => (run.y, run.end) <= (y, first))..]
  rest[..rest.partition_point(run => (run.y, run.first) < (y, end))]
}
