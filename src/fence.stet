// The ink around a stroke that isn't within its reach. fencing.stet decides which ink that is.

import ./patches { Run }

// The runs are measured from the corner of the stroke's letter. They're in the picture's order, and
// don't overlap.
pub type Fence { runs: List<Run> = [] }

pub fn Fence.new() -> Fence { Fence {} }

// Returns the runs that have a pixel in the columns first..end of a row.
pub fn Fence.runs_in(self, y: Int, first: Int, end: Int) -> [Run] {
  rest = @runs[@runs.partition_point(run => (run.y, run.end) <= (y, first))..]
  rest[..rest.partition_point(run => (run.y, run.first) < (y, end))]
}

// The added runs may be in any order, and may overlap those that it has.
pub fn Fence.extended(self, added: [Run]) -> Fence {
  var all = @runs + added, runs = List<Run>()
  all.sort_by(run => (run.y, run.first))
  for run in all {
    if edit runs.last() is some(last) and last.y == run.y and last.end >= run.first {
      last.end = max(last.end, run.end)
    } else {
      runs.push(run)
    }
  }

  Fence { runs }
}
