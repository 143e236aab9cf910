// Merged cells that are kept whole tie their lines together into runs, and each run has to be on
// one page. This tracks the runs in one direction, as a union-find, while cells are added.

import ../widesheets { Span }
import ./ruler { Ruler }

pub type Runs {
  // For each line, an earlier one in its run, or the line itself if it's the first.
  earlier: List<Int>,
  // For the first line of each run, where that run ends.
  ends: List<Int>,
}

// At first, each line is a run by itself.
pub fn Runs.new(count: Size) -> Runs {
  Runs {
    earlier: List.filled_by(count, line => line),
    ends: List.filled_by(count, line => line + 1),
  }
}

// Whether the run that these lines would make, with those that they're tied to, fits on a page.
pub fn Runs.can_tie(edit self, ruler: Ruler, room: Int, lines: Span) -> Bool {
  start = max(lines.start, ruler.axis.titles)
  if start >= lines.end { return true }

  first = @first_in_run(start)
  last = @first_in_run(lines.end - 1)
  ruler.can_hold(first, @ends[last], room)
}

// Puts the body lines of a span in one run. Titles are on every page, so they're never tied.
pub fn Runs.tie(edit self, ruler: Ruler, lines: Span) {
  start = max(lines.start, ruler.axis.titles)
  if start >= lines.end { return }

  first = @first_in_run(start)
  while @ends[first] < lines.end {
    next = @ends[first]
    @earlier[next] = first
    @ends[first] = @ends[next]
  }
}

// Shortens the path as it goes, so that a long run isn't walked again and again.
fn Runs.first_in_run(edit self, line: Int) -> Int {
  var at = line
  while @earlier[at] != at {
    @earlier[at] = @earlier[@earlier[at]]
    at = @earlier[at]
  }

  at
}
