// Merged cells that are kept whole tie their lines together into runs, and each run has to be on
// one page. This tracks the runs in one direction, as a union-find, while cells are added.

part runs_proof

import ../widesheets { Axis, Span, misses, tiles }
import ./ruler { Ruler }

pub type Runs {
  // The extent's first line. Those before it are on every page or on none, so they're never tied.
  pub readonly start: Size,
  // The titles, and the hidden lines after them, are always tied to the next line.
  pub readonly lead: ProofOnly<Span>,
  // For each line, an earlier one in its run, or the line itself if it's the first.
  earlier: List<Int>,
  // For the first line of each run, where that run ends.
  ends: List<Int>,
  // The lines of the merged cells that have been added.
  pub readonly merged: ProofOnly<List<Span>> = proof_only([]),
}
  claim are_runs(@earlier, @ends)
  claim every line in 0..@earlier.size {
    (@earlier[line] != line) == (line > @start and is_inside(@lead, @merged, line))
  }

pub spec fn Runs.is_for(self, axis: Axis) -> Bool {
  @lead == axis.lead() and @start == axis.extent().start and @earlier.size == axis.extent().end
}

// At first, each line is a run by itself, unless the titles tie it.
pub fn Runs.new(ruler: Ruler) -> Runs {
  claim result.is_for(ruler.axis) and result.merged.is_empty()

  count = ruler.extent.end
  first = max(ruler.lead.start, ruler.extent.start)
  last = max(ruler.lead.end, first)
  Runs {
    start: ruler.extent.start,
    lead: proof_only(ruler.lead),
    earlier: List.filled_by(count, line => if first < line <= last { first } else { line }),
    ends: List.filled_by(count, line => if line == first { last + 1 } else { line + 1 }),
  }
}

// Whether the run that these lines would make, with those that they're tied to, fits on a page.
pub fn Runs.can_tie(edit self, ruler: Ruler, room: Int, lines: Span) -> Bool {
  proved require @is_for(ruler.axis) and ruler.axis.can_miss(@merged, room)
  claim @is_for(ruler.axis) and @merged == old @merged
  claim result == ruler.axis.can_miss(@merged + [lines], room)

  proof can_miss_if_runs_fit(ruler.axis, @merged, room)

  // So the answer comes down to whether each run still fits.
  proof can_miss_if_runs_fit(ruler.axis, @merged + [lines], room)
  proof inside_one_more(@lead, @merged, lines)

  start = max(lines.start, @start)
  if start >= lines.end { return true }

  first = @first_in_run(start)
  last = @first_in_run(lines.end - 1)
  proof only_the_new_run_matters(ruler.axis, @merged, lines, first, @ends[last], room)
  ruler.can_hold(first, @ends[last], room)
}

// Puts the body lines of a span in one run.
pub fn Runs.tie(edit self, lines: Span) {
  claim @start == old @start and @lead == old @lead and @earlier.size == old @earlier.size
  claim @merged == old @merged + [lines]

  start = max(lines.start, @start)
  if start < lines.end {
    first = @first_in_run(start)
    spec before = @earlier
    while @ends[first] < lines.end {
      // The lines are still divided into runs, and `first` still begins one.
      invariant are_runs(@earlier, @ends)
        and @earlier.size == before.size
        and @earlier[first] == first

      // The only lines that have been tied since are those of the span that the run has reached.
      invariant every line in 0..before.size {
        (@earlier[line] != line)
          == (before[line] != line or start < line < min(@ends[first], lines.end))
      }

      decreases @ends.size - @ends[first]

      next = @ends[first]
      @earlier[next] = first
      @ends[first] = @ends[next]
    }
  }

  @merged = proof_only(@merged + [lines])
}

// Shortens the path as it goes, so that a long run isn't walked again and again.
fn Runs.first_in_run(edit self, line: Int) -> Int {
  require 0 <= line < @earlier.size
  claim identical(self, Runs { ..old self, earlier: @earlier })
    and have_same_runs(@earlier, old @earlier)
  claim 0 <= result <= line and @earlier[result] == result and are_tied(@earlier, result, line + 1)

  var at = line
  while @earlier[at] != at {
    decreases at

    @earlier[at] = @earlier[@earlier[at]]
    at = @earlier[at]
  }

  at
}
