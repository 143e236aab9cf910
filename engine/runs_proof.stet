// Shows that some cuts miss a set of merged cells just when each of their runs fits on a page. None
// of this is compiled.

part of runs

// Each line after `start` and before `end` is in the same run as the one before it.
spec fn are_tied(earlier: [Int], start: Int, end: Int) -> Bool {
  0 <= start and end <= earlier.size and every line in start + 1..end { earlier[line] != line }
}

spec fn are_runs(earlier: [Int], ends: [Int]) -> Bool {
  earlier.size == ends.size
    and (every line in 0..earlier.size {
      earlier[line] <= line and are_tied(earlier, earlier[line], line + 1)
    })
    and every line in 0..earlier.size {
      if earlier[line] == line {
        end = ends[line]
        line < end and are_tied(earlier, line, end) and (end == earlier.size or earlier[end] == end)
      }
    }
}

spec fn have_same_runs(first: [Int], second: [Int]) -> Bool {
  first.size == second.size
    and every line in 0..first.size { (first[line] == line) == (second[line] == line) }
}

// A cut just before this line would go through one of the merged cells, or part the titles from the
// first visible line after them.
spec fn is_inside(lead: Span, merged: [Span], line: Int) -> Bool {
  opaque
  lead.start < line <= lead.end or any lines in merged { lines.start < line < lines.end }
}

spec fn is_run(lead: Span, merged: [Span], start: Int, end: Int) -> Bool {
  every line in start + 1..end { is_inside(lead, merged, line) }
}

spec fn runs_fit(axis: Axis, merged: [Span], room: Int) -> Bool {
  axis.holds(axis.extent().start, axis.extent().start, room)
    and every start in axis.extent().start..axis.extent().end {
      every end in start + 1..=axis.extent().end {
        if is_run(axis.lead(), merged, start, end) { axis.holds(start, end, room) }
      }
    }
}

proof fn inside_one_more(lead: Span, merged: [Span], lines: Span) {
  claim every line: Int {
    is_inside(lead, merged + [lines], line)
      == (is_inside(lead, merged, line) or lines.start < line < lines.end)
  }
}

// The lines from `first` up to `end` are the run that `lines` would make.
proof fn only_the_new_run_matters(
  axis: Axis,
  merged: [Span],
  lines: Span,
  first: Int,
  end: Int,
  room: Int,
) {
  require runs_fit(axis, merged, room) and is_run(axis.lead(), merged + [lines], first, end)
  require 0
    <= axis.extent().start
    <= first
    <= max(lines.start, axis.extent().start)
    < lines.end
    <= end
    <= axis.extent().end
  require first == axis.extent().start or not is_inside(axis.lead(), merged, first)
  require end == axis.extent().end or not is_inside(axis.lead(), merged, end)
  claim runs_fit(axis, merged + [lines], room) == axis.holds(first, end, room)

  inside_one_more(axis.lead(), merged, lines)
}

// Cuts the lines from `start` up to `end` wherever no merged cell is in the way.
spec fn cut_between_runs(lead: Span, merged: [Span], start: Size, end: Size) -> [Span] {
  claim if start <= end {
    tiles(result, start, end)
      and result.size <= max(end - start, 1)
      and (every span in result { is_run(lead, merged, span.start, span.end) })
      and every i in 1..result.size { not is_inside(lead, merged, result[i].start) }
  }

  if end <= start + 1 { return [Span { start, end }] }
  before = cut_between_runs(lead, merged, start, end - 1)
  last = before.size - 1
  if is_inside(lead, merged, end - 1) {
    before.with_item_at(last, Span { ..before[last], end })
  } else {
    before + [Span { start: end - 1, end }]
  }
}

proof fn can_miss_if_runs_fit(axis: Axis, merged: [Span], room: Int) {
  require axis.is_valid()
  claim axis.can_miss(merged, room) == runs_fit(axis, merged, room)

  spans = cut_between_runs(axis.lead(), merged, axis.extent().start, axis.extent().end)
  prove if runs_fit(axis, merged, room) { axis.can_be_cut(spans, room) and misses(spans, merged) }
  prove every other: List<Span> {
    if axis.can_be_cut(other, room) and misses(other, merged) { runs_fit(axis, merged, room) }
  } by {
    prove every start in axis.extent().start..axis.extent().end {
      every end in start + 1..=axis.extent().end {
        if is_run(axis.lead(), merged, start, end) { axis.holds(start, end, room) }
      }
    } by {
      prove every i in 1..other.size { not (start < other[i].start < end) }

      // No cut goes through the run, so it's on one page.
      widesheets.uncut_lines_fit(axis, other, room, Span { start, end })
    }
  }
}
