// Works out which merged cells can be kept whole, and what each cut would do to them.

import ../widesheets { Axis, Span, crossed, harm }
import ./cuts { Cost, cost_at, cost_of }
import ./ruler { Ruler }

// Whether no manual break goes through these lines, and a page has room for them. Titles are on
// every page, so only the lines in the body matter.
pub fn can_keep(ruler: Ruler, room: Int, lines: Span) -> Bool {
  claim result == ruler.axis.could_keep(lines, room)

  start = max(lines.start, ruler.axis.titles)
  start >= lines.end or ruler.can_hold(start, lines.end, room)
}

// The lines of a table's merged cells, in one direction.
pub data Merged {
  // The cells that have been chosen to stay whole. They're among the keepable ones too.
  kept: List<Span>,
  // The cells that could each be whole, if no others were in the way.
  keepable: List<Span>,
  // The cells that are too large for a page, or have a manual break through them.
  broken: List<Span>,
}

// The cost of starting a page at each line.
pub fn cut_costs(ruler: Ruler, room: Int, merged: Merged) -> List<Cost> {
  proved require every lines in merged.kept { 0 <= lines.start < lines.end }
  proved require every lines in merged.keepable { 0 <= lines.start < lines.end }
  claim result.size == ruler.axis.sizes.size
  claim every line, cost in result {
    cost.kept == crossed(merged.kept, line) and cost.cells == crossed(merged.keepable, line)
  }

  count = ruler.axis.sizes.size
  kept = crossings(merged.kept, count)
  cells = crossings(merged.keepable, count)
  pieces = crossings(pieces_to_keep(ruler, room, merged.broken), count)
  List.filled_by(count, line => Cost {
    kept: kept[line],
    cells: cells[line],
    pieces: pieces[line],
    pages: 1,
  })
}

// A merged cell that's split by a manual break, or in the other direction, still shouldn't be cut
// again for no reason. This lists its pieces between manual breaks that fit on a page. Only the
// first and last are needed, since any other is a whole section, which isn't cut if it fits.
fn pieces_to_keep(ruler: Ruler, room: Int, broken: [Span]) -> List<Span> {
  var pieces = List<Span>()
  for lines in broken {
    first = Span { ..lines, end: min(lines.end, ruler.section_end(lines.start)) }
    if can_keep(ruler, room, first) { pieces.push(first) }
    if first.end == lines.end { continue }

    last = Span { ..lines, start: ruler.section_start(lines.end - 1) }
    if can_keep(ruler, room, last) { pieces.push(last) }
  }

  pieces
}

// For each of `count` lines, how many of the spans a cut just before it would go through.
fn crossings(spans: [Span], count: Size) -> List<Int> {
  claim if every span in spans { 0 <= span.start < span.end } {
    every line in 0..count { result[line] == crossed(spans, line) }
  }

  // At first each has only its difference from the one before.
  var counts = List.filled(count + 1, 0)
  for done, span in spans {
    invariant if every each in spans { each.start < each.end } {
      every line in 1..=count {
        counts[line] == crossed(spans[..done], line) - crossed(spans[..done], line - 1)
      }
    }

    counts[span.start + 1] += 1
    counts[span.end] -= 1
  }

  for line in 0..count {
    invariant if every span in spans { 0 <= span.start < span.end } {
      (every done in 0..=line { counts[done] == crossed(spans, done) })
        and every later in line + 1..=count {
          counts[later] == crossed(spans, later) - crossed(spans, later - 1)
        }
    }

    counts[line + 1] += counts[line]
  }

  counts
}

// The cost of a way to cut is its harm, plus what the first page costs, which is always the same.
pub proof fn cost_is_harm(axis: Axis, room: Int, merged: Merged, costs: [Cost], spans: [Span]) {
  require axis.titles >= 0 and axis.can_be_cut(spans, room) and costs.size == axis.sizes.size
  require every line, cost in costs {
    cost.kept == crossed(merged.kept, line) and cost.cells == crossed(merged.keepable, line)
  }

  spec first = cost_at(costs, axis.titles)
  claim cost_of(spans, costs).kept == first.kept + harm(spans, merged.kept)
  claim cost_of(spans, costs).cells == first.cells + harm(spans, merged.keepable)
}
