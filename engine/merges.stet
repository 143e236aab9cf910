// Works out which merged cells can be kept whole, and what each cut would do to them.

import ../widesheets { Span }
import ./cuts { Cost }
import ./ruler { Ruler }

// Whether no manual break goes through these lines, and a page has room for them. Titles are on
// every page, so only the lines in the body matter.
pub fn can_keep(ruler: Ruler, room: Int, lines: Span) -> Bool {
  start = max(lines.start, ruler.axis.titles)
  start >= lines.end or ruler.can_hold(start, lines.end, room)
}

// The cost of starting a page at each line. `whole` has the lines of the merged cells that could be
// kept whole, and `broken` has those of the rest.
pub fn cut_costs(ruler: Ruler, room: Int, whole: [Span], broken: [Span]) -> List<Cost> {
  count = ruler.axis.sizes.size
  cells = crossings(whole, count)
  pieces = crossings(pieces_to_keep(ruler, room, broken), count)
  List.filled_by(count, line => Cost { cells: cells[line], pieces: pieces[line], pages: 1 })
}

// A merged cell that's split by a manual break, or in the other direction, still shouldn't be cut
// again for no reason. This lists its pieces between manual breaks that fit on a page. Only the
// first and last are needed, since any other is a whole section, which isn't cut if it fits.
fn pieces_to_keep(ruler: Ruler, room: Int, broken: [Span]) -> List<Span> {
  var pieces = List<Span>()
  for lines in broken {
    first = Span { ..lines, end: min(lines.end, ruler.section_end(lines.start)) }
    if can_keep(ruler, room, first) { pieces.push(first) }
    if first.end == lines.end { continue }

    last = Span { ..lines, start: ruler.section_start(lines.end - 1) }
    if can_keep(ruler, room, last) { pieces.push(last) }
  }

  pieces
}

// For each of `count` lines, how many of the spans a cut just before it would go through.
fn crossings(spans: [Span], count: Size) -> List<Int> {
  var changes = List.filled(count + 1, 0)
  for span in spans {
    changes[span.start + 1] += 1
    changes[span.end] -= 1
  }

  var counts = List.filled(count + 1, 0)
  for line in 0..count { counts[line + 1] = counts[line] + changes[line + 1] }
  counts
}
