// Works out which merged cells can be kept whole, and what each cut would do to them.

import ../widesheets { Axis, Span, crossed, harm, harm_by_cell, misses, times_cut }
import ./cuts { Cost, cost_at, cost_of }
import ./ruler { Ruler }

// Whether no manual break goes through these lines, and a page has room for them. Titles are
// repeated, so only the body lines matter. But titles that are merged with the heading have
// to be on its page, and so does the first visible line after them.
pub fn can_keep(ruler: Ruler, room: Int, lines: Span) -> Bool {
  claim if lines.end <= ruler.extent.end { result == ruler.axis.could_keep(lines, room) }

  start = max(lines.start, ruler.extent.start)
  end = if start < ruler.titles.start < lines.end {
    max(lines.end, ruler.lead.end + 1)
  } else {
    lines.end
  }

  start >= end or ruler.can_hold(start, end, room)
}

// The lines of a table's merged cells that the cuts in one direction should spare.
pub data LinesToSpare {
  // The cells that have been chosen to stay whole. They're among the keepable ones too.
  kept: List<Span>,
  // The cells that could each be whole, if no others were in the way.
  keepable: List<Span>,
  // The pieces to keep of the other cells, which are too large or have a manual break through them.
  pieces: List<Span>,
  // The lines of every merged cell, whether or not they're worth sparing.
  cell_lines: ProofOnly<List<Span>>,
}

pub spec fn LinesToSpare.all(self) -> [Span] { @kept + @keepable + @pieces }

// The cells are among the ruler's lines, and all that's to be spared is a piece of one of them.
pub spec fn LinesToSpare.is_for(self, ruler: Ruler, room: Int) -> Bool {
  (every lines in @cell_lines { ruler.reaches(lines) })
    and every piece in @all() { ruler.axis.is_piece(piece, @cell_lines, room) }
}

// The spans are a way to cut the extent that misses the kept cells.
pub spec fn LinesToSpare.allows(self, axis: Axis, room: Int, spans: [Span]) -> Bool {
  axis.can_be_cut(spans, room) and misses(spans, @kept)
}

pub spec fn LinesToSpare.can_take(self, axis: Axis, room: Int, most: Int) -> Bool {
  any spans: List<Span> { @allows(axis, room, spans) and spans.size <= most }
}

// The usual preferences: fewer cuts through keepable cells, then through pieces, then fewer pages.
pub spec fn LinesToSpare.prefers(self, spans: [Span], other: [Span]) -> Bool {
  if harm(spans, @keepable) != harm(other, @keepable) {
    return harm(spans, @keepable) < harm(other, @keepable)
  }

  if harm(spans, @pieces) != harm(other, @pieces) {
    return harm(spans, @pieces) < harm(other, @pieces)
  }

  spans.size < other.size
}

// Of the ways that are allowed and have at most `most` spans, none is preferred to this one.
pub spec fn LinesToSpare.is_best(self, axis: Axis, room: Int, spans: [Span], most: Int) -> Bool {
  @allows(axis, room, spans) and spans.size <= most and every other: List<Span> {
    if @allows(axis, room, other) and other.size <= most { not @prefers(other, spans) }
  }
}

// What the cuts spare first, after the kept cells: the other merged cells, or pages.
pub type Priority = merges | pages

// The cost of starting a page at each of `count` lines.
pub fn cut_costs(count: Size, to_spare: LinesToSpare, priority: Priority) -> List<Cost> {
  proved require every lines in to_spare.all() { 0 <= lines.start < lines.end }
  claim result.size == count and are_costs(result, to_spare, priority)

  kept = crossings(to_spare.kept, count)
  cells = crossings(to_spare.keepable, count)
  pieces = crossings(to_spare.pieces, count)
  List.filled_by(count, line => Cost {
    kept: kept[line],
    scarce_pages: Int(priority == :pages),
    cells: cells[line],
    pieces: pieces[line],
    pages: 1,
  })
}

// A merged cell that's split by a manual break, or in the other direction, still shouldn't be cut
// again for no reason. This lists its pieces between manual breaks that fit on a page. Only the
// first and last are needed, since any other is a whole section, which isn't cut if it fits.
pub fn pieces_to_keep(ruler: Ruler, room: Int, broken: [Span]) -> List<Span> {
  proved require every lines in broken { 0 <= lines.start < lines.end <= ruler.extent.end }
  claim every piece in result { ruler.axis.is_piece(piece, broken, room) }
  claim every lines in broken { has_last_piece(ruler.axis, room, result, lines) }

  var pieces = List<Span>()
  for done, lines in broken {
    invariant every i in 0..done { has_last_piece(ruler.axis, room, pieces, broken[i]) }

    first = Span { ..lines, end: min(lines.end, ruler.section_end(lines.start)) }
    if can_keep(ruler, room, first) { pieces.push(first) }
    if first.end == lines.end { continue }

    last = Span { ..lines, start: ruler.section_start(lines.end - 1) }
    if can_keep(ruler, room, last) { pieces.push(last) }
  }

  pieces
}

// If the lines after a merged cell's last manual break fit on a page, they're among the pieces.
spec fn has_last_piece(axis: Axis, room: Int, pieces: [Span], lines: Span) -> Bool {
  every piece: Span {
    if axis.is_part(piece, lines) and piece.end == lines.end and axis.could_keep(piece, room) {
      pieces.has(piece)
    }
  }
}

// For each line before the last cut, how many pieces that cut would begin to go through if it moved
// back to there. A merged cell that's whole is one piece.
pub fn new_crossings(ruler: Ruler, room: Int, merged: [Span], last_cut: Size) -> List<Int> {
  proved require every lines in merged { ruler.reaches(lines) }
  claim every cut in 0..last_cut {
    if ruler.axis.holds(cut, ruler.extent.end, room) {
      (result[cut] == 0) == ruler.axis.cuts_no_new_piece(last_cut, cut, room, merged)
    }
  }

  earlier = merged.filter(lines => lines.end <= last_cut)
  pieces = pieces_to_keep(ruler, room, earlier)

  // No manual break comes after the cut, so a cell's last piece is the only one that it could
  // cross.
  prove every piece in pieces {
    ruler.axis.is_piece(piece, merged, room) and piece.end <= last_cut
  }

  // None of those is missing.
  prove every lines in merged {
    if lines.end <= last_cut { has_last_piece(ruler.axis, room, pieces, lines) }
  }

  prove every cut in 0..last_cut {
    if ruler.axis.holds(cut, ruler.extent.end, room) {
      (crossed(pieces, cut) == 0) == ruler.axis.cuts_no_new_piece(last_cut, cut, room, merged)
    }
  } by {
    prove (crossed(pieces, cut) == 0)
      == every piece in pieces { not (piece.start < cut < piece.end) }
    prove every piece: Span {
      if ruler.axis.is_piece(piece, merged, room) and piece.start < cut < piece.end <= last_cut {
        pieces.has(piece)
      }
    }
  }

  crossings(pieces, last_cut)
}

// For each of `count` lines, how many of the spans a cut just before it would go through.
fn crossings(spans: [Span], count: Size) -> List<Int> {
  claim if every span in spans { 0 <= span.start < span.end } {
    every line in 0..count { result[line] == crossed(spans, line) }
  }

  // At first each has only its difference from the one before.
  var counts = List.filled(count + 1, 0)
  for done, span in spans {
    invariant if every each in spans { each.start < each.end } {
      every line in 1..=count {
        counts[line] == crossed(spans[..done], line) - crossed(spans[..done], line - 1)
      }
    }

    counts[span.start + 1] += 1
    counts[span.end] -= 1
  }

  for line in 0..count {
    invariant if every span in spans { 0 <= span.start < span.end } {
      (every done in 0..=line { counts[done] == crossed(spans, done) })
        and every later in line + 1..=count {
          counts[later] == crossed(spans, later) - crossed(spans, later - 1)
        }
    }

    counts[line + 1] += counts[line]
  }

  counts
}

pub spec fn are_costs(costs: [Cost], to_spare: LinesToSpare, priority: Priority) -> Bool {
  every line, cost in costs {
    cost.kept == crossed(to_spare.kept, line)
      and cost.scarce_pages == Int(priority == :pages)
      and cost.cells == crossed(to_spare.keepable, line)
      and cost.pieces == crossed(to_spare.pieces, line)
      and cost.pages == 1
  }
}

// The cost of a way to cut is its harm and its pages, plus what the first page costs, which is
// always the same.
pub proof fn cost_is_harm(
  axis: Axis,
  room: Int,
  to_spare: LinesToSpare,
  priority: Priority,
  costs: [Cost],
  spans: [Span],
) {
  require axis.can_be_cut(spans, room)
  require costs.size == axis.extent().end and are_costs(costs, to_spare, priority)

  spec first = cost_at(costs, axis.extent().start)
  claim cost_of(spans, costs).kept == first.kept + harm(spans, to_spare.kept)
  claim cost_of(spans, costs).scarce_pages
    == first.scarce_pages + if priority == :pages { spans.size - 1 } else { 0 }
  claim cost_of(spans, costs).cells == first.cells + harm(spans, to_spare.keepable)
  claim cost_of(spans, costs).pieces == first.pieces + harm(spans, to_spare.pieces)
  claim cost_of(spans, costs).pages == first.pages + spans.size - 1
}

// Only more harm to some merged cell can make fewer pages cost as much.
pub proof fn fewer_pages_do_harm(
  axis: Axis,
  room: Int,
  to_spare: LinesToSpare,
  costs: [Cost],
  spans: [Span],
  other: [Span],
) {
  require axis.can_be_cut(spans, room) and axis.can_be_cut(other, room)
  require costs.size == axis.extent().end and are_costs(costs, to_spare, :merges)
  require cost_of(spans, costs).is_at_most(cost_of(other, costs)) and other.size < spans.size
  claim any lines in to_spare.all() { times_cut(other, lines) > times_cut(spans, lines) }

  cost_is_harm(axis, room, to_spare, :merges, costs, spans)
  cost_is_harm(axis, room, to_spare, :merges, costs, other)
  more_harm_is_to_some_cell(spans, other, to_spare.kept)
  more_harm_is_to_some_cell(spans, other, to_spare.keepable)
  more_harm_is_to_some_cell(spans, other, to_spare.pieces)
}

proof fn more_harm_is_to_some_cell(spans: [Span], other: [Span], merged: [Span]) {
  claim if harm(other, merged) > harm(spans, merged) {
    any lines in merged { times_cut(other, lines) > times_cut(spans, lines) }
  }

  harm_by_cell(spans, merged)
}
