// Chooses where to cut one direction of a table.

part cuts_proof

import ../widesheets { Axis, Span, tiles }
import ./ruler { Ruler }

// What a cut, or a series of cuts, costs. Each field outweighs any amount of the later ones.
pub data Cost {
  // Merged cells that are cut through, and have been chosen to stay whole.
  kept: Int = 0,
  // Pages, if there have to be as few as the kept cells allow.
  scarce_pages: Int = 0,
  // Merged cells that are cut through, and could otherwise have been whole.
  cells: Int = 0,
  // Pieces that are cut through, of merged cells that have to be split somewhere else anyway.
  pieces: Int = 0,
  pages: Int = 0,
}

pub fn Cost.plus(self, other: Cost) -> Cost {
  Cost {
    kept: @kept + other.kept,
    scarce_pages: @scarce_pages + other.scarce_pages,
    cells: @cells + other.cells,
    pieces: @pieces + other.pieces,
    pages: @pages + other.pages,
  }
}

pub fn Cost.times(self, factor: Int) -> Cost {
  Cost {
    kept: @kept * factor,
    scarce_pages: @scarce_pages * factor,
    cells: @cells * factor,
    pieces: @pieces * factor,
    pages: @pages * factor,
  }
}

pub fn Cost.is_below(self, other: Cost) -> Bool {
  if @kept != other.kept { return @kept < other.kept }
  if @scarce_pages != other.scarce_pages { return @scarce_pages < other.scarce_pages }
  if @cells != other.cells { return @cells < other.cells }
  if @pieces != other.pieces { return @pieces < other.pieces }
  @pages < other.pages
}

// Cuts the extent into the spans that cost least in all, where `costs[line]` is the cost of
// starting a page at that line. If several ways tie, the earlier pages are the fuller ones. An
// empty extent gives one empty span. Each body line has to fit on a page by itself.
pub fn cheapest_spans(ruler: Ruler, room: Int, costs: [Cost]) -> List<Span> {
  proved require ruler.axis.has_room(room)
  claim ruler.axis.can_be_cut(result, room)
  claim every other: List<Span> {
    if ruler.axis.can_be_cut(other, room) {
      cost_of(result, costs).is_at_most(cost_of(other, costs))
    }
  }

  extent = ruler.extent
  if extent.start == extent.end { return [extent] }

  Plan { ends, totals } = make_plan(ruler, room, costs)
  var spans = List<Span>(), start = extent.start
  while start < extent.end {
    invariant if spans.is_empty() {
      start == extent.start
    } else {
      start > extent.start and tiles(spans, extent.start, start)
    }

    invariant cost_of(spans, costs).plus(cost_at(totals, start)) == cost_at(totals, extent.start)
    decreases extent.end - start

    spans.push(Span { start, end: ends[start] })
    start = ends[start]
  }

  prove every other: List<Span> {
    if ruler.axis.can_be_cut(other, room) {
      cost_at(totals, extent.start).is_at_most(cost_of(other, costs))
    }
  } by {
    none_is_cheaper(ruler.axis, room, costs, totals, other)
  }

  spans
}

// No way of cutting the extent has fewer spans than this. It fills each page in turn without regard
// to merged cells, which is much quicker than finding the cheapest cuts.
pub fn fewest_spans(ruler: Ruler, room: Int) -> Int {
  claim result >= 1
  claim every spans: List<Span> {
    if ruler.axis.can_be_cut(spans, room) { result <= spans.size }
  }

  extent = ruler.extent
  var count = 1, start = extent.start
  for line in extent.start..extent.end {
    invariant every spans: List<Span> {
      if ruler.axis.can_be_cut(spans, room) {
        count <= spans.size and spans[count - 1].start <= start
      }
    }

    if not ruler.can_hold(start, line + 1, room) {
      count += 1
      start = line
    }
  }

  count
}

// For each body line, the best place to end a page that starts there, and the least that it costs
// to print everything from there on.
data Plan { ends: List<Int>, totals: List<Cost> }

// Works back from the extent's end, and takes time in proportion to the number of lines.
fn make_plan(ruler: Ruler, room: Int, costs: [Cost]) -> Plan {
  claim result.ends.size == ruler.extent.end and result.totals.size == result.ends.size + 1
  claim result.totals[result.ends.size] == Cost {}
  claim every start in ruler.extent.start..result.ends.size {
    is_step(ruler.axis, room, costs, result.totals, start, result.ends[start])
      and is_lowest(ruler.axis, room, costs, result.totals, start)
  }

  extent = ruler.extent
  var ends = List.filled(extent.end, extent.end), totals = List.filled(extent.end + 1, Cost {})

  // The ends that are still worth considering. The first is both the furthest and the cheapest.
  var candidates = Deque<Int>()

  // The nearest end that has been found to be out of reach.
  spec var too_far = extent.end + 1
  for start in reverse extent.start..extent.end {
    // Each line that's done has a page that fits, and no other page from there would be cheaper.
    invariant every done in start..extent.end {
      is_step(ruler.axis, room, costs, totals, done, ends[done])
        and is_lowest(ruler.axis, room, costs, totals, done)
    }

    invariant start < too_far <= extent.end + 1
    invariant are_candidates(ruler.axis, candidates, totals, start + 1, too_far)
    invariant is_nearest_cut(ruler.axis, candidates.last() else too_far, start + 1)

    nearest = start + 1
    if ruler.can_cut_before(nearest) {
      while candidates.last() is some(end) and totals[nearest].is_below(totals[end]) {
        invariant are_candidates(ruler.axis, candidates, totals, nearest + 1, too_far)
        invariant is_cheapest(ruler.axis, totals, nearest, nearest, candidates.last() else too_far)

        candidates.pop_back()
      }

      prove every i in 0..candidates.size {
        cost_at(totals, candidates[i]).is_at_most(cost_at(totals, nearest))
      }

      candidates.push_back(nearest)
    }

    while not ruler.can_hold(start, candidates[0], room) {
      invariant are_candidates(ruler.axis, candidates, totals, nearest, too_far)
      invariant is_nearest_cut(ruler.axis, candidates.last() else too_far, nearest)
      invariant too_far > extent.end or not ruler.axis.holds(start, too_far, room)

      spec too_far = candidates[0]
      candidates.pop_front()
    }

    ends[start] = candidates[0]
    totals[start] = costs[start].plus(totals[candidates[0]])
  }

  Plan { ends, totals }
}
