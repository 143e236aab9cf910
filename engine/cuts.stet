// Chooses where to cut one direction of a table.

import ../widesheets { Span, tiles }
import ./ruler { Ruler }

// What a cut, or a series of cuts, costs. Each field outweighs any amount of the later ones.
pub data Cost {
  // Merged cells that are cut through, and could otherwise have been whole.
  cells: Int = 0,
  // Pieces that are cut through, of merged cells that have to be split somewhere else anyway.
  pieces: Int = 0,
  pages: Int = 0,
}

pub fn Cost.plus(self, other: Cost) -> Cost {
  Cost { cells: @cells + other.cells, pieces: @pieces + other.pieces, pages: @pages + other.pages }
}

pub fn Cost.is_below(self, other: Cost) -> Bool {
  if @cells != other.cells { return @cells < other.cells }
  if @pieces != other.pieces { return @pieces < other.pieces }
  @pages < other.pages
}

// Cuts the body into the spans that cost least in all, where `costs[line]` is the cost of starting
// a page at that line. If several ways tie, the earlier pages are the fuller ones. An empty body
// gives one empty span. Each body line has to fit on a page by itself.
pub fn cheapest_spans(ruler: Ruler, room: Int, costs: [Cost]) -> List<Span> {
  proved require ruler.axis.has_room(room)
  claim ruler.axis.can_be_cut(result, room)

  body = ruler.body()
  if body.start == body.end { return [body] }

  ends = best_ends(ruler, room, costs)
  var spans = List<Span>(), start = body.start
  while start < body.end {
    invariant body.start <= start <= body.end
    invariant if spans.is_empty() {
      start == body.start
    } else {
      start > body.start and tiles(spans, body.start, start)
    }

    invariant every span in spans { ruler.axis.holds(span.start, span.end, room) }

    spans.push(Span { start, end: ends[start] })
    start = ends[start]
  }

  spans
}

// No way of cutting the body has fewer spans than this. It fills each page in turn without regard
// to merged cells, which is much quicker than finding the cheapest cuts.
pub fn fewest_spans(ruler: Ruler, room: Int) -> Int {
  body = ruler.body()
  var count = 1, start = body.start
  for line in body.start..body.end {
    if not ruler.can_hold(start, line + 1, room) {
      count += 1
      start = line
    }
  }

  count
}

// For each body line, finds the best place to end a page that starts there. It works back from the
// table's end, and takes time in proportion to the number of lines.
fn best_ends(ruler: Ruler, room: Int, costs: [Cost]) -> List<Int> {
  claim result.size == ruler.axis.sizes.size
  claim every start in ruler.axis.titles..result.size {
    start < result[start] <= result.size and ruler.axis.holds(start, result[start], room)
  }

  body = ruler.body()
  var ends = List.filled(body.end, body.end)

  // The least that it costs to print everything from each line on.
  var totals = List.filled(body.end + 1, Cost {})

  // The ends that are still worth considering. The first is both the furthest and the cheapest.
  var candidates = Deque<Int>()
  for start in reverse body.start..body.end {
    invariant every done in start..body.end {
      done < ends[done] <= body.end and ruler.axis.holds(done, ends[done], room)
    }

    nearest = start + 1
    while candidates.last() is some(end) and totals[nearest].is_below(totals[end]) {
      candidates.pop_back()
    }

    candidates.push_back(nearest)
    while not ruler.can_hold(start, candidates[0], room) { candidates.pop_front() }

    ends[start] = candidates[0]
    totals[start] = costs[start].plus(totals[candidates[0]])
  }

  ends
}
