// Chooses where to cut one direction of a table.

import ../widesheets { Span }
import ./ruler { Ruler }

// What a cut, or a series of cuts, costs. Each field outweighs any amount of the later ones.
pub data Cost {
  // Merged cells that are cut through, and could otherwise have been whole.
  cells: Int = 0,
  // Pieces that are cut through, of merged cells that have to be split somewhere else anyway.
  pieces: Int = 0,
  pages: Int = 0,
}

pub fn Cost.plus(self, other: Cost) -> Cost {
  Cost { cells: @cells + other.cells, pieces: @pieces + other.pieces, pages: @pages + other.pages }
}

pub fn Cost.is_below(self, other: Cost) -> Bool {
  if @cells != other.cells { return @cells < other.cells }
  if @pieces != other.pieces { return @pieces < other.pieces }
  @pages < other.pages
}

// Cuts the body into the spans that cost least in all, where `costs[line]` is the cost of starting
// a page at that line. If several ways tie, the earlier pages are the fuller ones. An empty body
// gives one empty span. Each body line has to fit on a page by itself.
pub fn cheapest_spans(ruler: Ruler, room: Int, costs: [Cost]) -> List<Span> {
  body = ruler.body()
  if body.start == body.end { return [body] }

  ends = best_ends(ruler, room, costs)
  var spans = List<Span>(), start = body.start
  while start < body.end {
    spans.push(Span { start, end: ends[start] })
    start = ends[start]
  }

  spans
}

// No way of cutting the body has fewer spans than this. It fills each page in turn without regard
// to merged cells, which is much quicker than finding the cheapest cuts.
pub fn fewest_spans(ruler: Ruler, room: Int) -> Int {
  body = ruler.body()
  var count = 1, start = body.start
  for line in body.start..body.end {
    if not ruler.can_hold(start, line + 1, room) {
      count += 1
      start = line
    }
  }

  count
}

// For each body line, finds the best place to end a page that starts there. It works back from the
// table's end, and takes time in proportion to the number of lines.
fn best_ends(ruler: Ruler, room: Int, costs: [Cost]) -> List<Int> {
  body = ruler.body()
  var ends = List.filled(body.end, body.end)

  // The least that it costs to print everything from each line on.
  var totals = List.filled(body.end + 1, Cost {})

  // The ends that are still worth considering. The first is both the furthest and the cheapest.
  var candidates = Deque<Int>()
  for start in reverse body.start..body.end {
    nearest = start + 1
    while candidates.last() is some(end) and totals[nearest].is_below(totals[end]) {
      candidates.pop_back()
    }

    candidates.push_back(nearest)
    while not ruler.can_hold(start, candidates[0], room) { candidates.pop_front() }

    ends[start] = candidates[0]
    totals[start] = costs[start].plus(totals[candidates[0]])
  }

  ends
}
