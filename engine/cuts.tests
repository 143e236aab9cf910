import ../widesheets { Axis }

// Where each page ends, for lines of size 1 whose cuts go through these numbers of merged cells.
fn ends_for(cells: [Int], room: Int, breaks: List<Int> = []) -> List<Int> {
  ruler = Ruler.new(Axis { sizes: cells.map(_ => 1), breaks }, :rows)
  costs = cells.map(count => Cost { cells: count, pages: 1 })
  cheapest_spans(ruler, room, costs).map(span => span.end)
}

test "with nothing in the way, each page is filled in turn" {
  expect ends_for([0, 0, 0, 0, 0, 0, 0], 3) == [3, 6, 7]
}

test "a page ends at each manual break" {
  expect ends_for([0, 0, 0, 0, 0, 0, 0], 3, breaks: [1, 5]) == [1, 4, 5, 7]
}

test "an extra page is better than a cut through a merged cell" {
  expect ends_for([0, 0, 0, 1, 0, 0], 3) == [2, 5, 6]
}

test "a cheap cut is passed over if it would lead to dearer ones" {
  expect ends_for([0, 1, 2, 2, 2, 2], 3) == [3, 6]
}

test "an empty extent has one empty span" {
  ruler = Ruler.new(Axis { sizes: [4, 4], titles: 2 }, :rows)
  expect cheapest_spans(ruler, 8, [Cost {}, Cost {}]) == [Span { start: 2, end: 2 }]
}

type Small = Int where 0 <= it <= 3
data Line { size: Small, cells: Small, pieces: Small }
type Lines = List<Line> where 1 <= it.size <= 8

// The cost of every way to cut lines, from trying them all.
fn all_costs(lines: [Line], room: Int) -> List<(Int, Int, Int)> {
  if lines.is_empty() { return [(0, 0, 0)] }

  var costs = List<(Int, Int, Int)>()
  for count in 1..=lines.size {
    if lines[..count].sum(line => Int(line.size)) > room { break }
    for (cells, pieces, pages) in all_costs(lines[count..], room) {
      costs.push((cells + lines[0].cells, pieces + lines[0].pieces, pages + 1))
    }
  }

  costs
}

test "no other way to cut costs less" (lines: Lines, spare: Small) {
  room = 3 + spare
  ruler = Ruler.new(Axis { sizes: lines.map(line => line.size) }, :rows)
  costs = lines.map(line => Cost { cells: line.cells, pieces: line.pieces, pages: 1 })

  var total = Cost {}
  for span in cheapest_spans(ruler, room, costs) { total = total.plus(costs[span.start]) }
  expect all_costs(lines, room).min() == (total.cells, total.pieces, total.pages)
}

test "the quick count is the fewest pages that any way to cut has" (lines: Lines, spare: Small) {
  ruler = Ruler.new(Axis { sizes: lines.map(line => line.size) }, :rows)
  expect all_costs(lines, 3 + spare).map(cost => cost.2).min() == fewest_spans(ruler, 3 + spare)
}
