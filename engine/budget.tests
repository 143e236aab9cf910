import random
import ../widesheets { Axis, Length }

// The cells and pieces that a way to cut goes through, its pages, and where they end. The ends are
// negated, so that the best way sorts first.
type Way = (Int, Int, Int, List<Int>)

// The best way for each number of pages, from trying each end for each page. The best of all is
// first.
fn cheapest_of_each_size(sizes: [Length], room: Int, costs: [Cost]) -> List<Way> {
  var ways = List.filled(sizes.size + 1, List<Way>())
  ways[sizes.size].push((0, 0, 0, []))
  for start in reverse 0..sizes.size {
    var found = List<Way>()
    for end in start + 1..=sizes.size {
      if sizes[start..end].sum(size => Int(size)) > room { break }
      for (cells, pieces, pages, ends) in ways[end] {
        found.push(
          (cells + costs[start].cells, pieces + costs[start].pieces, pages + 1, [-end] + ends)
        )
      }
    }

    for way in found.sorted() {
      if ways[start].all(better => better.2 != way.2) { ways[start].push(way) }
    }
  }

  ways[0]
}

test "each budget gets the cheapest spans within it, with the earlier pages the fuller" (
  seed: u64,
) {
  var rng = random.new(seed)
  sizes = List.filled_by(1 + rng.below(40), _ => Length(1 + rng.below(8) / 7))
  room = 3 + rng.below(2)

  // Every second cut is cheap, so the cheapest way takes many more pages than the fewest.
  costs = List.filled_by(sizes.size, line => Cost {
    cells: line % 2 * (rng.below(4) / 3),
    pieces: if line % 2 == 1 { 1 + rng.below(3) } else { rng.below(8) / 7 },
    pages: 1,
  })

  ruler = Ruler.new(Axis { sizes }, :rows)
  fewest = cheapest_spans(ruler, room, costs.map(cost => Cost { ..cost, scarce_pages: 1 }))
  ways = cheapest_of_each_size(sizes, room, costs)
  for budget in fewest.size..=sizes.size {
    ends = cheapest_within(ruler, room, costs, fewest, budget).map(span => -span.end)
    expect ways.first_where(way => way.2 <= budget) is some(best) and best.3 == ends
  }
}
