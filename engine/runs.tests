test "the titles tie the cells on either side of them into one run" {
  ruler = Ruler.new(Axis { sizes: [1, 1, 1, 1, 1, 1], titles: 2, titles_start: 1 }, :rows)
  var runs = Runs.new(ruler)
  runs.tie(Span { start: 0, end: 2 })
  expect not runs.can_tie(ruler, 4, Span { start: 2, end: 5 })
  expect runs.can_tie(ruler, 5, Span { start: 2, end: 5 })
}
