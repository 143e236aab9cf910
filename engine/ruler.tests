test "a page holds the titles as well as its own lines" {
  ruler = Ruler.new(Axis { sizes: [5, 10, 20, 30], titles: 1 }, :rows)
  expect ruler.offsets[..] == [0, 5, 15, 35, 65]
  expect ruler.can_hold(2, 4, 55)
  expect not ruler.can_hold(2, 4, 54)
}

test "a page can begin or end at a manual break, but can't pass over one" {
  ruler = Ruler.new(Axis { sizes: [1, 1, 1, 1, 1], breaks: [4, 2, 2] }, :rows)
  expect ruler.can_hold(0, 2, 99) and ruler.can_hold(2, 4, 99)
  expect not ruler.can_hold(1, 3, 99) and not ruler.can_hold(3, 5, 99)
}

test "the titles have to be lines of the table" {
  expect Ruler.new(Axis { sizes: [1, 1], titles: each(-1, 3) }, :columns) fails :bad_titles(
    :columns
  )
  expect Ruler.new(Axis { sizes: [1, 1], titles: each(0, 2) }, :columns) succeeds
}

test "a break that couldn't be kept is refused" {
  line = each(-1, 1, 5)
  expect Ruler.new(
    Axis { sizes: [1, 1, 1, 1], titles: 2, breaks: [3, line] },
    :rows,
  ) fails Problem.bad_break(:rows, line)
}

test "a break at an edge is accepted" {
  expect Ruler.new(Axis { sizes: [1, 1, 1, 1], titles: 2, breaks: [0, 2, 4] }, :rows) succeeds
}
