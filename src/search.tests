test "the search finds the first acceptable number, going up or down" {
  (edge, side) = (each(-3..=12), each(1, -1))
  expect nearest(0, side * 10, number => side * number >= edge) == side * edge.clamp(0, 10)
}

test "what's wanted is taken, even if the numbers beyond it are refused" {
  expect nearest(3, 100, number => number == 3) == 3
}
