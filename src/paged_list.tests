test "it holds what a List does, on both sides of a page's end" {
  size = each(0, 1, page_size - 1, page_size, page_size + 1, 3 * page_size)
  var paged = PagedList<Int>(), plain = List<Int>()
  for at in 0..size {
    paged.push(7 * at)
    plain.push(7 * at)
  }

  expect paged.size == size and paged.last() == plain.last()
  for at in -1..=size { expect paged.get(at) == plain.get(at) }
}
