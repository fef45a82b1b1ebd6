// A list that grows by one small page at a time. A List may double at any push, so it needs far
// more memory to be free than it uses.
const page_size = 128
const bytes_per_list = 24  // apart from its items

pub type PagedList<T: Plain> {
  pub readonly size: Size = 0,
  pub readonly items: ProofOnly<List<T>> = proof_only([]),
  pages: List<List<T>> = [],
}
  claim @items.size == @size and @pages.size == @size.ceil_div(page_size)
  claim every index, page in @pages { page.size == min(page_size, @size - index * page_size) }
  claim every at, item in @items { identical(@pages[at / page_size][at % page_size], item) }

pub fn PagedList.new<T: Plain>() -> PagedList<T> {
  claim result.size == 0

  PagedList {}
}

pub fn PagedList.push(edit self, item: T) {
  claim identical(@items, old @items + [item])

  if @size % page_size == 0 {
    var page = List<T>()
    page.reserve_exact(page_size)
    @pages.push(page)
  }

  @pages[@size / page_size].push(item)
  @size += 1
  @items = proof_only(@items + [item])
}

// The most memory that a push takes: a new page, and a list of pages that's twice as long.
pub fn PagedList.bytes_to_push(self, bytes_per_item: u16) -> Int {
  page_size * bytes_per_item + 2 * bytes_per_list * @pages.size
}

pub fn PagedList.get(self, at: Int) -> T? {
  claim identical(result, @items.get(at))

  if 0 <= at < @size { @pages[at / page_size][at % page_size] } else { none }
}

pub fn PagedList.last(self) -> T? { @get(@size - 1) }
