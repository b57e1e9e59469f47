// A stack that's cheap to copy however tall it grows, since its copies share all but the top page.

const page_size = 1000

pub type Stack<T: Copy + Owned> { pages: List<Frozen<List<T>>>, top: List<T> }
  claim every page in @pages { not page.value.is_empty() }

// Every item, oldest first.
pub spec fn Stack.items(self) -> List<T> { @pages.flat_map(page => page.value) + @top }

pub fn Stack.new<T: Copy + Owned>() -> Stack<T> {
  claim result.items().is_empty()

  Stack { pages: [], top: [] }
}

pub fn Stack.to_list(self) -> List<T> {
  claim identical(result, @items())

  @pages.flat_map(page => page.value) + @top
}

pub fn Stack.push(edit self, take item: T) {
  claim identical(@items(), old @items() + [item])

  @top.push(item)
  if @top.size == page_size { @pages.push(Frozen.of(replace(edit @top, []))) }
}

pub fn Stack.pop(edit self) -> T? {
  claim if result is some(item) { identical(@items() + [item], old @items()) }
  claim if result is none { old @items().is_empty() and identical(self, old self) }

  if @top.is_empty() { @top = (try @pages.pop()).into_owned() }
  @top.pop()
}
