// The runs are long enough to cross several pages, either way.
test "a stack acts as a list does, and a copy is left as it was" (runs: [(Bool, u16); 6]) {
  var stack = Stack.new<Int>(), model = List<Int>(), next = 0
  for (is_pushing, length) in runs {
    (earlier, earlier_model) = (copy stack, copy model)
    for _ in 0..Int(length) % (3 * page_size) {
      if is_pushing {
        stack.push(next)
        model.push(next)
        next += 1
      } else {
        expect stack.pop() == model.pop()
      }
    }

    expect stack.to_list() == model and earlier.to_list() == earlier_model
  }
}
