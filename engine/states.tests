test "a state behaves like a set of numbers" (changes: List<(u8, Bool)>) {
  var state = empty(256), model = Set<Size>()
  for (fact, is_added) in changes {
    if is_added {
      add(edit state, fact)
      model.add(fact)
    } else {
      remove(edit state, fact)
      model.swap_remove(fact)
    }
  }

  for fact in 0..256 { expect holds(state, fact) == model.has(fact) }
}

test "there's room for the last fact" {
  count = each(1, 63, 64, 65, 128, 129)
  var state = empty(count)
  add(edit state, count - 1)
  expect holds(state, count - 1)
}
