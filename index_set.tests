// A tree gets another level at about each of 63, 4,032 and 258,048 indexes.
fn any_limit() -> Size { each(1, 62, 63, 64, 126, 4031, 4032, 4096, 258_048) }

test "a set can hold every index below its limit, and be emptied again" {
  limit = any_limit()
  var set = IndexSet.new(limit)
  for index in reverse 0..limit { set.set(index, true) }
  expect set.list() == List.filled_by(limit, index => index)

  for index in 0..limit { set.set(index, false) }
  expect set.list().is_empty() and set == IndexSet.new(limit)
}

test "a set agrees with a plain one" (steps: List<(u32, Bool)>) {
  limit = any_limit()
  var set = IndexSet.new(limit), plain = Set<Int>()
  for (number, is_member) in steps {
    index = Int(number) % limit
    set.set(index, is_member)
    if is_member { plain.add(index) } else { plain.swap_remove(index) }
    expect set.list() == plain.keys().sorted()
  }
}

test "a set that has grown equals one that started at its size" {
  limit = any_limit()
  spacing = each(1, 61)
  var grown = IndexSet.new(0), whole = IndexSet.new(limit)
  for index in 0..limit {
    grown.grow()
    if index % spacing == 0 {
      grown.set(index, true)
      whole.set(index, true)
    }
  }

  expect grown == whole
  expect grown.list() == List.filled_by(limit.ceil_div(spacing), i => i * spacing)
}

expect IndexSet.new(0).list().is_empty()
