type Step = join | remove(u8)

test "a waitlist keeps the order of a plain list, and no more places than it has needed" (
  steps: List<Step>,
) {
  var line = Waitlist<Int>.new(), plain = List<(Int, Size)>(), longest = 0
  for item, step in steps {
    match step {
      :join => plain.push((item, line.join(item)))
      :remove(at) => if not plain.is_empty() { line.remove(plain.remove(Int(at) % plain.size).1) }
    }

    longest = max(longest, plain.size)
    expect line.first() == plain.first()?.0
    expect line.places.size == longest
  }

  for (item, place) in plain {
    expect line.first() == item
    line.remove(place)
  }

  expect line.first() is none and line.places.all(place => place is none)
}
