test "the gaps are exactly the numbers that aren't present" (is_present: [Bool; 8], after: u8) {
  var numbers = List<Number>(), absent = List<Number>()
  for i, is_here in is_present {
    if is_here { numbers.push(Int(after) + i + 1) } else { absent.push(Int(after) + i + 1) }
  }

  var found = gaps(numbers, Int(after), Int(after) + 8), taken = List<Number>()
  for number in 0..300 {
    expect has(found, number) == absent.any(each => each == number)
  }

  expect of(absent) == found
  while take_first(edit found) is some(number) { taken.push(number) }
  expect taken == absent
}

test "spans that touch or overlap are merged, in any order" {
  given = [(8, 9), (1, 4), (2, 3), (5, 6)].map(((first, last)) => Span { first, last })
  expect merged(given) == [Span { first: 1, last: 6 }, Span { first: 8, last: 9 }]
}
