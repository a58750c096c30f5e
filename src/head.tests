test "a head shuttles between the ends of its track" {
  var head = Head(3), positions = List<Int>()
  for _ in 0..8 {
    head = head.stepped()
    positions.push(head.position)
  }

  expect positions == [1, 2, 3, 2, 1, 0, 1, 2]
}

test "reaching the end isn't a reversal, but leaving it is" {
  expect Head(80).bounces(80) == 0 and Head(80).after(80).heading == :outward
  expect Head(80).bounces(81) == 1 and Head(80).after(81).heading == :homeward
}

test "on the shortest track, every step after the first reverses" {
  expect Head(1).bounces(10) == 9 and Head(1).after(10).position == 0
}
