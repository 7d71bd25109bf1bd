const start = Heading { square: :center, side: 0 }

pub fn walk(turns: [Side]) -> Heading {
  var heading = start
  for turn in turns { heading = heading.turned(turn).ahead() }
  heading
}

test "each round has nearly four times the squares of the one before" {
  var first = Square.center, sizes = List<Int>()
  for _ in 0..5 {
    var size = 1, square = first.next()
    while square != first {
      size += 1
      square = square.next()
    }

    sizes.push(size)
    first = first.child(0)
  }

  expect sizes == [1, 12, 48, 180, 672]
}

test "both ways around a corner lead to the same square" (turns: List<Side>) {
  heading = walk(turns)
  short_way = heading.ahead().turned(1).ahead()
  long_way = heading.turned(1).ahead().turned(3).ahead().turned(3).ahead()
  expect short_way.square == long_way.square
}

test "a straight line never comes back to a square" (turns: List<Side>, side: Side) {
  var heading = walk(turns).turned(side), seen = Set<Square>()
  for _ in 0..20 {
    seen.add(heading.square)
    heading = heading.ahead()
  }

  expect seen.size == 20
}

test "a walk of a thousand squares can be retraced" {
  var heading = start
  for _ in 0..1000 { heading = heading.ahead() }
  expect heading.square.round() == 1000
  for _ in 0..1000 { heading = heading.behind() }
  expect heading == start
}
