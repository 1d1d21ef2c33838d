const middle = Cell { row: 5, column: 5 }

test "a left spout points north when its harvester heads east" {
  expect middle.beside(:east, :left) == Cell { row: 4, column: 5 }
  expect middle.beside(:east, :right) == Cell { row: 6, column: 5 }
  expect middle.beside(:north, :left) == Cell { row: 5, column: 4 }
}

test "turning around puts a side where the other one was" {
  heading = each(Heading.all)
  expect middle.beside(heading.opposite(), :left) == middle.beside(heading, :right)
  expect middle.next(heading).next(heading.opposite()) == middle
}

test "only a neighbor has a heading" {
  heading = each(Heading.all)
  expect middle.heading_to(middle.next(heading)) == heading
  expect middle.heading_to(middle) is none
  expect middle.heading_to(Cell { row: 6, column: 6 }) is none
}

expect middle.distance(Cell { row: 2, column: 9 }) == 7
