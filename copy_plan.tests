fn area(left: Size, top: Size, right: Size, bottom: Size) -> Area {
  Area { left, top, right, bottom }
}

fn open(at: Area) -> Piece { Piece { area: at, is_covered: false } }

fn covered(at: Area) -> Piece { Piece { area: at, is_covered: true } }

test "a copy that no pointer is in the way of stays whole" {
  to = area(0, 0, 10, 8)
  expect pieces_of_copy(to, 0, -2, [area(10, 0, 12, 9), area(0, 0, 0, 0)]) == [open(to)]
}

test "a copy of nothing has no pieces" {
  expect pieces_of_copy(area(0, 0, 0, 0), 1, 1, [area(0, 0, 2, 2)]) == []
}

test "a scroll up goes around a pointer and what comes from beneath it, from the top down" {
  expect pieces_of_copy(area(0, 0, 10, 8), 0, -2, [area(4, 3, 6, 6)]) == [
    open(area(0, 0, 10, 1)),
    open(area(0, 1, 4, 6)),
    covered(area(4, 1, 6, 6)),
    open(area(6, 1, 10, 6)),
    open(area(0, 6, 10, 8)),
  ]
}

test "a copy to the right starts at the right" {
  expect pieces_of_copy(area(3, 0, 10, 1), 3, 0, [area(4, 0, 5, 1)]) == [
    open(area(8, 0, 10, 1)),
    covered(area(7, 0, 8, 1)),
    open(area(5, 0, 7, 1)),
    covered(area(4, 0, 5, 1)),
    open(area(3, 0, 4, 1)),
  ]
}
