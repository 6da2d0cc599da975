const screen = Area { left: 0, top: 0, right: 640, bottom: 480 }

test "a rectangle is clipped to the screen" {
  expect screen.clip(Rect { x: -5, y: 470, width: 20, height: 20 })
    == Area { left: 0, top: 470, right: 15, bottom: 480 }

  expect screen.clip(Rect { x: 640, y: 0, width: 20, height: 20 }).is_empty()
  expect screen.clip(Rect { x: 50, y: 50, width: -20, height: 20 }).is_empty()
}

test "a rectangle's far edge may be beyond the largest Int" {
  huge = Int.max_value()
  expect screen.clip(Rect { x: 1, y: 0, width: huge, height: huge }) == Area { ..screen, left: 1 }
  expect screen.clip(Rect { x: huge, y: huge, width: huge, height: huge }).is_empty()
}

test "areas that only share an edge don't touch" {
  expect not screen.touches(Area { left: 640, top: 0, right: 650, bottom: 10 })
  expect screen.touches(Area { left: 639, top: 479, right: 650, bottom: 490 })
}

test "a diagonal step uncovers one row and one column" {
  before = Area { left: 10, top: 10, right: 20, bottom: 20 }
  after = Area { left: 11, top: 11, right: 21, bottom: 21 }
  expect before.without(after).filter(piece => not piece.is_empty()) == [
    Area { left: 10, top: 10, right: 20, bottom: 11 },
    Area { left: 10, top: 11, right: 11, bottom: 20 },
  ]
}

test "two areas join only if they make a rectangle" {
  below = Area { ..screen, top: 480, bottom: 500 }
  expect screen.joined_with(below) == Area { ..screen, bottom: 500 }
  expect screen.joined_with(Area { ..screen, left: 600, right: 700 })
    == Area { ..screen, right: 700 }
  expect screen.joined_with(Area { ..below, top: 481 }) is none
  expect screen.joined_with(Area { ..below, left: 1 }) is none
}
