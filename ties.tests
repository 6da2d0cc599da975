fn link(serial: Int, carrier: Int, x: Int = 0) -> Link {
  Link { serial, carrier, offset: Point { x, y: -x }, is_visible: true }
}

fn drawn_at(x: Int, y: Int) -> Placement { Placement { position: Point { x, y }, is_drawn: true } }

test "a group is found whole, in whatever order it was tied" {
  var ties = Ties.new()
  expect ties.tie(link(4, 3)) and ties.tie(link(2, 1)) and ties.tie(link(3, 2))
  expect ties.group(1) == Set.of([1, 2, 3, 4]) and ties.group(3) == Set.of([3, 4])
  expect ties.tie(link(3, 1))
  expect ties.group(1) == Set.of([1, 2, 3, 4]) and ties.group(2) == Set.of([2])
  ties.untie(3)
  expect ties.group(1) == Set.of([1, 2]) and ties.group(3) == Set.of([3, 4])
  expect ties.link_of(3) is none and ties.is_carrier(3) and not ties.is_carrier(2)
}

test "a tie to a member of its own group is refused" {
  var ties = Ties.new()
  expect ties.tie(link(2, 1)) and ties.tie(link(3, 2))
  expect not ties.tie(link(each(1, 2), each(2, 3)))
  expect ties.links == [link(2, 1), link(3, 2)]
}

test "a hidden one hides what it carries, which still follows it" {
  var ties = Ties.new()
  expect ties.tie(link(3, 2, 10)) and ties.tie(link(2, 1, 1))
  ties.set_visible(2, false)
  expect ties.placements(1, drawn_at(5, 5))[3] == Placement { ..drawn_at(16, -6), is_drawn: false }
}

test "each coordinate stops at its own limit, and the next link goes on from there" {
  most = Int.max_value()
  least = Int.min_value()
  var ties = Ties.new()
  expect ties.tie(link(2, 1, 5)) and ties.tie(link(3, 2, -3))
  expect ties.placements(1, drawn_at(most, 0))[3] == drawn_at(most - 3, -2)
  expect ties.placements(1, drawn_at(0, least))[3] == drawn_at(2, least + 3)
}
