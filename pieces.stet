// Cuts a copy into the pieces that a display can copy by itself, and those that a pointer is in the
// way of.

must not panic

import ./geometry { Area, Offset, plan_copy }

// A part of a copy's destination. If it's covered, each of its pixels is beneath a pointer or comes
// from beneath one. If it isn't, none does.
pub data Piece { area: Area, is_covered: Bool }

// Cuts up a copy that moves dx pixels right and dy down, and lands on `to`. The pieces are in an
// order in which none lands on the source of a later one.
pub fn pieces_of_copy(to: Area, dx: Offset, dy: Offset, pointers: [Area]) -> List<Piece> {
  if to.is_empty() { return [] }
  var pieces: List<Piece> = [Piece { area: to, is_covered: false }]
  for pointer in pointers {
    beneath = to.overlap(pointer)
    from_beneath = plan_copy(pointer, dx, dy, to).to

    // A short, straight scroll leaves one hole for each pointer, and so takes fewer commands.
    if beneath.joined_with(from_beneath) is some(both) {
      cover(edit pieces, both, dx, dy)
    } else {
      cover(edit pieces, beneath, dx, dy)
      cover(edit pieces, from_beneath, dx, dy)
    }
  }

  pieces
}

// Marks what's inside a hole as covered, and cuts the pieces that are only partly inside it.
fn cover(edit pieces: List<Piece>, hole: Area, dx: Offset, dy: Offset) {
  if hole.is_empty() { return }
  var cut = List<Piece>()
  for piece in pieces {
    if piece.is_covered or not piece.area.touches(hole) {
      cut.push(piece)
    } else {
      cut.append(around(piece.area, hole, dx, dy))
    }
  }

  pieces = cut
}

// Returns the part of an area that's in a hole, and the parts around it. Those that the copy moves
// toward come first, so that each is copied away before another lands on its source.
fn around(area: Area, hole: Area, dx: Offset, dy: Offset) -> List<Piece> {
  [above, left, right, below] = area.without(hole)
  [
    Piece { area: if dy > 0 { below } else { above }, is_covered: false },
    Piece { area: if dx > 0 { right } else { left }, is_covered: false },
    Piece { area: area.overlap(hole), is_covered: true },
    Piece { area: if dx > 0 { left } else { right }, is_covered: false },
    Piece { area: if dy > 0 { above } else { below }, is_covered: false },
  ].filter(piece => not piece.area.is_empty())
}
