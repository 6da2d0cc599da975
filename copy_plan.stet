// Cuts a copy into the pieces that a display can copy by itself, and those that a pointer is in the
// way of.

must not panic

import ./geometry { Area, Shift, plan_copy }

// A part of a copy's destination. If it's covered, each of its pixels is beneath a pointer or comes
// from beneath one. If it isn't, none does.
pub data Piece { area: Area, is_covered: Bool }

// True if `a` is wholly past `b`, on a side that a copy by dx and dy doesn't come from. So `a`
// lands on neither `b` nor its source.
pub spec fn is_ahead(a: Area, b: Area, dx: Int, dy: Int) -> Bool {
  (if dy > 0 { a.top >= b.bottom } else { a.bottom <= b.top })
    or (if dx > 0 { a.left >= b.right } else { a.right <= b.left })
}

pub spec fn any_has(pieces: [Piece], x: Int, y: Int) -> Bool {
  pieces.any(piece => piece.area.has(x, y))
}

// True if the pieces make up an area, and can be copied one after another.
pub spec fn is_plan_for(pieces: [Piece], to: Area, dx: Int, dy: Int) -> Bool {
  (every piece in pieces { not piece.area.is_empty() and piece.area.is_within(to) })
    and (every x: Int, y: Int {
      if to.has(x, y) { any_has(pieces, x, y) }
    })
    and every j in 0..pieces.size {
      every i in 0..j { is_ahead(pieces[i].area, pieces[j].area, dx, dy) }
    }
}

// When a piece's turn comes, nothing has landed on it or on its source.
pub proof fn nothing_lands_early(pieces: [Piece], at: Int, to: Area, dx: Int, dy: Int) {
  require is_plan_for(pieces, to, dx, dy), 0 <= at < pieces.size
  claim every x: Int, y: Int {
    if pieces[at].area.has(x, y) {
      not any_has(pieces[..at], x, y) and not any_has(pieces[..at], x - dx, y - dy)
    }
  }

  claim every x: Int, y: Int {
    any_has(pieces[..at + 1], x, y) == (any_has(pieces[..at], x, y) or pieces[at].area.has(x, y))
  }
}

// True if a pointer is over a pixel of the destination, or over its source.
pub spec fn is_in_the_way(pointers: [Area], x: Int, y: Int, dx: Int, dy: Int) -> Bool {
  pointers.any(pointer => pointer.has(x, y) or pointer.has(x - dx, y - dy))
}

// Cuts up a copy that moves dx pixels right and dy down, and lands on `to`. The pieces are in an
// order in which none lands on the source of a later one.
pub fn pieces_of_copy(to: Area, dx: Shift, dy: Shift, pointers: [Area]) -> List<Piece> {
  claim is_plan_for(result, to, dx, dy)
  claim every piece in result {
    every x: Int, y: Int {
      if piece.area.has(x, y) { piece.is_covered == is_in_the_way(pointers, x, y, dx, dy) }
    }
  }

  if to.is_empty() { return [] }
  var pieces: List<Piece> = [Piece { area: to, is_covered: false }]
  for pointer in pointers {
    // Each cut leaves a plan that's whole and in order.
    invariant is_plan_for(pieces, to, dx, dy)

    beneath = to.overlap(pointer)
    from_beneath = plan_copy(pointer, dx, dy, to).to

    // A short, straight scroll leaves one hole for each pointer, and so takes fewer commands.
    if beneath.joined_with(from_beneath) is some(both) {
      cover(edit pieces, to, both, dx, dy)
    } else {
      cover(edit pieces, to, beneath, dx, dy)
      cover(edit pieces, to, from_beneath, dx, dy)
    }
  }

  pieces
}

// Marks what's inside a hole as covered, and cuts the pieces that are only partly inside it.
fn cover(edit pieces: List<Piece>, to: Area, hole: Area, dx: Shift, dy: Shift) {
  proved require is_plan_for(pieces, to, dx, dy)
  claim is_plan_for(pieces, to, dx, dy)
  claim every piece in pieces { (old pieces).any(whole => piece.is_cut_from(whole, hole)) }

  if hole.is_empty() { return }
  var cut = List<Piece>()
  for done, piece in pieces {
    invariant is_plan_for(cut + pieces[done..], to, dx, dy)

    if piece.is_covered or not piece.area.touches(hole) {
      cut.push(piece)
    } else {
      cut.append(around(piece.area, hole, dx, dy))
    }
  }

  pieces = cut
}

// True if it's a part of `whole`, and is covered just where that was or the hole is.
spec fn Piece.is_cut_from(self, whole: Piece, hole: Area) -> Bool {
  @area.is_within(whole.area) and every x: Int, y: Int {
    if @area.has(x, y) { @is_covered == (whole.is_covered or hole.has(x, y)) }
  }
}

// Returns the part of an area that's in a hole, and the parts around it. Those that the copy moves
// toward come first, so that each is copied away before another lands on its source.
fn around(area: Area, hole: Area, dx: Shift, dy: Shift) -> List<Piece> {
  claim is_plan_for(result, area, dx, dy)
  claim every piece in result { piece.is_cut_from(Piece { area, is_covered: false }, hole) }

  [above, left, right, below] = area.without(hole)
  [
    Piece { area: if dy > 0 { below } else { above }, is_covered: false },
    Piece { area: if dx > 0 { right } else { left }, is_covered: false },
    Piece { area: area.overlap(hole), is_covered: true },
    Piece { area: if dx > 0 { left } else { right }, is_covered: false },
    Piece { area: if dy > 0 { above } else { below }, is_covered: false },
  ].filter(piece => not piece.area.is_empty())
}
