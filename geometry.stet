// Points and rectangles. A caller's Rect can hold any numbers, so it's clipped once, where it comes
// in, to an Area. The rest of the package works on Areas.

must not panic

// The origin is the top left pixel, and y grows downward.
pub data Point { x: Int, y: Int }

// A Rect may reach off the screen. It's empty if its width or height is zero or less.
pub data Rect { x: Int, y: Int, width: Int, height: Int }

pub spec fn Rect.has(self, x: Int, y: Int) -> Bool {
  @x <= x < @x + @width and @y <= y < @y + @height
}

// Some of the screen's pixels. The right column and the bottom row are just outside it.
pub data Area { left: Size, top: Size, right: Size, bottom: Size }
  where left <= right and top <= bottom

pub const nowhere = Area { left: 0, top: 0, right: 0, bottom: 0 }

pub spec fn Area.has(self, x: Int, y: Int) -> Bool { @left <= x < @right and @top <= y < @bottom }

// True if `count` pixels from (x, y) rightward are all in the area, and there's at least one.
pub spec fn Area.has_run(self, x: Int, y: Int, count: Int) -> Bool {
  count > 0 and @has(x, y) and x + count <= @right
}

// True if every pixel of `inner` is in this area. The only empty area that counts is `nowhere`.
pub spec fn Area.holds(self, inner: Area) -> Bool {
  inner == nowhere
    or (@left <= inner.left < inner.right <= @right and @top <= inner.top < inner.bottom <= @bottom)
}

// True if a list can have an item for each of its pixels.
pub spec fn Area.fits_in_memory(self) -> Bool { @width() * @height() <= Size.max_items() }

pub fn Area.width(self) -> Size { @right - @left }

pub fn Area.height(self) -> Size { @bottom - @top }

pub fn Area.is_empty(self) -> Bool { @left == @right or @top == @bottom }

pub fn Area.is_within(self, outer: Area) -> Bool {
  outer.left <= @left and @right <= outer.right and outer.top <= @top and @bottom <= outer.bottom
}

pub fn Area.rect(self) -> Rect {
  Rect { x: @left, y: @top, width: @width(), height: @height() }
}

pub fn Area.has_row(self, y: Int) -> Bool { @top <= y < @bottom }

// Returns the part of this area that's inside a caller's rectangle, or `nowhere` if none is.
pub fn Area.clip(self, rect: Rect) -> Area {
  claim every x: Int, y: Int { result.has(x, y) == (@has(x, y) and rect.has(x, y)) }
  claim if result.is_empty() { result == nowhere }
  claim @holds(result)

  left = i128(rect.x)
  top = i128(rect.y)
  @within(left, top, left + rect.width, top + rect.height)
}

// The edges are i128s because a position plus a size may not fit in an Int.
pub fn Area.within(self, left: i128, top: i128, right: i128, bottom: i128) -> Area {
  claim every x: Int, y: Int {
    result.has(x, y) == (@has(x, y) and left <= x < right and top <= y < bottom)
  }

  claim @holds(result)

  inner_left = max(left, @left)
  inner_top = max(top, @top)
  inner_right = min(right, @right)
  inner_bottom = min(bottom, @bottom)
  if inner_left >= inner_right or inner_top >= inner_bottom { return nowhere }
  Area {
    left: Int(inner_left),
    top: Int(inner_top),
    right: Int(inner_right),
    bottom: Int(inner_bottom),
  }
}

pub fn Area.overlap(self, other: Area) -> Area {
  claim every x: Int, y: Int { result.has(x, y) == (@has(x, y) and other.has(x, y)) }

  @within(other.left, other.top, other.right, other.bottom)
}

pub fn Area.touches(self, other: Area) -> Bool {
  claim result == any x: Int, y: Int { @has(x, y) and other.has(x, y) }

  left = max(@left, other.left)
  top = max(@top, other.top)
  is_shared = left < min(@right, other.right) and top < min(@bottom, other.bottom)
  prove if is_shared { @has(left, top) and other.has(left, top) }
  is_shared
}

// Returns one area that has just the pixels of both, if they line up and have no gap between them.
pub fn Area.joined_with(self, other: Area) -> Area? {
  claim if result is some(both) {
    every x: Int, y: Int { both.has(x, y) == (@has(x, y) or other.has(x, y)) }
  }

  left = min(@left, other.left)
  top = min(@top, other.top)
  both = Area { left, top, right: max(@right, other.right), bottom: max(@bottom, other.bottom) }
  is_column =
    @left == other.left and @right == other.right and both.height() <= @height() + other.height()
  is_row =
    @top == other.top and @bottom == other.bottom and both.width() <= @width() + other.width()
  if is_column or is_row { both } else { none }
}

// Returns the columns that this area shares with a run of `count` pixels from (x, y) rightward.
pub fn Area.crossing(self, x: Size, y: Size, count: Size) -> (Size, Size)? {
  claim every column: Int {
    (result is some((start, end)) and start <= column < end)
      == (@has(column, y) and x <= column < x + count)
  }

  left = max(@left, x)
  right = min(@right, x + count)
  if @has_row(y) and left < right { (left, right) } else { none }
}

// Returns what's left around a hole, in four pieces, any of which may be empty.
pub fn Area.without(self, hole: Area) -> [Area; 4] {
  // Each pixel that's left is in exactly one piece, so none is missed or handled twice.
  claim every x: Int, y: Int {
    result.count(piece => piece.has(x, y)) == Int(@has(x, y) and not hole.has(x, y))
  }

  claim if self == nowhere or not @is_empty() {
    every piece in result { piece.is_empty() or @holds(piece) }
  }

  claim result.all(piece => piece.is_empty() or piece.is_within(self))

  cut = @overlap(hole)
  if cut.is_empty() { return [self, nowhere, nowhere, nowhere] }
  [
    Area { ..self, bottom: cut.top },
    Area { ..cut, left: @left, right: cut.left },
    Area { ..cut, left: cut.right, right: @right },
    Area { ..self, top: cut.bottom },
  ]
}

// Cuts a hole out of each of some pieces, and leaves out what's then empty.
pub fn cut_from_each(pieces: [Area], hole: Area) -> List<Area> {
  claim every x: Int, y: Int {
    result.count(piece => piece.has(x, y))
      == if hole.has(x, y) { 0 } else { pieces.count(piece => piece.has(x, y)) }
  }

  claim every piece in result {
    not piece.is_empty() and pieces.any(whole => piece.is_within(whole))
  }

  var rest = List<Area>()
  for whole in pieces {
    rest.append(whole.without(hole).filter(piece => not piece.is_empty()))
  }

  rest
}

// Returns what's left around some holes, in pieces that don't overlap.
pub fn Area.without_all(self, holes: [Area]) -> List<Area> {
  claim every x: Int, y: Int {
    result.count(piece => piece.has(x, y))
      == Int(@has(x, y) and not holes.any(hole => hole.has(x, y)))
  }

  var pieces: List<Area> = [self]
  for hole in holes {
    if hole.touches(self) { pieces = cut_from_each(pieces, hole) }
  }

  pieces
}

// How far a copy moves. It's the distance between two Ints, so it may not fit in one.
pub type Shift = i128 where -(1 << 64) <= it <= 1 << 64

// The source and the destination of a copy, which have the same size.
pub data Transfer { from: Area, to: Area }
  where from.width() == to.width() and from.height() == to.height()

// How far it moves to the right.
pub fn Transfer.dx(self) -> Int { @to.left - @from.left }

// How far it moves down.
pub fn Transfer.dy(self) -> Int { @to.top - @from.top }

pub spec fn Transfer.is_by(self, dx: Int, dy: Int) -> Bool {
  @to == nowhere or (@to.left - @from.left == dx and @to.top - @from.top == dy)
}

// Plans a copy of `source` to dx pixels right and dy down, leaving out what lands outside `limit`.
pub fn plan_copy(source: Area, dx: Shift, dy: Shift, limit: Area) -> Transfer {
  claim every x: Int, y: Int {
    result.to.has(x, y) == (limit.has(x, y) and source.has(x - dx, y - dy))
  }

  claim every x: Int, y: Int { result.from.has(x, y) == result.to.has(x + dx, y + dy) }
  claim source.holds(result.from) and limit.holds(result.to) and result.is_by(dx, dy)

  to = limit.within(source.left + dx, source.top + dy, source.right + dx, source.bottom + dy)
  from = source.within(limit.left - dx, limit.top - dy, limit.right - dx, limit.bottom - dy)
  Transfer { from, to }
}
