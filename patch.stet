// The application's picture beneath one pointer.
//
// A patch never holds another pointer's pixels. Where pointers overlap, each has its own copy of
// the same clean picture, so any of them can leave without the others being lifted first.
import ./framebuffer { Pixel }
import ./geometry { Area, cut_from_each, nowhere }

// `pixels` has the area's rows, and may have room to spare after them.
pub type Patch { pub readonly area: Area = nowhere, pixels: List<Pixel> = [] }
  where area.width() * area.height() <= pixels.size
  claim @is_lean_for(@area)

// The number of pixels that it has memory for.
pub spec fn Patch.room(self) -> Int { @pixels.size }

// True if it has room for at most twice an area's pixels.
pub spec fn Patch.is_lean_for(self, area: Area) -> Bool {
  @room() <= 2 * (area.width() * area.height())
}

// The pixel that's saved for the screen's (x, y). This is 0 outside the patch.
pub spec fn Patch.at(self, x: Int, y: Int) -> Pixel {
  if @area.has(x, y) { @pixels[(y - @area.top) * @area.width() + x - @area.left] } else { 0 }
}

pub fn Patch.empty() -> Patch { Patch {} }

// Frees the patch's memory if it has too much for an area.
pub fn Patch.trim_for(edit self, area: Area) {
  claim @is_lean_for(area)

  if @pixels.size > 2 * i128(area.width()) * area.height() { self = Patch.empty() }
}

// Gives the patch another area, whose pixels the caller then has to set. It reuses its memory,
// unless that's far too much.
pub fn Patch.reset(edit self, area: Area) {
  proved require area.fits_in_memory()
  claim @area == area

  @trim_for(area)
  @pixels.grow_to(area.width() * area.height(), 0)
  @area = area
}

// Returns `count` pixels from the screen's (x, y) rightward.
pub fn Patch.run(self, x: Size, y: Size, count: Size) -> edit [Pixel] {
  require @area.has_row(y), @area.left <= x, x + count <= @area.right

  start = (y - @area.top) * @area.width() + x - @area.left
  @pixels[start..start + count]
}

// Puts the saved pixels back into a run that starts at (x, y), where the two cross.
pub fn Patch.restore(self, x: Size, y: Size, edit pixels: [Pixel]) {
  claim every i in 0..pixels.size {
    pixels[i] == if @area.has(x + i, y) { @at(x + i, y) } else { (old pixels)[i] }
  }

  (left, right) = @area.crossing(x, y, pixels.size) else return
  pixels[left - x..right - x].copy_from(@run(left, y, right - left))
}

// Saves the part of a run that's inside the patch.
pub fn Patch.save(edit self, x: Size, y: Size, pixels: [Pixel]) {
  claim @area == old @area
  claim every column: Int, row: Int {
    if @area.has(column, row) {
      @at(column, row)
        == if row == y and x <= column < x + pixels.size {
          pixels[column - x]
        } else {
          (old self).at(column, row)
        }
    }
  }

  (left, right) = @area.crossing(x, y, pixels.size) else return
  @run(left, y, right - left).copy_from(pixels[left - x..right - x])
}

// Takes the pixels that another patch has of this one's area.
pub fn Patch.copy_overlap(edit self, other: Patch) {
  claim @area == old @area
  claim every x: Int, y: Int {
    @at(x, y)
      == if @area.has(x, y) and other.area.has(x, y) { other.at(x, y) } else { (old self).at(x, y) }
  }

  both = @area.overlap(other.area)
  for y in both.top..both.bottom {
    invariant every x: Int, row: Int {
      @at(x, row)
        == if both.has(x, row) and row < y { other.at(x, row) } else { (old self).at(x, row) }
    }

    @run(both.left, y, both.width()).copy_from(other.run(both.left, y, both.width()))
  }
}

// The pieces of an area whose pixels haven't been found yet. Its rule is a `where` and not a claim,
// since a user's release needs it for a guard in generic code.
pub data Unfilled { area: Area, pieces: List<Area> }
  where pieces.all(piece => piece.is_within(area) and not piece.is_empty())

pub spec fn Unfilled.has(self, x: Int, y: Int) -> Bool {
  @pieces.count(piece => piece.has(x, y)) > 0
}

// Takes what another patch has of this one's unfilled pieces, and cuts that out of them.
pub fn Patch.fill_from(edit self, other: Patch, edit unfilled: Unfilled) {
  claim @area == old @area and unfilled.area == old unfilled.area
  claim every x: Int, y: Int {
    if @area.has(x, y) and not unfilled.has(x, y) {
      (other.area.has(x, y) and @at(x, y) == other.at(x, y))
        or (not (old unfilled).has(x, y) and @at(x, y) == (old self).at(x, y))
    }
  }

  if not unfilled.pieces.any(piece => piece.touches(other.area)) { return }
  @copy_overlap(other)

  // allow(slow-guard): the test goes once through the list that has just been made.
  unfilled.pieces = cut_from_each(unfilled.pieces, other.area)
}
