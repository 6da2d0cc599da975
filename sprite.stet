// A shape at a place on the screen.
import ./framebuffer { Pixel }
import ./geometry { Area, Point, nowhere }
import ./ink { painted }
import ./shape { Shape }

// `area` is the part of the screen that it covers, which is empty unless it's drawn. The skipped
// columns and rows of the shape are those that hang off the screen's left and top.
pub type Sprite {
  pub readonly shape: Shape,
  pub readonly position: Point,
  pub readonly is_drawn: Bool,
  pub readonly area: Area = nowhere,
  skipped_columns: Size = 0,
  skipped_rows: Size = 0,
}
  where area.is_empty()
    or (skipped_columns + area.width() <= shape.width()
      and skipped_rows + area.height() <= shape.height())
  claim @area.is_empty()
    or (@skipped_columns == @area.left - @position.x + @shape.hotspot.x
      and @skipped_rows == @area.top - @position.y + @shape.hotspot.y)

pub fn Sprite.new(take shape: Shape, position: Point, is_drawn: Bool, screen: Area) -> Sprite {
  claim result.position == position and identical(result.shape, old shape)
  claim result.is_drawn == is_drawn
  claim result.is_placed_on(screen) and screen.holds(result.area)

  left = i128(position.x) - shape.hotspot.x
  top = i128(position.y) - shape.hotspot.y
  area = screen.within(left, top, left + shape.width(), top + shape.height())
  if not is_drawn or area.is_empty() { return Sprite { shape, position, is_drawn } }
  Sprite {
    shape,
    position,
    is_drawn,
    area,
    skipped_columns: Int(area.left - left),
    skipped_rows: Int(area.top - top),
  }
}

pub fn Sprite.undrawn(self) -> Sprite {
  claim result.area == nowhere

  Sprite { shape: @shape, position: @position, is_drawn: false }
}

// Its area is exactly the part of its rectangle that's on the screen, or none if it isn't drawn.
pub spec fn Sprite.is_placed_on(self, screen: Area) -> Bool {
  every x: Int, y: Int {
    @area.has(x, y) == (@is_drawn and screen.has(x, y) and @covers(x, y))
  }
}

pub spec fn Sprite.covers(self, x: Int, y: Int) -> Bool {
  0 <= x - @position.x + @shape.hotspot.x < @shape.width()
    and 0 <= y - @position.y + @shape.hotspot.y < @shape.height()
}

// The area is no larger than the shape, whose pixels are in a list. So a patch can hold it.
pub proof fn area_fits_in_memory(sprite: Sprite) { claim sprite.area.fits_in_memory() }

// The most pixels that it may have on the screen.
pub spec fn Sprite.most_pixels(self) -> Int {
  if @is_drawn { @shape.width() * @shape.height() } else { 0 }
}

// The area has no more pixels than the shape does, and none unless it's drawn.
pub proof fn area_has_no_more_pixels(sprite: Sprite, screen: Area) {
  require sprite.is_placed_on(screen)
  claim sprite.area.width() * sprite.area.height() <= sprite.most_pixels()

  if sprite.area.is_empty() { return }
  prove sprite.area.has(sprite.area.left, sprite.area.top)
}

// The color of the screen's (x, y) with the sprite over it. The hotspot lands on the position,
// whichever edges the shape hangs off.
pub spec fn Sprite.over(self, x: Int, y: Int, beneath: Pixel) -> Pixel {
  opaque
  if not @area.has(x, y) { return beneath }
  column = x - @position.x + @shape.hotspot.x
  row = y - @position.y + @shape.hotspot.y
  painted(beneath, @shape.ink_at(column, row))
}

// The color of the screen's (x, y) with some sprites over it, from the bottom up.
pub spec fn stacked(sprites: [Sprite], x: Int, y: Int, beneath: Pixel) -> Pixel {
  top = sprites.last() else return beneath
  top.over(x, y, stacked(sprites[..sprites.size - 1], x, y, beneath))
}

// The sprites from `start` to `end` make no difference to a pixel that none of them covers.
pub proof fn misses_change_nothing(
  sprites: [Sprite],
  start: Int,
  end: Int,
  x: Int,
  y: Int,
  beneath: Pixel,
) {
  require 0 <= start <= end <= sprites.size
  require every i in start..end { not sprites[i].area.has(x, y) }
  decreases end
  claim stacked(sprites[..end], x, y, beneath) == stacked(sprites[..start], x, y, beneath)

  if start < end {
    misses_change_nothing(sprites, start, end - 1, x, y, beneath)
  }
}

pub spec fn misses_all(sprites: [Sprite], area: Area) -> Bool {
  every sprite in sprites {
    every x: Int, y: Int { not (area.has(x, y) and sprite.area.has(x, y)) }
  }
}

// An area that no sprite touches shows just what's beneath them.
pub proof fn bare_where_missed(sprites: [Sprite], area: Area) {
  require misses_all(sprites, area)
  claim every x: Int, y: Int, beneath: Pixel {
    if area.has(x, y) { stacked(sprites, x, y, beneath) == beneath }
  }
}

// Outside a sprite's area, the stack looks the same without it.
pub proof fn same_without(sprites: [Sprite], index: Int) {
  require 0 <= index < sprites.size
  claim every x: Int, y: Int, beneath: Pixel {
    if not sprites[index].area.has(x, y) {
      stacked(sprites, x, y, beneath) == stacked(sprites.without(index), x, y, beneath)
    }
  }
}

// When one sprite is changed or moved in the order, the stack looks the same outside its areas.
pub proof fn same_elsewhere(before: [Sprite], from: Int, after: [Sprite], to: Int) {
  require 0 <= from < before.size, 0 <= to < after.size, after.without(to) == before.without(from)
  claim every x: Int, y: Int, beneath: Pixel {
    if not before[from].area.has(x, y) and not after[to].area.has(x, y) {
      stacked(after, x, y, beneath) == stacked(before, x, y, beneath)
    }
  }

  same_without(before, from)
  same_without(after, to)
}

// Returns the sprites of some items, without those that make no difference inside `a` or `b`.
// It takes any items so that a caller needn't copy every pointer's sprite into a list first. It's
// inline so that the test of `b` costs nothing where that's left out.
pub inline fn touching<T>(
  items: [T],
  sprite_of: pure fn(T) -> read Sprite,
  a: Area,
  b: Area = nowhere,
) -> List<Sprite> {
  spec sprites = items.map(item => sprite_of(item))
  claim every x: Int, y: Int, beneath: Pixel {
    if a.has(x, y) or b.has(x, y) {
      stacked(result, x, y, beneath) == stacked(sprites, x, y, beneath)
    }
  }

  var kept = List<Sprite>()
  for item in items {
    sprite = sprite_of(item)
    if sprite.area.touches(a) or sprite.area.touches(b) { kept.push(sprite) }
  }

  kept
}

pub inline fn paint_all(sprites: [Sprite], x: Size, y: Size, edit pixels: [Pixel]) {
  claim every i in 0..pixels.size { pixels[i] == stacked(sprites, x + i, y, (old pixels)[i]) }

  for sprite in sprites { sprite.paint(x, y, edit pixels) }
}

// Paints whatever part of the sprite crosses a run of pixels that starts at (x, y).
pub fn Sprite.paint(self, x: Size, y: Size, edit pixels: [Pixel]) {
  claim every i in 0..pixels.size { pixels[i] == @over(x + i, y, (old pixels)[i]) }

  (left, right) = @area.crossing(x, y, pixels.size) else return
  column = left - @area.left + @skipped_columns
  row = y - @area.top + @skipped_rows
  @shape.paint(column, row, edit pixels[left - x..right - x])
}
