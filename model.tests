// The plain version of the package, which the tests compare it with. It's written from SPEC.md and
// README.md, and must share no logic with the real code.
import ./geometry { Point, Rect }
import ./ink { Ink }

pub fn plain_paint(beneath: u32, ink: Ink) -> u32 {
  var pixel = Int(beneath) / 0x100_0000 * 0x100_0000
  for place in [1, 0x100, 0x1_0000] {
    level = Int(beneath) / place % 256
    pixel += place * match ink {
      :clear => level
      :invert => 255 - level
      :solid(color) => Int(color) / place % 256
      :translucent(color, opacity) => {
        (Int(color) / place % 256 * opacity + level * (255 - Int(opacity)) + 127) / 255
      }
    }
  }

  u32(pixel)
}

// The ways in which the tests' displays round.
pub type Rounding = all_bits | masked | stretched | no_top_byte | opaque_gray | black_and_white

pub fn Rounding.apply(self, color: u32) -> u32 {
  kept = color & 0xf8_fcf8  // 5 bits of red, 6 of green and 5 of blue
  brightness = ((color >> 16) & 0xff) + ((color >> 8) & 0xff) + (color & 0xff)
  match self {
    :all_bits => color
    :masked => kept
    :stretched => kept | ((kept >> 5) & 0x07_0007) | ((kept >> 6) & 0x00_0300)
    :no_top_byte => color & 0xff_ffff
    :opaque_gray => 0xff00_0000 + brightness / 3 * 0x01_0101
    :black_and_white => if brightness >= 384 { 0xff_ffff } else { 0 }
  }
}

pub data PlainShape { rows: List<List<Ink>>, width: Size, hotspot_x: Int, hotspot_y: Int }

// If it has a carrier's key, its x and y are the offset from that one.
pub data PlainPointer {
  key: Int,
  shape: PlainShape,
  carrier: Int? = none,
  x: Int,
  y: Int,
  is_drag_image: Bool,
  is_visible: Bool = true,
}

// The pointers are never drawn into the picture. They're in the order that they were added or
// raised.
pub data PlainScreen {
  width: Size,
  height: Size,
  rounding: Rounding,
  picture: List<u32>,
  pointers: List<PlainPointer> = [],
}

pub fn PlainScreen.display(self) -> List<u32> {
  var pixels = copy @picture
  drag_images = @pointers.filter(pointer => pointer.is_drag_image)
  for pointer in drag_images + @pointers.filter(pointer => not pointer.is_drag_image) {
    if not @is_drawn(pointer.key) { continue }
    position = @position(pointer.key)
    for row, inks in pointer.shape.rows {
      for column, ink in inks {
        x = i128(position.x) - pointer.shape.hotspot_x + column
        y = i128(position.y) - pointer.shape.hotspot_y + row
        if @index(x, y) is some(at) { pixels[at] = plain_paint(pixels[at], ink) }
      }
    }
  }

  pixels.map(pixel => @rounding.apply(pixel))
}

// Returns a pointer, its carrier, that one's carrier and so on.
fn PlainScreen.chain(self, key: Int) -> List<PlainPointer> {
  var chain = List<PlainPointer>(), next: Int? = key
  while @pointers.first_where(pointer => pointer.key == next) is some(pointer) {
    chain.push(pointer)
    next = pointer.carrier
  }

  chain
}

pub fn PlainScreen.position(self, key: Int) -> Point {
  var x = 0, y = 0
  for pointer in reverse @chain(key) {
    x = nearest_int(i128(x) + pointer.x)
    y = nearest_int(i128(y) + pointer.y)
  }

  Point { x, y }
}

fn nearest_int(sum: i128) -> Int { Int(min(max(sum, Int.min_value()), Int.max_value())) }

fn PlainScreen.is_drawn(self, key: Int) -> Bool { @chain(key).all(pointer => pointer.is_visible) }

// Returns the keys of a pointer and of all that it carries.
pub fn PlainScreen.group(self, key: Int) -> List<Int> {
  @pointers.map(pointer => pointer.key).filter(each => @chain(each).any(link => link.key == key))
}

pub fn PlainScreen.index(self, x: i128, y: i128) -> Int? {
  if 0 <= x < @width and 0 <= y < @height { Int(y * @width + x) } else { none }
}

pub fn PlainScreen.indexes_in(self, rect: Rect) -> List<Int> {
  List.filled_by(@picture.size, at => at).filter(at => is_inside(rect, at % @width, at / @width))
}

// Moves some pixels' indexes right and down, and leaves out those that go off the screen.
pub fn PlainScreen.shifted(self, indexes: [Int], dx: i128, dy: i128) -> List<Int> {
  indexes.filter_map(at => @index(dx + at % @width, dy + at / @width))
}

// Returns the indexes in a pointer's rectangle. It has none if it's hidden or has been removed.
pub fn PlainScreen.covered_by(self, key: Int) -> List<Int> {
  pointer = @pointers.first_where(each => each.key == key and @is_drawn(key)) else return []
  position = @position(key)
  var indexes = List<Int>()
  for row in 0..pointer.shape.rows.size {
    for column in 0..pointer.shape.width {
      x = i128(position.x) - pointer.shape.hotspot_x + column
      y = i128(position.y) - pointer.shape.hotspot_y + row
      if @index(x, y) is some(at) { indexes.push(at) }
    }
  }

  indexes
}

// Returns none if any pixel of the rectangle is off the screen.
pub fn PlainScreen.pixels_in(self, rect: Rect) -> List<u32>? {
  var pixels = List<u32>()
  if rect.width <= 0 { return pixels }
  for row in 0..rect.height {
    for column in 0..rect.width {
      pixels.push(@picture[try @index(i128(rect.x) + column, i128(rect.y) + row)])
    }
  }

  pixels
}

// Gives each pixel of the rectangle that's on the screen a new color, and returns their indexes.
pub fn PlainScreen.draw(edit self, rect: Rect, color_at: fn(Int, Int, u32) -> u32) -> List<Int> {
  var drawn = List<Int>()
  for at in 0..@picture.size {
    x = at % @width
    y = at / @width
    if is_inside(rect, x, y) {
      @picture[at] = @rounding.apply(color_at(x, y, @picture[at]))
      drawn.push(at)
    }
  }

  drawn
}

fn is_inside(rect: Rect, x: i128, y: i128) -> Bool {
  0 <= x - rect.x < rect.width and 0 <= y - rect.y < rect.height
}

pub fn PlainScreen.copy_rect(edit self, source: Rect, to_x: Int, to_y: Int) -> List<Int> {
  before = copy self
  var drawn = List<Int>()
  for at in 0..@picture.size {
    x = i128(at % @width) - to_x + source.x
    y = i128(at / @width) - to_y + source.y
    if is_inside(source, x, y) and before.index(x, y) is some(from) {
      @picture[at] = @rounding.apply(before.picture[from])
      drawn.push(at)
    }
  }

  drawn
}

pub fn PlainScreen.scroll_rect(
  edit self,
  rect: Rect,
  dx: Int,
  dy: Int,
  background: u32,
) -> List<Int> {
  before = copy self
  @draw(rect, (x, y, _) => {
    from = before.index(i128(x) - dx, i128(y) - dy) else return background
    if is_inside(rect, i128(x) - dx, i128(y) - dy) { before.picture[from] } else { background }
  })
}
