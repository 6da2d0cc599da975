// What the package needs of a display, and a picture in memory that can stand in for one.
import ./geometry { Area, Point, Rect, Transfer, plan_copy }

// A color as 0xRRGGBB. The top byte is the application's, and pointers never change it.
pub type Pixel = u32

// Every run that a Screen reads or writes is inside the framebuffer, in one row, and not empty.
pub trait Framebuffer: Owned {
  // The size mustn't change while a Screen has the framebuffer.
  width(self) -> Size
    claim if @known_rounded_pixels() is some(known) { result == known.width }

  height(self) -> Size
    claim if @known_rounded_pixels() is some(known) { result == known.height }

  // Fills `pixels` with the rounded colors that were last written, from (x, y) rightward.
  read_run(self, x: Size, y: Size, edit pixels: [Pixel])
    claim if @known_rounded_pixels() is some(known) {
      every i in 0..pixels.size { pixels[i] == known.at(x + i, y) }
    }

  write_run(edit self, x: Size, y: Size, pixels: [Pixel])
    claim (@known_pixels() is none) == ((old self).known_pixels() is none)
    claim (@known_rounded_pixels() is none) == ((old self).known_rounded_pixels() is none)
    claim if (old self).known_rounded_pixels() is some(before)
        and @known_rounded_pixels() is some(after) {
          after.width == before.width
            and after.height == before.height
            and every column: Int, row: Int {
              after.at(column, row)
                == if row == y and x <= column < x + pixels.size {
                  @rounded_color(pixels[column - x])
                } else {
                  before.at(column, row)
                }
            }
        }
    claim every color: Pixel { @rounded_color(color) == (old self).rounded_color(color) }

  // Returns what the display gives back once `color` is written. That depends on the color alone,
  // never changes, and leaves alone any color that the display gives back. A display that keeps all
  // 32 bits can leave this out.
  rounded_color(self, color: Pixel) -> Pixel uses nothing { color }

  // A display that can move a rectangle within its own memory sets this, and has `own_copy`. Any
  // other leaves out both, and then none of the code that uses them is built or proved for it.
  const offers_own_copy: Bool = false

  // Makes the rectangle at `corner` hold what `source` held, and changes nothing else. The two may
  // overlap. A Screen asks only for a copy that has a pixel, and is wholly inside the framebuffer
  // at both ends. A display that leaves this out makes the copy with its reads and writes.
  own_copy(edit self, source: Rect, corner: Point) {
    claim (@known_pixels() is none) == ((old self).known_pixels() is none)
    claim (@known_rounded_pixels() is none) == ((old self).known_rounded_pixels() is none)
    claim if (old self).known_rounded_pixels() is some(before)
        and @known_rounded_pixels() is some(after)
        and before.can_copy(source, corner) {
      after.is_copied_from(before, source, corner)
    }

    claim every color: Pixel { @rounded_color(color) == (old self).rounded_color(color) }

    copy_by_runs(edit self, source, corner)
  }

  // These last two are only for proofs, and can be left out. If a display says what it holds, it
  // has to prove the claims above, and the Screen's claims about colors then cover it.

  // A display that keeps all 32 bits says what it holds here.
  spec known_pixels(self) -> Bitmap? {
    claim if result is not none {
      every color: Pixel { @rounded_color(color) == color }
    }

    none
  }

  // A display that rounds says what it holds here instead.
  spec known_rounded_pixels(self) -> Bitmap? {
    claim if @known_pixels() is not none { result == @known_pixels() }

    // Rounding leaves alone what the display holds now, and whatever it may come to hold.
    claim if result is some(known) {
      (every pixel in known.pixels { @rounded_color(pixel) == pixel }) and every color: Pixel {
        @rounded_color(@rounded_color(color)) == @rounded_color(color)
      }
    }

    @known_pixels()
  }
}

// Makes a copy by reading each row and writing it back. An empty one does nothing, wherever it is.
pub fn copy_by_runs<F: Framebuffer>(edit frame: F, source: Rect, corner: Point) {
  spec start = old frame
  claim is_like(frame, start)
  claim if start.known_rounded_pixels() is some(before)
      and frame.known_rounded_pixels() is some(after)
      and before.can_copy(source, corner) {
    after.is_copied_from(before, source, corner)
  }

  if source.width <= 0 or source.height <= 0 { return }
  bounds = Area { left: 0, top: 0, right: frame.width(), bottom: frame.height() }
  dx = i128(corner.x) - source.x
  dy = i128(corner.y) - source.y
  Transfer { from, to } = plan_copy(bounds.clip(source), dx, dy, bounds)
  if from.rect() != source { panic("the copy isn't inside the framebuffer") }
  var row = List.filled(from.width(), Pixel(0))
  for step in 0..from.height() {
    invariant if start.known_rounded_pixels() is some(before)
        and frame.known_rounded_pixels() is some(after) {
      spec skipped = if to.top > from.top { from.height() - step } else { 0 }
      after.is_copied_from(
        before,
        Rect { ..source, y: from.top + skipped, height: step },
        Point { ..corner, y: to.top + skipped },
      )
    }

    // A copy downward starts at the bottom, so that each row is read before it's overwritten.
    y = if to.top > from.top { from.height() - 1 - step } else { step }

    // This is what every display is promised of its runs.
    prove bounds.has_run(from.left, from.top + y, row.size)
      and bounds.has_run(to.left, to.top + y, row.size)
    frame.read_run(from.left, from.top + y, edit row)
    frame.write_run(to.left, to.top + y, row)
  }
}

// True if it rounds as it did `before`, and says as much about what it holds.
spec fn is_like<F: Framebuffer>(frame: F, before: F) -> Bool {
  (frame.known_pixels() is none) == (before.known_pixels() is none)
    and (frame.known_rounded_pixels() is none) == (before.known_rounded_pixels() is none)
    and every color: Pixel { frame.rounded_color(color) == before.rounded_color(color) }
}

// The pixels are in rows, from the top.
pub type Bitmap {
  pub readonly width: Size,
  pub readonly height: Size,
  pub readonly pixels: List<Pixel>,
} where pixels.size == width * height

pub Bitmap is Equal

pub data WrongSize { width: Size, height: Size, pixel_count: Size }

WrongSize is Shown {
  fn text(self) -> Text {
    "{@pixel_count} pixels don't make a picture of {@width} by {@height}"
  }
}

pub fn Bitmap.filled(width: Size, height: Size, color: Pixel) -> Bitmap {
  claim result.width == width and result.height == height
  claim every pixel in result.pixels { pixel == color }

  pixel_count = width.checked_mul(height) else panic("the bitmap is too large for memory")
  Bitmap { width, height, pixels: List.filled(pixel_count, color) }
}

pub fn Bitmap.from_pixels(width: Size, height: Size, take pixels: List<Pixel>) -> Bitmap
    fails WrongSize {
  claim fails == (old pixels.size != width * height)

  if pixels.size != i128(width) * height {
    fail WrongSize { width, height, pixel_count: pixels.size }
  }

  Bitmap { width, height, pixels }
}

pub fn Bitmap.pixel(self, x: Int, y: Int) -> Pixel? {
  if 0 <= x < @width and 0 <= y < @height { @pixels[y * @width + x] } else { none }
}

// This is 0 outside the bitmap.
internal spec fn Bitmap.at(self, x: Int, y: Int) -> Pixel {
  if 0 <= x < @width and 0 <= y < @height { @pixels[y * @width + x] } else { 0 }
}

// True if a copy has at least one pixel, and is wholly inside the bitmap at both ends.
pub spec fn Bitmap.can_copy(self, source: Rect, corner: Point) -> Bool {
  source.width > 0
    and source.height > 0
    and 0 <= source.x <= @width - source.width
    and 0 <= source.y <= @height - source.height
    and 0 <= corner.x <= @width - source.width
    and 0 <= corner.y <= @height - source.height
}

// True if the rectangle at `corner` holds what `source` held `before`, and nothing else has
// changed.
pub spec fn Bitmap.is_copied_from(self, before: Bitmap, source: Rect, corner: Point) -> Bool {
  @width == before.width and @height == before.height and every x: Int, y: Int {
    spec from_x = x - corner.x + source.x
    spec from_y = y - corner.y + source.y
    @at(x, y)
      == if source.has(from_x, from_y) { before.at(from_x, from_y) } else { before.at(x, y) }
  }
}

// Returns `count` pixels from (x, y) rightward.
pub fn Bitmap.run(self, x: Size, y: Size, count: Size) -> edit [Pixel] {
  require x + count <= @width, y < @height

  start = y * @width + x
  @pixels[start..start + count]
}

pub Bitmap is Framebuffer {
  spec fn known_pixels(self) -> Bitmap? { self }

  fn width(self) -> Size { @width }

  fn height(self) -> Size { @height }

  fn read_run(self, x: Size, y: Size, edit pixels: [Pixel]) {
    @check_run(x, y, pixels.size)
    pixels.copy_from(@run(x, y, pixels.size))
  }

  fn write_run(edit self, x: Size, y: Size, pixels: [Pixel]) {
    @check_run(x, y, pixels.size)
    proof rows_are_apart(@width, y)  // A program that adds the package needs this step.
    @run(x, y, pixels.size).copy_from(pixels)
  }
}

// When pixels are kept in rows, each other row's are before row `y` or after it.
pub proof fn rows_are_apart(width: Size, y: Int) {
  claim every row: Int {
    (row >= y or row * width + width <= y * width)
      and (row <= y or row * width >= y * width + width)
  } by {
    // The rows above end before it starts.
    if row < y { mul_monotonic(row + 1, y, width) }

    // The rows below start after it ends.
    if row > y { mul_monotonic(y + 1, row, width) }
  }
}

// A Screen is proved never to ask for such a run, but your own code can.
inline fn Bitmap.check_run(self, x: Size, y: Size, count: Size) {
  if x + count > @width or y >= @height { panic("the run isn't inside the bitmap") }
}
