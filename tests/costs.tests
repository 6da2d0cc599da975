// Counts what crosses the bus to a display that's reached through a port, as a real one would be.
import softcursor { Bitmap, Framebuffer, Pixel, Point, Rect, Screen, Shape, UnknownPointer }

port Bus {
  carry(direction: Direction, pixel_count: Size)
}

type Direction = from_display | to_display
data Traffic { reads: Int = 0, writes: Int = 0 }
shared type Meter { traffic: Traffic = Traffic {} }

fn Meter.reset(edit self) -> Traffic { replace(edit @traffic, Traffic {}) }

Meter is Bus {
  fn carry(edit self, direction: Direction, pixel_count: Size) {
    match direction {
      :from_display => @traffic.reads += pixel_count
      :to_display => @traffic.writes += pixel_count
    }
  }
}

with Bus = Meter {}

// Returns the traffic since it was last called.
fn traffic() -> Traffic { Bus.reset() }

type Display { memory: Bitmap }

Display is Framebuffer {
  fn width(self) -> Size { @memory.width }

  fn height(self) -> Size { @memory.height }

  fn read_run(self, x: Size, y: Size, edit pixels: [Pixel]) {
    Bus.carry(:from_display, pixels.size)
    @memory.read_run(x, y, edit pixels)
  }

  fn write_run(edit self, x: Size, y: Size, pixels: [Pixel]) {
    Bus.carry(:to_display, pixels.size)
    @memory.write_run(x, y, pixels)
  }
}

fn gray_screen() -> Screen<Display> {
  Screen.new(Display { memory: Bitmap.filled(200, 200, 0x40_4040) })
}

fn square(side: Size) -> Shape { Shape.from_bitmap(Bitmap.filled(side, side, 0xff_0000), 200) }

test "a step of one pixel writes two edges of a plain drag image, and reads one" {
  var screen = gray_screen()
  image = screen.add(square(100), Point { x: 10, y: 10 }, :drag_image)
  _ = traffic()
  screen.move(image, Point { x: 11, y: 10 })
  expect traffic() == Traffic { reads: 100, writes: 200 }
}

test "a pointer that crosses a drag image doesn't redraw the image" {
  var screen = gray_screen()
  _ = screen.add(square(100), Point { x: 10, y: 10 }, :drag_image)
  pointer = screen.add(Shape.from_art("xx\nxx"), Point { x: 50, y: 50 })
  _ = traffic()
  screen.move(pointer, Point { x: 50, y: 51 })
  expect traffic() == Traffic { reads: 2, writes: 4 }
}

test "drawing costs only the pixels that are drawn, beside a pointer or beneath one" {
  var screen = gray_screen()
  _ = screen.add(square(100), Point { x: 10, y: 10 })
  _ = traffic()
  screen.fill_rect(Rect { x: each(0, 7, 50, 110), y: 50, width: 5, height: 2 }, 0)
  expect traffic() == Traffic { reads: 0, writes: 10 }
}

test "a read writes nothing, and nor does a copy at its source" {
  var screen = gray_screen()
  _ = screen.add(square(100), Point { x: 10, y: 10 })
  _ = traffic()
  beneath = Rect { x: 20, y: 20, width: 5, height: 2 }
  _ = screen.read_rect(beneath)
  expect traffic().writes == 0
  screen.copy_rect(beneath, Point { x: 150, y: 150 })
  expect traffic().writes == 10
}

test "a call that changes nothing costs nothing" {
  var screen = gray_screen()
  pointer = screen.add(square(100), Point { x: 10, y: 10 })
  _ = traffic()
  screen.move(pointer, Point { x: 10, y: 10 })
  screen.show(pointer)
  screen.raise(pointer)
  screen.set_shape(pointer, square(100))
  expect traffic() == Traffic {}
}

test "a call with another screen's id fails, and costs nothing" {
  black = Display { memory: Bitmap.filled(2, 1, 0) }
  var left = Screen.new(black, 1), right = Screen.new(black, 2)
  on_left = left.add(Shape.from_art("o"), Point { x: 0, y: 0 })
  on_right = right.add(Shape.from_art("o"), Point { x: 0, y: 0 })
  _ = traffic()
  expect right.move(on_left, Point { x: 1, y: 0 }) fails UnknownPointer {}
  expect right.set_shape(on_left, square(1)) fails UnknownPointer {}
  expect right.raise(on_left) fails UnknownPointer {}
  expect right.show(on_left) fails UnknownPointer {}
  expect right.hide(on_left) fails UnknownPointer {}
  expect right.remove(on_left) fails UnknownPointer {}
  expect traffic() == Traffic {}
  expect right.position(on_right) == Point { x: 0, y: 0 } and right.is_visible(on_right)
}

test "closing writes a pixel once, however many pointers are over it" {
  var screen = gray_screen()
  for x in [0, 0, 5] { _ = screen.add(square(10), Point { x, y: 0 }) }
  _ = traffic()
  _ = screen.close()
  expect traffic() == Traffic { reads: 0, writes: 150 }
}

test "closing beneath 1,000 lines and a full-screen image writes each pixel once" {
  set_time_limit(120s)
  var screen = Screen.new(Display { memory: Bitmap.filled(1920, 1080, 0) })
  across = Shape.from_bitmap(Bitmap.filled(1920, 1, 0x80_8080))
  down = Shape.from_bitmap(Bitmap.filled(1, 1080, 0x80_8080))
  for n in 0..1000 by 2 {
    _ = screen.add(across, Point { x: 0, y: n })
    _ = screen.add(down, Point { x: n, y: 0 })
  }

  _ = screen.add(Shape.from_bitmap(Bitmap.filled(1920, 1080, 0x80_8080), 128), Point { x: 0, y: 0 })
  expect not screen.framebuffer().memory.pixels.has(0)
  _ = traffic()
  expect screen.close().memory == Bitmap.filled(1920, 1080, 0)
  expect traffic() == Traffic { reads: 0, writes: 2_073_600 }
}

test "a run of changes may end on either side of a 64-pixel block, or of the screen's edge" {
  width = each(63, 64, 65, 127, 128, 129)
  x = each(0, 1)
  var screen = Screen.new(Display { memory: Bitmap.filled(width + each(0, 1, 2), 1, 1) })
  _ = screen.add(Shape.from_bitmap(Bitmap.filled(width, 1, 2)), Point { x, y: 0 })
  shown = screen.framebuffer().memory.pixels
  expect shown == List.filled_by(shown.size, at => if x <= at < x + width { u32(2) } else { 1 })
  expect traffic().writes == shown.count(pixel => pixel == 2)
}

test "a pile of icons moves in one step, and writes just what changes" {
  var screen = gray_screen()
  arrow = screen.add(Shape.from_art("#\n##\n#o#"), Point { x: 50, y: 50 })
  for i in 0..3 {
    _ = screen.add_tied(square(48), arrow, Point { x: 6 * i, y: 6 * i }, :drag_image)
  }

  _ = screen.add_tied(square(12), arrow, Point { x: 52, y: -4 }, :drag_image)
  before = copy screen.framebuffer().memory.pixels
  _ = traffic()
  screen.move(arrow, Point { x: 62, y: 55 })
  after = screen.framebuffer().memory.pixels
  places = List.filled_by(after.size, at => at)
  expect traffic() == Traffic {
    reads: places.count(at => before[at] == 0x40_4040 and after[at] != 0x40_4040),
    writes: places.count(at => before[at] != after[at]),
  }
}

test "nothing between a group's members is read or written" {
  var screen = gray_screen()
  first = screen.add(square(2), Point { x: 0, y: 0 })
  _ = screen.add_tied(square(2), first, Point { x: 190, y: 190 })
  _ = traffic()
  screen.move(first, Point { x: 5, y: 5 })
  expect traffic() == Traffic { reads: 8, writes: 16 }
}
