// Counts what crosses the bus to a display that's reached through a port, as a real one would be.
import softcursor { Bitmap, Framebuffer, Pixel, Point, Rect, Screen, Shape, UnknownPointer }
import ./helpers { at, bar, dot }
import ./spy { Bus, Recorder, Spy, Traffic, black_screen, pixel_count, pixels_of, shown, traffic }

with Bus = Recorder {}

data Cost { reads: Int = 0, writes: Int = 0 }

// Counts the pixels that have been read and written since it was last called.
fn cost() -> Cost {
  calls = traffic()
  Cost { reads: pixel_count(calls.reads), writes: pixel_count(calls.writes) }
}

fn gray_screen() -> Screen<Spy<0>> { Screen.new(Spy<0>.new(Bitmap.filled(200, 200, 0x40_4040))) }

fn square(side: Size) -> Shape { Shape.from_bitmap(Bitmap.filled(side, side, 0xff_0000), 200) }

test "a step of one pixel writes two edges of a plain drag image, and reads one" {
  var screen = gray_screen()
  image = screen.add(square(100), Point { x: 10, y: 10 }, :drag_image)
  _ = cost()
  screen.move(image, Point { x: 11, y: 10 })
  expect cost() == Cost { reads: 100, writes: 200 }
}

test "a pointer that crosses a drag image doesn't redraw the image" {
  var screen = gray_screen()
  _ = screen.add(square(100), Point { x: 10, y: 10 }, :drag_image)
  pointer = screen.add(Shape.from_art("xx\nxx"), Point { x: 50, y: 50 })
  _ = cost()
  screen.move(pointer, Point { x: 50, y: 51 })
  expect cost() == Cost { reads: 2, writes: 4 }
}

test "drawing costs only the pixels that are drawn, beside a pointer or beneath one" {
  var screen = gray_screen()
  _ = screen.add(square(100), Point { x: 10, y: 10 })
  _ = cost()
  screen.fill_rect(Rect { x: each(0, 7, 50, 110), y: 50, width: 5, height: 2 }, 0)
  expect cost() == Cost { reads: 0, writes: 10 }
}

test "a read writes nothing, and nor does a copy at its source" {
  var screen = gray_screen()
  _ = screen.add(square(100), Point { x: 10, y: 10 })
  _ = cost()
  beneath = Rect { x: 20, y: 20, width: 5, height: 2 }
  _ = screen.read_rect(beneath)
  expect cost().writes == 0
  screen.copy_rect(beneath, Point { x: 150, y: 150 })
  expect cost().writes == 10
}

test "a call that changes nothing costs nothing" {
  var screen = gray_screen()
  pointer = screen.add(square(100), Point { x: 10, y: 10 })
  _ = cost()
  screen.move(pointer, Point { x: 10, y: 10 })
  screen.show(pointer)
  screen.raise(pointer)
  screen.set_shape(pointer, square(100))
  expect cost() == Cost {}
}

test "a call with another screen's id fails, and costs nothing" {
  black = Spy<0>.new(Bitmap.filled(2, 1, 0))
  var left = Screen.new(black, 1), right = Screen.new(black, 2)
  on_left = left.add(Shape.from_art("o"), Point { x: 0, y: 0 })
  on_right = right.add(Shape.from_art("o"), Point { x: 0, y: 0 })
  _ = cost()
  expect right.move(on_left, Point { x: 1, y: 0 }) fails UnknownPointer {}
  expect right.set_shape(on_left, square(1)) fails UnknownPointer {}
  expect right.raise(on_left) fails UnknownPointer {}
  expect right.show(on_left) fails UnknownPointer {}
  expect right.hide(on_left) fails UnknownPointer {}
  expect right.remove(on_left) fails UnknownPointer {}
  expect cost() == Cost {}
  expect right.position(on_right) == Point { x: 0, y: 0 } and right.is_visible(on_right)
}

test "closing writes a pixel once, however many pointers are over it" {
  var screen = gray_screen()
  for x in [0, 0, 5] { _ = screen.add(square(10), Point { x, y: 0 }) }
  _ = cost()
  _ = screen.close()
  expect cost() == Cost { reads: 0, writes: 150 }
}

test "closing beneath 1,000 lines and a full-screen image writes each pixel once" {
  set_time_limit(120s)
  var screen = black_screen(1920, 1080)
  across = Shape.from_bitmap(Bitmap.filled(1920, 1, 0x80_8080))
  down = Shape.from_bitmap(Bitmap.filled(1, 1080, 0x80_8080))
  for n in 0..1000 by 2 {
    _ = screen.add(across, Point { x: 0, y: n })
    _ = screen.add(down, Point { x: n, y: 0 })
  }

  _ = screen.add(Shape.from_bitmap(Bitmap.filled(1920, 1080, 0x80_8080), 128), Point { x: 0, y: 0 })
  expect not shown(screen).has(0)
  _ = cost()
  expect screen.close().pixels == List.filled(1920 * 1080, u32(0))
  expect cost() == Cost { reads: 0, writes: 2_073_600 }
}

test "a run of changes may end on either side of a 64-pixel block, or of the screen's edge" {
  width = each(63, 64, 65, 127, 128, 129)
  x = each(0, 1)
  var screen = Screen.new(Spy<0>.new(Bitmap.filled(width + each(0, 1, 2), 1, 1)))
  _ = screen.add(Shape.from_bitmap(Bitmap.filled(width, 1, 2)), Point { x, y: 0 })
  pixels = shown(screen)
  expect pixels == List.filled_by(pixels.size, at => if x <= at < x + width { u32(2) } else { 1 })
  expect cost().writes == pixels.count(pixel => pixel == 2)
}

test "a pile of icons moves in one step, and writes just what changes" {
  var screen = gray_screen()
  arrow = screen.add(Shape.from_art("#\n##\n#o#"), Point { x: 50, y: 50 })
  for i in 0..3 {
    _ = screen.add_tied(square(48), arrow, Point { x: 6 * i, y: 6 * i }, :drag_image)
  }

  _ = screen.add_tied(square(12), arrow, Point { x: 52, y: -4 }, :drag_image)
  before = shown(screen)
  _ = cost()
  screen.move(arrow, Point { x: 62, y: 55 })
  after = shown(screen)
  places = List.filled_by(after.size, at => at)
  expect cost() == Cost {
    reads: places.count(at => before[at] == 0x40_4040 and after[at] != 0x40_4040),
    writes: places.count(at => before[at] != after[at]),
  }
}

test "nothing between a group's members is read or written" {
  var screen = gray_screen()
  first = screen.add(square(2), Point { x: 0, y: 0 })
  _ = screen.add_tied(square(2), first, Point { x: 190, y: 190 })
  _ = cost()
  screen.move(first, Point { x: 5, y: 5 })
  expect cost() == Cost { reads: 8, writes: 16 }
}

test "a lone pointer reads what it newly covers, and a group reads only what no pointer covered" {
  var screen = black_screen(8, 1)
  _ = screen.add(bar(8, 5), at(0), :drag_image)
  first = screen.add(dot(7), at(0))
  _ = traffic()
  screen.move(first, at(2))
  alone = traffic()
  expect pixels_of(alone.reads) == [(2, 0)] and pixels_of(alone.writes).sorted() == [(0, 0), (2, 0)]

  _ = screen.add_tied(dot(8), first, at(1))
  _ = traffic()
  screen.move(first, at(5))
  group = traffic()
  expect group.reads == [] and pixels_of(group.writes).sorted() == [(2, 0), (3, 0), (5, 0), (6, 0)]
  expect shown(screen) == [5, 5, 5, 5, 5, 7, 8, 5]
}

test "a new shape costs nothing while its carrier is hidden, and appears with the carrier" {
  var screen = black_screen(4, 1)
  carrier = screen.add(dot(7), at(0))
  carried = screen.add_tied(dot(8), carrier, at(1))
  screen.hide(carrier)
  _ = traffic()
  screen.set_shape(carried, bar(2, 9))
  expect traffic() == Traffic {}
  expect screen.is_visible(carried) and not screen.is_visible(carrier)
  screen.show(carrier)
  expect shown(screen) == [7, 9, 9, 0]
}

test "hiding a second time costs nothing, and one show brings a pointer back in its place" {
  var screen = black_screen(4, 1)
  lower = screen.add(bar(2, 7), at(0))
  _ = screen.add(bar(2, 8), at(1))
  screen.hide(lower)
  _ = traffic()
  screen.hide(lower)
  expect traffic() == Traffic {}
  screen.show(lower)
  expect pixels_of(traffic().writes) == [(0, 0)] and shown(screen) == [7, 8, 8, 0]
}
