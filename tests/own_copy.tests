// Small scenes on a display that can copy within its own memory.
import random
import softcursor { Bitmap, Framebuffer, Pixel, Point, Rect, Screen, Shape }
import ./helpers { at, numbered, rect }
import ./spy { Bus, Recorder, Spy, pixel_count, pixels_of, shown, traffic }

with Bus = Recorder {}

// It has the number of pixels that were read, and the x and y of each one that was written.
data Cost { copies: List<(Rect, Point)> = [], reads: Int = 0, writes: List<(Int, Int)> = [] }

// Returns the cost since it was last called.
fn cost() -> Cost {
  calls = traffic()
  Cost { copies: calls.copies, reads: pixel_count(calls.reads), writes: pixels_of(calls.writes) }
}

fn small_screen() -> Screen<Spy<1>> { Screen.new(Spy<1>.new(numbered(4, 3))) }

fn whole_row(y: Int) -> List<(Int, Int)> { [(0, y), (1, y), (2, y), (3, y)] }

test "a copy is one command" {
  var screen = small_screen()
  screen.copy_rect(rect(0, 0, 2, 2), at(2, 1))
  expect cost() == Cost { copies: [(rect(0, 0, 2, 2), at(2, 1))] }
  expect shown(screen) == [1, 2, 3, 4, 5, 6, 1, 2, 9, 10, 5, 6]
}

test "a scroll is one command, and the writes for its gap" {
  var screen = small_screen()
  screen.scroll_rect(screen.rect(), 0, -1, 0)
  expect cost() == Cost { copies: [(rect(0, 1, 4, 2), at(0, 0))], writes: whole_row(2) }
  expect shown(screen) == [5, 6, 7, 8, 9, 10, 11, 12, 0, 0, 0, 0]
}

test "a copy that overlaps its source is still one command" {
  var screen = small_screen()
  screen.copy_rect(rect(0, 0, 3, 2), at(1, 1))
  expect cost() == Cost { copies: [(rect(0, 0, 3, 2), at(1, 1))] }
  expect shown(screen) == [1, 2, 3, 4, 5, 1, 2, 3, 9, 5, 6, 7]
}

test "a copy is clipped before the display gets it" {
  var screen = small_screen()
  screen.copy_rect(rect(2, -1, 4, 4), at(0, 0))
  expect cost() == Cost { copies: [(rect(2, 0, 2, 2), at(0, 1))] }
  expect shown(screen) == [1, 2, 3, 4, 3, 4, 7, 8, 7, 8, 11, 12]
}

test "a diagonal scroll fills a gap on two sides" {
  var screen = small_screen()
  screen.scroll_rect(rect(1, 0, 3, 3), 1, 1, 0)
  expect cost() == Cost {
    copies: [(rect(1, 0, 2, 2), at(2, 1))],
    writes: [(1, 0), (2, 0), (3, 0), (1, 1), (1, 2)],
  }

  expect shown(screen) == [1, 0, 0, 0, 5, 0, 2, 3, 9, 0, 6, 7]
}

test "the display gets no copy if nothing is left to copy" {
  var screen = small_screen()
  screen.copy_rect(rect(0, 0, 0, 3), at(1, 0))
  screen.copy_rect(screen.rect(), at(Int.max_value(), 0))
  expect cost() == Cost {}
  screen.scroll_rect(screen.rect(), 0, 3, 0)
  expect cost() == Cost { writes: whole_row(0) + whole_row(1) + whole_row(2) }
  expect shown(screen) == List.filled(12, u32(0))
}

test "a display that offers no copy is read and written" {
  var screen = Screen.new(Spy<0>.new(numbered(4, 3)))
  screen.scroll_rect(screen.rect(), 0, -1, 0)
  expect cost() == Cost { reads: 8, writes: whole_row(0) + whole_row(1) + whole_row(2) }
  expect shown(screen) == [5, 6, 7, 8, 9, 10, 11, 12, 0, 0, 0, 0]
}

test "a display that rounds may copy too" {
  var screen = Screen.new(Spy<1>.new(Bitmap.filled(4, 3, 0), :masked))
  screen.fill_rect(rect(0, 0, 4, 1), 0x17_1717)
  _ = cost()
  screen.copy_rect(rect(0, 0, 4, 1), at(0, 2))
  expect cost() == Cost { copies: [(rect(0, 0, 4, 1), at(0, 2))] }
  expect screen.read_rect(rect(0, 2, 4, 1)).pixels == List.filled(4, u32(0x10_1410))
}

test "the display's copy neither picks up a pointer nor lands on one" {
  var screen = small_screen()
  _ = screen.add(Shape.from_art("#"), at(3, 1))
  _ = cost()
  screen.scroll_rect(screen.rect(), 0, -1, 0)
  expect cost() == Cost {
    copies: [(rect(0, 1, 3, 2), at(0, 0))],
    reads: 2,
    writes: [(3, 0), (3, 1)] + whole_row(2),
  }

  expect shown(screen) == [5, 6, 7, 8, 9, 10, 11, 0, 0, 0, 0, 0]
  expect screen.close().pixels == [5, 6, 7, 8, 9, 10, 11, 12, 0, 0, 0, 0]
}

test "a hidden pointer isn't in the way" {
  var screen = small_screen()
  screen.hide(screen.add(Shape.from_art("#"), at(1, 1)))
  _ = cost()
  screen.copy_rect(rect(0, 1, 4, 2), at(0, 0))
  expect cost() == Cost { copies: [(rect(0, 1, 4, 2), at(0, 0))] }
}

test "a copy onto the same place, or a scroll by nothing, is one command like any other" {
  var screen = small_screen()
  whole = Cost { copies: [(rect(0, 0, 4, 3), at(0, 0))] }
  screen.copy_rect(screen.rect(), at(0, 0))
  expect cost() == whole
  screen.scroll_rect(screen.rect(), 0, 0, 0)
  expect cost() == whole and shown(screen) == numbered(4, 3).pixels
}

test "a display that offers no copy is read and written even when nothing moves" {
  var screen = Screen.new(Spy<0>.new(numbered(4, 3)))
  whole = Cost { reads: 12, writes: whole_row(0) + whole_row(1) + whole_row(2) }
  screen.copy_rect(screen.rect(), at(0, 0))
  expect cost() == whole
  screen.scroll_rect(screen.rect(), 0, 0, 0)
  expect cost() == whole and shown(screen) == numbered(4, 3).pixels
}

test "the display's copy doesn't go through clear ink" {
  var screen = small_screen()
  _ = screen.add(Shape.new(4, 3, at(0, 0), (_, _) => :clear), at(0, 0))
  expect cost().writes == []
  screen.scroll_rect(screen.rect(), 0, -1, 0)
  expect cost() == Cost { reads: 8, writes: whole_row(0) + whole_row(1) + whole_row(2) }
  expect shown(screen) == [5, 6, 7, 8, 9, 10, 11, 12, 0, 0, 0, 0]
  _ = screen.close()
  expect cost() == Cost {}
}

test "a 640 by 480 screen scrolls around an arrow in four commands" {
  var screen = Screen.new(Spy<1>.new(numbered(640, 480)))
  _ = screen.add(Shape.new(32, 32, at(0, 0), (_, _) => :invert), at(300, 200))
  _ = cost()
  screen.scroll_rect(screen.rect(), 0, -16, 0)
  scroll = cost()
  expect scroll.copies.size == 4 and scroll.reads == 32 * 48
  expect scroll.writes.size == 32 * 48 + 640 * 16
}

test "scattered pointers cost a few commands each" {
  var screen = Screen.new(Spy<1>.new(numbered(640, 480))), rng = random.new(1)
  var plain = Screen.new(numbered(640, 480))
  arrow = Shape.new(12, 20, at(0, 0), (_, _) => :invert)
  for _ in 0..40 {
    position = at(rng.below(640), rng.below(480))
    _ = screen.add(arrow, position)
    _ = plain.add(arrow, position)
  }

  _ = cost()

  // A hole adds three commands, and two more if it lies across an earlier cut. A pointer makes one
  // hole in a short, straight scroll, and otherwise two.
  (dx, dy, holes_each) = each((0, -16, 1), (8, 0, 1), (-5, 7, 2), (30, 40, 2))
  screen.scroll_rect(screen.rect(), dx, dy, 0)
  plain.scroll_rect(plain.rect(), dx, dy, 0)
  expect cost().copies.size <= 1 + 40 * holes_each * 5
  expect shown(screen) == plain.framebuffer().pixels
  expect screen.close().pixels == plain.close().pixels
}
