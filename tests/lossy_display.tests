// Small scenes on displays that keep fewer than 32 bits.
import softcursor { Bitmap, Framebuffer, Pixel, Point, Screen, Shape }
import ./helpers { at, dot }
import ./spy { Bus, Recorder, black_screen, shown, written }

with Bus = Recorder {}

fn white(opacity: u8) -> Shape { dot(0xff_ffff, opacity) }

test "a fill and an edit leave no mark where a pointer was" {
  var screen = black_screen(2, 1, :masked), given = List<Pixel>()
  _ = screen.add(Shape.from_art("#"), at(0))
  screen.fill_rect(screen.rect(), 0x17_1717)
  expect screen.read_rect(screen.rect()).pixels == [0x10_1410, 0x10_1410]
  screen.edit_rect(screen.rect(), (_, edit row) => {
    given.extend(row)
    for edit pixel in row { pixel += 0x01_0101 }
  })

  expect given == [0x10_1410, 0x10_1410]
  expect screen.close().pixels == [0x10_1410, 0x10_1410]
}

test "a bitmap loses its top byte beneath a pointer too" {
  var screen = black_screen(2, 1, :no_top_byte)
  _ = screen.add(Shape.from_art("x"), at(0))
  screen.draw_bitmap(Bitmap.filled(2, 1, 0xff33_6699), at(0))
  expect shown(screen) == [0xcc_9966, 0x33_6699]
  expect screen.read_rect(screen.rect()).pixels == [0x33_6699, 0x33_6699]
}

test "a scroll's background is rounded beneath a pointer too" {
  var screen = black_screen(3, 1, :stretched)
  screen.draw_bitmap(Bitmap.filled(1, 1, 0xff_ffff), at(0))
  _ = screen.add(Shape.from_art("#"), at(0))
  screen.scroll_rect(screen.rect(), 2, 0, 0x80_8080)
  expect screen.read_rect(screen.rect()).pixels == [0x84_8284, 0x84_8284, 0xff_ffff]
  expect shown(screen) == [0, 0x84_8284, 0xff_ffff]
}

test "a pointer that's too faint to show writes nothing" {
  var screen = black_screen(2, 1, :masked)
  pointer = screen.add(white(3), at(0))
  screen.move(pointer, at(1))
  expect written() == []
  screen.set_shape(pointer, white(4))
  expect written() == [1] and shown(screen) == [0, 0x00_0400]
}

test "pointers are mixed in full color, and rounded after the topmost" {
  var screen = black_screen(1, 1, :black_and_white)
  first = screen.add(white(100), at(0))
  expect written() == []
  _ = screen.add(white(100), at(0))
  expect written() == [0] and shown(screen) == [0xff_ffff]
  screen.hide(first)
  expect written() == [0] and shown(screen) == [0]
}
