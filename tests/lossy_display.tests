// Small scenes on displays that keep fewer than 32 bits.
import softcursor { Bitmap, Framebuffer, Pixel, Point, Screen, Shape }
import ../model { Rounding }
import ./helpers { at }

// It has one row, and lists the x of each pixel that's written.
type Strip { rounding: Rounding, memory: Bitmap, written: List<Int> = [] }

Strip is Framebuffer {
  fn width(self) -> Size { @memory.width }

  fn height(self) -> Size { @memory.height }

  fn read_run(self, x: Size, y: Size, edit pixels: [Pixel]) { @memory.read_run(x, y, edit pixels) }

  fn write_run(edit self, x: Size, y: Size, pixels: [Pixel]) {
    for i in 0..pixels.size { @written.push(x + i) }
    @memory.write_run(x, y, pixels.map(pixel => @rounding.apply(pixel)))
  }

  fn rounded_color(self, color: Pixel) -> Pixel { @rounding.apply(color) }
}

fn black_screen(rounding: Rounding, width: Size) -> Screen<Strip> {
  Screen.new(Strip { rounding, memory: Bitmap.filled(width, 1, 0) })
}

fn white(opacity: u8) -> Shape { Shape.from_bitmap(Bitmap.filled(1, 1, 0xff_ffff), opacity) }

fn shown(screen: Screen<Strip>) -> List<Pixel> { screen.framebuffer().memory.pixels }

fn written(screen: Screen<Strip>) -> List<Int> { screen.framebuffer().written }

test "a fill and an edit leave no mark where a pointer was" {
  var screen = black_screen(:masked, 2), given = List<Pixel>()
  _ = screen.add(Shape.from_art("#"), at(0))
  screen.fill_rect(screen.rect(), 0x17_1717)
  expect screen.read_rect(screen.rect()).pixels == [0x10_1410, 0x10_1410]
  screen.edit_rect(screen.rect(), (_, edit row) => {
    given.extend(row)
    for edit pixel in row { pixel += 0x01_0101 }
  })

  expect given == [0x10_1410, 0x10_1410]
  expect screen.close().memory.pixels == [0x10_1410, 0x10_1410]
}

test "a bitmap loses its top byte beneath a pointer too" {
  var screen = black_screen(:no_top_byte, 2)
  _ = screen.add(Shape.from_art("x"), at(0))
  screen.draw_bitmap(Bitmap.filled(2, 1, 0xff33_6699), at(0))
  expect shown(screen) == [0xcc_9966, 0x33_6699]
  expect screen.read_rect(screen.rect()).pixels == [0x33_6699, 0x33_6699]
}

test "a scroll's background is rounded beneath a pointer too" {
  var screen = black_screen(:stretched, 3)
  screen.draw_bitmap(Bitmap.filled(1, 1, 0xff_ffff), at(0))
  _ = screen.add(Shape.from_art("#"), at(0))
  screen.scroll_rect(screen.rect(), 2, 0, 0x80_8080)
  expect screen.read_rect(screen.rect()).pixels == [0x84_8284, 0x84_8284, 0xff_ffff]
  expect shown(screen) == [0, 0x84_8284, 0xff_ffff]
}

test "a pointer that's too faint to show writes nothing" {
  var screen = black_screen(:masked, 2)
  pointer = screen.add(white(3), at(0))
  screen.move(pointer, at(1))
  expect written(screen) == []
  screen.set_shape(pointer, white(4))
  expect written(screen) == [1] and shown(screen) == [0, 0x00_0400]
}

test "pointers are mixed in full color, and rounded after the topmost" {
  var screen = black_screen(:black_and_white, 1)
  first = screen.add(white(100), at(0))
  expect written(screen) == []
  _ = screen.add(white(100), at(0))
  expect written(screen) == [0] and shown(screen) == [0xff_ffff]
  screen.hide(first)
  expect written(screen) == [0, 0] and shown(screen) == [0]
}
