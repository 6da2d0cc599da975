// Shows the limit that README.md gives: the rules don't hold on a display that loses bits.
import softcursor { Bitmap, Framebuffer, Pixel, Point, Screen, Shape }

// It keeps 5 bits of red, 6 of green and 5 of blue.
type Display565 { memory: Bitmap }

Display565 is Framebuffer {
  fn width(self) -> Size { @memory.width }

  fn height(self) -> Size { @memory.height }

  fn read_run(self, x: Size, y: Size, edit pixels: [Pixel]) { @memory.read_run(x, y, edit pixels) }

  fn write_run(edit self, x: Size, y: Size, pixels: [Pixel]) {
    @memory.write_run(x, y, pixels.map(pixel => pixel & 0xf8_fcf8))
  }
}

test "on a display that loses bits, a read shows where a pointer is" {
  var screen = Screen.new(Display565 { memory: Bitmap.filled(2, 1, 0) })
  _ = screen.add(Shape.from_art("#"), Point { x: 0, y: 0 })
  screen.fill_rect(screen.rect(), 0x17_1717)
  expect screen.read_rect(screen.rect()).pixels == [0x17_1717, 0x10_1410]
}

test "on a display that loses bits, an edit leaves a mark where a pointer was" {
  var screen = Screen.new(Display565 { memory: Bitmap.filled(2, 1, 0) })
  _ = screen.add(Shape.from_art("#"), Point { x: 0, y: 0 })
  screen.fill_rect(screen.rect(), 0x17_1717)
  screen.edit_rect(screen.rect(), (_, edit row) => {
    for edit pixel in row { pixel += 0x01_0101 }
  })

  expect screen.close().memory.pixels == [0x18_1818, 0x10_1410]
}
