// Tests the wrapper in README.md. The script test/readme.sh fails if this one differs from it.
import softcursor { Bitmap, Framebuffer, Pixel, Point, Rect, Screen, Shape }
import ./helpers { at, numbered, rect }
import ./spy { Bus, Recorder, Run, Spy, Traffic, traffic }

with Bus = Recorder {}

type Wrapper<F: Framebuffer> { inner: F }

Wrapper<F: Framebuffer> is Framebuffer {
  fn width(self) -> Size { @inner.width() }

  fn height(self) -> Size { @inner.height() }

  fn read_run(self, x: Size, y: Size, edit pixels: [Pixel]) { @inner.read_run(x, y, edit pixels) }

  fn write_run(edit self, x: Size, y: Size, pixels: [Pixel]) { @inner.write_run(x, y, pixels) }

  fn rounded_color(self, color: Pixel) -> Pixel { @inner.rounded_color(color) }

  offers_own_copy = F.offers_own_copy

  fn own_copy(edit self, source: Rect, corner: Point) { @inner.own_copy(source, corner) }
}

test "the README's wrapper passes on rounding" {
  var screen = Screen.new(Wrapper { inner: Spy<0>.new(Bitmap.filled(2, 1, 0), :masked) })
  _ = screen.add(Shape.from_art("o"), at(0, 0))
  screen.fill_rect(screen.rect(), 0x17_1717)
  expect screen.read_rect(screen.rect()).pixels == [0x10_1410, 0x10_1410]
}

test "the README's wrapper passes on the copy" {
  var screen = Screen.new(Wrapper { inner: Spy<1>.new(numbered(4, 3)) })
  screen.scroll_rect(screen.rect(), 0, -1, 0)
  expect traffic()
    == Traffic { copies: [(rect(0, 1, 4, 2), at(0, 0))], writes: [Run { x: 0, y: 2, count: 4 }] }

  expect screen.close().inner.pixels == [5, 6, 7, 8, 9, 10, 11, 12, 0, 0, 0, 0]
}
