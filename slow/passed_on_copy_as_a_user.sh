#!/bin/sh
# Releases a new program with displays that offer a copy and don't make it themselves. The release
# proves the trait's default copy again for each of them, and can fail where ours passes.
. test/support/common.sh
enter_new_program

cat >src/main.stet <<'END'
must only panic explicitly

import local/softcursor { Bitmap, Framebuffer, Pixel, Point, Rect, Screen, Shape }

// It says what it holds, and passes its copy on to the Bitmap inside it.
type Forwarder { memory: Bitmap }

Forwarder is Framebuffer {
  fn width(self) -> Size { @memory.width }

  fn height(self) -> Size { @memory.height }

  fn read_run(self, x: Size, y: Size, edit pixels: [Pixel]) { @memory.read_run(x, y, edit pixels) }

  fn write_run(edit self, x: Size, y: Size, pixels: [Pixel]) { @memory.write_run(x, y, pixels) }

  offers_own_copy = true

  fn own_copy(edit self, source: Rect, corner: Point) { @memory.own_copy(source, corner) }

  spec fn known_pixels(self) -> Bitmap? { @memory }
}

// It rounds, says what it holds, and offers a copy that it doesn't have.
type Forgetful { memory: Bitmap }
  claim every pixel in @memory.pixels { pixel & 0xf8_fcf8 == pixel }

Forgetful is Framebuffer {
  fn width(self) -> Size { @memory.width }

  fn height(self) -> Size { @memory.height }

  fn read_run(self, x: Size, y: Size, edit pixels: [Pixel]) { @memory.read_run(x, y, edit pixels) }

  fn write_run(edit self, x: Size, y: Size, pixels: [Pixel]) {
    @memory.write_run(x, y, pixels.map(pixel => pixel & 0xf8_fcf8))
  }

  fn rounded_color(self, color: Pixel) -> Pixel { color & 0xf8_fcf8 }

  offers_own_copy = true

  spec fn known_rounded_pixels(self) -> Bitmap? { @memory }
}

// It doesn't say what it holds, uses a port, and has no copy either.
type Panel { memory: Bitmap }

Panel is Framebuffer {
  fn width(self) -> Size { @memory.width }

  fn height(self) -> Size { @memory.height }

  fn read_run(self, x: Size, y: Size, edit pixels: [Pixel]) {
    Log.line("read")
    @memory.read_run(x, y, edit pixels)
  }

  fn write_run(edit self, x: Size, y: Size, pixels: [Pixel]) { @memory.write_run(x, y, pixels) }

  offers_own_copy = true
}

fn scroll_past_a_pointer(take frame: any Framebuffer) {
  (picture, _) = Screen.run(frame, (edit screen) => {
    screen.fill_rect(Rect { x: 0, y: 1, width: 2, height: 1 }, 0x17_1717)
    _ = screen.add(Shape.from_art("x"), Point { x: 1, y: 1 })
    screen.scroll_rect(screen.rect(), 0, -1, 0)
    screen.read_rect(screen.rect())
  })

  Console.print(picture.pixels.map(pixel => pixel.hex(6)).join(" "))
}

fn main() {
  scroll_past_a_pointer(Forwarder { memory: Bitmap.filled(2, 2, 0) })
  scroll_past_a_pointer(Forgetful { memory: Bitmap.filled(2, 2, 0) })
  scroll_past_a_pointer(Panel { memory: Bitmap.filled(2, 2, 0) })
  scroll_past_a_pointer(Wrapper { inner: Forgetful { memory: Bitmap.filled(2, 2, 0) } })
}
END

readme_display Wrapper >>src/main.stet
stet release
out/main >printed.txt
diff - printed.txt <<'END'
171717 171717 000000 000000
101410 101410 000000 000000
171717 171717 000000 000000
101410 101410 000000 000000
END
