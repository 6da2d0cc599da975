#!/bin/sh
# Releases a new program with three displays that round. The release proves some of the package's
# claims again for each of them, and can fail where ours passes.
. test/support/common.sh
enter_new_program

cat >src/main.stet <<'END'
import local/softcursor { Bitmap, Framebuffer, Pixel, Point, Rect, Screen, Shape }

// Its rounding has a loop, and a guard that isn't proved.
type Paletted { memory: Bitmap, palette: List<Pixel> }

Paletted is Framebuffer {
  fn width(self) -> Size { @memory.width }

  fn height(self) -> Size { @memory.height }

  fn read_run(self, x: Size, y: Size, edit pixels: [Pixel]) { @memory.read_run(x, y, edit pixels) }

  fn write_run(edit self, x: Size, y: Size, pixels: [Pixel]) {
    @memory.write_run(x, y, pixels.map(pixel => @rounded_color(pixel)))
  }

  fn rounded_color(self, color: Pixel) -> Pixel {
    var nearest = @palette[0]
    for entry in @palette {
      if (Int(entry) - color).abs() < (Int(nearest) - color).abs() { nearest = entry }
    }

    nearest
  }
}

// It says what it holds, which shows that a display that rounds can meet the trait's claims.
type Masked { memory: Bitmap }
  claim every pixel in @memory.pixels { pixel & 0xf8_fcf8 == pixel }

Masked is Framebuffer {
  fn width(self) -> Size { @memory.width }

  fn height(self) -> Size { @memory.height }

  fn read_run(self, x: Size, y: Size, edit pixels: [Pixel]) { @memory.read_run(x, y, edit pixels) }

  fn write_run(edit self, x: Size, y: Size, pixels: [Pixel]) {
    @memory.write_run(x, y, pixels.map(pixel => pixel & 0xf8_fcf8))
  }

  fn rounded_color(self, color: Pixel) -> Pixel { color & 0xf8_fcf8 }

  spec fn known_rounded_pixels(self) -> Bitmap? { @memory }
}

fn fill_beneath_a_pointer(take frame: any Framebuffer) {
  var screen = Screen.new(frame)
  pointer = screen.add(Shape.from_art("x"), Point { x: 1, y: 0 })
  _ = screen.add_tied(Shape.from_art("o"), pointer, Point { x: 1, y: 0 }, :drag_image)
  screen.move(pointer, Point { x: 0, y: 0 })
  screen.raise(pointer)
  screen.fill_rect(screen.rect(), 0x17_1717)
  screen.edit_rect(screen.rect(), (_, edit row) => row.reverse())
  screen.scroll_rect(screen.rect(), 1, 0, 0x17_1717)
  pixels = screen.read_rect(screen.rect()).pixels
  Console.print("{pixels[0].hex(6)} {pixels[1].hex(6)}")
  _ = screen.close()
}

fn main() {
  fill_beneath_a_pointer(Panel { words: List.filled(320 * 240, 0) })
  fill_beneath_a_pointer(Paletted { memory: Bitmap.filled(2, 1, 0), palette: [0, 0x20_2020] })
  fill_beneath_a_pointer(Masked { memory: Bitmap.filled(2, 1, 0) })
}
END

readme_display Panel >>src/main.stet
stet release
test "$(out/main)" = "$(printf '101410 101410\n202020 202020\n101410 101410')"
