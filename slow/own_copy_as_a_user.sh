#!/bin/sh
# Releases a new program with displays that offer their own copy. The release proves some of the
# package's claims again for each of them, and can fail where ours passes.
. test/support/common.sh
enter_new_program

cat >src/main.stet <<'END'
import local/softcursor { Bitmap, Framebuffer, Pixel, Point, Rect, Screen, Shape }

// It says what it holds, so it has to prove that its copy does as described.
type Blitter { memory: Bitmap }

Blitter is Framebuffer {
  fn width(self) -> Size { @memory.width }

  fn height(self) -> Size { @memory.height }

  fn read_run(self, x: Size, y: Size, edit pixels: [Pixel]) { @memory.read_run(x, y, edit pixels) }

  fn write_run(edit self, x: Size, y: Size, pixels: [Pixel]) { @memory.write_run(x, y, pixels) }

  offers_own_copy = true

  fn own_copy(edit self, source: Rect, corner: Point) {
    Console.print("{source.width} by {source.height} to ({corner.x}, {corner.y})")
    copy_inside(edit @memory, source, corner)
  }

  spec fn known_pixels(self) -> Bitmap? { @memory }
}

fn copy_inside(edit memory: Bitmap, source: Rect, corner: Point) {
  claim if (old memory).can_copy(source, corner) {
    memory.is_copied_from(old memory, source, corner)
  }

  before = copy memory
  for row in 0..source.height {
    invariant if before.can_copy(source, corner) {
      memory.is_copied_from(before, Rect { ..source, height: row }, corner)
    }

    memory.write_run(corner.x, corner.y + row, before.run(source.x, source.y + row, source.width))
  }
}

// It rounds, and doesn't say what it holds. The rest, with the offer, comes from the one inside it.
type Masked<F: Framebuffer> { inner: F }

Masked<F: Framebuffer> is Framebuffer {
  fn width(self) -> Size { @inner.width() }

  fn height(self) -> Size { @inner.height() }

  fn read_run(self, x: Size, y: Size, edit pixels: [Pixel]) { @inner.read_run(x, y, edit pixels) }

  fn write_run(edit self, x: Size, y: Size, pixels: [Pixel]) {
    @inner.write_run(x, y, pixels.map(pixel => pixel & 0xf8_fcf8))
  }

  fn rounded_color(self, color: Pixel) -> Pixel { color & 0xf8_fcf8 }

  offers_own_copy = F.offers_own_copy

  fn own_copy(edit self, source: Rect, corner: Point) { @inner.own_copy(source, corner) }
}

fn scroll_past_a_pointer(take frame: any Framebuffer) {
  var screen = Screen.new(frame)
  screen.fill_rect(Rect { x: 0, y: 1, width: 3, height: 1 }, 0x17_1717)
  _ = screen.add(Shape.from_art("x"), Point { x: 2, y: 1 })
  screen.scroll_rect(screen.rect(), 0, -1, 0)
  screen.copy_rect(Rect { x: 2, y: 0, width: 1, height: 1 }, Point { x: 0, y: 1 })
  Console.print(screen.read_rect(screen.rect()).pixels.map(pixel => pixel.hex(6)).join(" "))
  _ = screen.close()
}

fn main() {
  black = Bitmap.filled(3, 2, 0)
  scroll_past_a_pointer(Blitter { memory: black })
  scroll_past_a_pointer(Masked { inner: Blitter { memory: black } })
  scroll_past_a_pointer(Masked { inner: black })
}
END

stet release
out/main >printed.txt
diff - printed.txt <<'END'
2 by 1 to (0, 0)
1 by 1 to (0, 1)
171717 171717 171717 171717 000000 000000
2 by 1 to (0, 0)
1 by 1 to (0, 1)
101410 101410 101410 101410 000000 000000
101410 101410 101410 101410 000000 000000
END

# A copy that's wrong is refused. This one does nothing.
sed -i '/^    copy_inside(edit @memory/d' src/main.stet
if stet prove >refused.txt 2>&1; then exit 1; fi
grep -q 'is_copied_from' refused.txt
