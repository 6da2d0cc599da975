#!/bin/sh
# Adds the package to a new program, as a user would. It builds and runs one that makes every call,
# and then releases a small one. With the argument `release` it releases the first one too.
#
# A release proves some of the package's claims and guards again for its own display, and can fail
# where ours passes. The two share a script since adding the package takes most of the time.
. test/support/common.sh
enter_new_program

cat >src/main.stet <<'END'
must only panic explicitly

import local/softcursor { Bitmap, Framebuffer, Pixel, Point, Rect, Screen, Shape }

// It has only the four methods that a display needs, and it uses a port.
type Panel { memory: Bitmap }

Panel is Framebuffer {
  fn width(self) -> Size { @memory.width }

  fn height(self) -> Size { @memory.height }

  fn read_run(self, x: Size, y: Size, edit pixels: [Pixel]) {
    Log.line("read")
    @memory.read_run(x, y, edit pixels)
  }

  fn write_run(edit self, x: Size, y: Size, pixels: [Pixel]) { @memory.write_run(x, y, pixels) }
}

// It says what it holds and not how it rounds, and has to prove that for any display inside it.
type Wrapper<F: Framebuffer> { inner: F }

Wrapper<F: Framebuffer> is Framebuffer {
  fn width(self) -> Size { @inner.width() }

  fn height(self) -> Size { @inner.height() }

  fn read_run(self, x: Size, y: Size, edit pixels: [Pixel]) { @inner.read_run(x, y, edit pixels) }

  fn write_run(edit self, x: Size, y: Size, pixels: [Pixel]) { @inner.write_run(x, y, pixels) }

  spec fn known_pixels(self) -> Bitmap? { @inner.known_pixels() }
}

fn use_every_call(take frame: any Framebuffer) {
  var screen = Screen.new(frame)
  corner = Point { x: 1, y: 1 }
  arrow = screen.add(Shape.from_art("#x"), corner)
  image = screen.add(Shape.from_bitmap(Bitmap.filled(2, 2, 5), 99), corner, :drag_image)
  badge = screen.add_tied(Shape.from_art("o"), image, corner)
  screen.tie(image, arrow, Point { x: 0, y: 1 })
  if screen.tie_of(badge) is some(tie) { screen.raise(tie.carrier) }
  screen.move(arrow, Point { x: 0, y: 0 })
  screen.untie(image)
  screen.set_shape(arrow, Shape.new(2, 2, corner, (_, _) => :invert))
  screen.raise(image)
  screen.hide(image)
  screen.show(image)
  screen.fill_rect(screen.rect(), 1)
  screen.draw_bitmap(Bitmap.filled(1, 1, 2), corner)
  screen.edit_rect(screen.rect(), (_, edit row) => row.reverse())
  screen.copy_rect(Rect { x: 0, y: 1, width: 1, height: 1 }, corner)
  screen.scroll_rect(screen.rect(), 0, -1, 3)
  screen.remove(image)
  Console.print("{screen.read_rect(screen.rect()).pixels}")
  _ = screen.close()
}

fn main() {
  use_every_call(Bitmap.filled(2, 2, 0))
  use_every_call(Panel { memory: Bitmap.filled(2, 2, 0) })

  // A Screen on this too would only make the release slower.
  var wrapper = Wrapper { inner: Bitmap.filled(1, 1, 0) }
  wrapper.write_run(0, 0, [4])
  Console.print("{wrapper.inner.pixels}")
}
END

if [ "${1:-}" = release ]; then stet release; else stet build -o out/main; fi
test "$(out/main)" = "$(printf '[2, 2, 3, 3]\n[2, 2, 3, 3]\n[4]')"

cat >src/main.stet <<'END'
must only panic explicitly

import local/softcursor { Bitmap, Framebuffer, Pixel, Point, Rect, Screen, Shape }

// It says what it holds, so the claims about colors are proved for it too.
type Panel { memory: Bitmap }

Panel is Framebuffer {
  fn width(self) -> Size { @memory.width }

  fn height(self) -> Size { @memory.height }

  fn read_run(self, x: Size, y: Size, edit pixels: [Pixel]) { @memory.read_run(x, y, edit pixels) }

  fn write_run(edit self, x: Size, y: Size, pixels: [Pixel]) { @memory.write_run(x, y, pixels) }

  spec fn known_pixels(self) -> Bitmap? { @memory }
}

fn main() {
  (shown, panel) = Screen.run(Panel { memory: Bitmap.filled(4, 1, 0) }, (edit screen) => {
    dot = screen.add(Shape.from_art("o"), Point { x: 0, y: 0 })
    screen.move(dot, Point { x: 1, y: 0 })
    screen.fill_rect(Rect { x: 1, y: 0, width: 2, height: 1 }, 7)
    copy screen.framebuffer().memory.pixels
  })

  Console.print("{shown} {panel.memory.pixels}")
}
END

stet release
test "$(out/main)" = '[0, 16777215, 7, 0] [0, 7, 7, 0]'
