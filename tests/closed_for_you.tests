// Runs code with a Screen that has to be closed afterward, on a display whose pixels outlast it.
import softcursor { Bitmap, Framebuffer, OffScreen, Pixel, Point, Rect, Screen, Shape }

port Wire {
  fetch(x: Size, count: Size) -> List<Pixel>
  send(x: Size, pixels: [Pixel])
}

// It has one row of 4 pixels, and lists the x and the size of each write.
shared type Glass { memory: Bitmap = Bitmap.filled(4, 1, 0), writes: List<(Int, Int)> = [] }

fn Glass.shown(self) -> List<Pixel> { @memory.pixels }

fn Glass.take_writes(edit self) -> List<(Int, Int)> { @writes.take() }

Glass is Wire {
  fn fetch(self, x: Size, count: Size) -> List<Pixel> { copy @memory.run(x, 0, count) }

  fn send(edit self, x: Size, pixels: [Pixel]) {
    @writes.push((x, pixels.size))
    @memory.write_run(x, 0, pixels)
  }
}

with Wire = Glass {}

type Hardware {}

Hardware is Framebuffer {
  fn width(self) -> Size { 4 }

  fn height(self) -> Size { 1 }

  fn read_run(self, x: Size, _y: Size, edit pixels: [Pixel]) {
    pixels.copy_from(Wire.fetch(x, pixels.size))
  }

  fn write_run(edit self, x: Size, _y: Size, pixels: [Pixel]) { Wire.send(x, pixels) }
}

data GaveUp { code: Int }

fn at(x: Int) -> Point { Point { x, y: 0 } }

fn span(x: Int, width: Int) -> Rect { Rect { x, y: 0, width, height: 1 } }

// This is all that a user can write today.
fn run<F: Framebuffer, R, E>(take frame: F, work: fn(edit Screen<F>) -> R fails E) -> (R, F)
    fails E {
  var screen = Screen.new(frame)
  answer = work(edit screen)
  (answer, screen.close())
}

test "a read that fails leaves no pointer for the next Screen" {
  expect run(Hardware {}, (edit screen) => {
    _ = screen.add(Shape.from_art("o"), at(1))
    screen.read_rect(span(0, 5))
  }) fails OffScreen { rect: Rect { x: 0, y: 0, width: 5, height: 1 } }

  expect Wire.shown() == [0, 0, 0, 0]
  expect Screen.new(Hardware {}).read_rect(span(0, 4)).pixels == [0, 0, 0, 0]
}

test "what was drawn before a failure stays, and the pointers come off in one write" {
  expect run(Hardware {}, (edit screen) => {
    _ = screen.add(Shape.from_art("o"), at(1))
    _ = screen.add(Shape.from_art("x"), at(1))
    screen.fill_rect(span(1, 2), 7)
    _ = Wire.take_writes()
    fail GaveUp { code: 42 }
  }) fails GaveUp { code: 42 }

  expect Wire.shown() == [0, 7, 7, 0]
  expect Wire.take_writes() == [(1, 1)]
}
