// Displays that offer a copy, and don't make it themselves.
import sim
import softcursor { Bitmap, Framebuffer, Pixel, Point, Rect, Screen }
import tasks
import ../model { PlainScreen }
import ./helpers { numbered }

// It passes its copy on to the Bitmap inside it.
type Forwarder { memory: Bitmap, copies: Int = 0 }

Forwarder is Framebuffer {
  fn width(self) -> Size { @memory.width }

  fn height(self) -> Size { @memory.height }

  fn read_run(self, x: Size, y: Size, edit pixels: [Pixel]) { @memory.read_run(x, y, edit pixels) }

  fn write_run(edit self, x: Size, y: Size, pixels: [Pixel]) { @memory.write_run(x, y, pixels) }

  offers_own_copy = true

  fn own_copy(edit self, source: Rect, corner: Point) {
    @copies += 1
    @memory.own_copy(source, corner)
  }
}

// It offers a copy, and has none.
type Forgetful { memory: Bitmap }

Forgetful is Framebuffer {
  fn width(self) -> Size { @memory.width }

  fn height(self) -> Size { @memory.height }

  fn read_run(self, x: Size, y: Size, edit pixels: [Pixel]) { @memory.read_run(x, y, edit pixels) }

  fn write_run(edit self, x: Size, y: Size, pixels: [Pixel]) { @memory.write_run(x, y, pixels) }

  offers_own_copy = true
}

type Move = up | right | diagonal

table picture_after(move: Move) -> List<Pixel> {
  :up       => [5, 6, 7, 8, 9, 10, 11, 12, 0, 0, 0, 0]
  :right    => [0, 1, 2, 3, 0, 5, 6, 7, 0, 9, 10, 11]
  :diagonal => [1, 2, 3, 4, 5, 1, 2, 3, 9, 5, 6, 7]
}

fn moved<F: Framebuffer>(take frame: F, move: Move) -> F {
  var screen = Screen.new(frame)
  match move {
    :up => screen.scroll_rect(screen.rect(), 0, -1, 0)
    :right => screen.scroll_rect(screen.rect(), 1, 0, 0)
    :diagonal => screen.copy_rect(Rect { x: 0, y: 0, width: 3, height: 2 }, Point { x: 1, y: 1 })
  }

  screen.close()
}

test "a display may pass its copy on to a Bitmap" {
  move = each(Move.all)
  display = moved(Forwarder { memory: numbered(4, 3) }, move)
  expect display.memory.pixels == picture_after(move) and display.copies == 1
}

test "a display that offers a copy and has none still gets the right picture" {
  move = each(Move.all)
  expect moved(Forgetful { memory: numbered(4, 3) }, move).memory.pixels == picture_after(move)
}

// Returns every copy that fits in a `width` by `height` picture.
fn all_copies(width: Size, height: Size) -> List<(Rect, Point)> {
  var copies = List<(Rect, Point)>()
  for (x, to_x, columns) in all_slides(width) {
    for (y, to_y, rows) in all_slides(height) {
      copies.push((Rect { x, y, width: columns, height: rows }, Point { x: to_x, y: to_y }))
    }
  }

  copies
}

// Each is a start, a destination and a length.
fn all_slides(side: Size) -> List<(Int, Int, Int)> {
  var slides = List<(Int, Int, Int)>()
  for length in 1..=side {
    for from in 0..=side - length {
      for to in 0..=side - length { slides.push((from, to, length)) }
    }
  }

  slides
}

test "every copy that fits is made, by a Bitmap or by a display that has only reads and writes" {
  for (source, corner) in all_copies(5, 4) {
    var bitmap = numbered(5, 4), display = Forgetful { memory: numbered(5, 4) }
    var plain = PlainScreen { width: 5, height: 4, rounding: :all_bits, picture: bitmap.pixels }
    _ = plain.copy_rect(source, corner.x, corner.y)
    bitmap.own_copy(source, corner)
    display.own_copy(source, corner)
    expect bitmap.pixels == plain.picture and display.memory.pixels == plain.picture
  }
}

test "a copy that sticks out of a Bitmap at either end is a panic" {
  sim.allow_panics(1)
  (x, y) = each((-1, 0), (0, -1), (3, 0), (0, 2), (Int.max_value(), 0), (0, Int.min_value()))
  (source, corner) = each(
    (Rect { x, y, width: 2, height: 2 }, Point { x: 1, y: 1 }),
    (Rect { x: 1, y: 1, width: 2, height: 2 }, Point { x, y }),
  )

  expect tasks.isolated(() => {
    var bitmap = numbered(4, 3)
    bitmap.own_copy(source, corner)
  }) fails tasks.StopReport { reason: :panic, .. }
}

test "a copy of no pixels does nothing, wherever it is" (from: Point, corner: Point, length: Int) {
  (width, height) = each((0, length), (length, 0), (-1, length), (length, -1))
  var bitmap = numbered(4, 3)
  bitmap.own_copy(Rect { x: from.x, y: from.y, width, height }, corner)
  expect bitmap == numbered(4, 3)
}

test "a Bitmap still offers no copy to a Screen" { expect not Bitmap.offers_own_copy }
