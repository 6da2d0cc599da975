// Times the package on a 1920 by 1080 framebuffer in memory.
import random
import softcursor { Bitmap, Framebuffer, Pixel, Point, Rect, Screen, Shape }

const width = 1920
const height = 1080

fn noise(columns: Size, rows: Size, seed: Int) -> Bitmap {
  var rng = random.new(seed)
  Bitmap.from_pixels(columns, rows, List.filled_by(columns * rows, _ => u32.wrap(rng.next())))
}

// Prints the time of one call, from the best of several rounds.
fn report<E>(name: Str, calls: Int, call: fn(Int) fails E) fails E {
  var best = 1h
  for _ in 0..7 {
    start = Clock.monotonic()
    for step in 0..calls { call(step) }
    best = min(best, Clock.monotonic() - start)
  }

  microseconds = best.float_seconds() * 1e6 / F64(calls)
  Console.print("{name.pad_end(52)}{microseconds.to_fixed(2).pad_start(9)} us")
}

fn time_moves(name: Str, calls: Int, take backdrop: Bitmap, shape: Shape) {
  var screen = Screen.new(backdrop)
  pointer = screen.add(shape, Point { x: 0, y: 0 })
  report(name, calls, step => {
    distance = (step % 400 - 200).abs()
    screen.move(pointer, Point { x: 300 + distance * 2, y: 200 + distance })
  })
}

// Both of these give up a pointer's memory, and then need it again.
fn time_changes(side: Size, calls: Int) {
  var screen = Screen.new(noise(width, height, 1))
  shapes = [Shape.from_bitmap(noise(side, side, 3), 128), Shape.from_art("o")]
  pointer = screen.add(shapes[0], Point { x: 0, y: 0 })
  report("hide and show {side}x{side}", calls, _ => {
    screen.hide(pointer)
    screen.show(pointer)
  })

  report("change {side}x{side} to a dot and back", calls, _ => {
    screen.set_shape(pointer, shapes[1])
    screen.set_shape(pointer, shapes[0])
  })
}

// An arrow carries a chain of translucent images, each a little way from the one before.
fn time_drags(image_count: Int, side: Size, calls: Int, arrow: Shape) {
  var screen = Screen.new(noise(width, height, 1))
  image = Shape.from_bitmap(noise(side, side, 3), 128)
  pointer = screen.add(arrow, Point { x: 0, y: 0 })
  var last = pointer
  for _ in 0..image_count {
    last = screen.add_tied(image, last, Point { x: 6, y: 4 }, :drag_image)
  }

  report("move an arrow that carries {image_count} of {side}x{side}", calls, step => {
    distance = (step % 400 - 200).abs()
    screen.move(pointer, Point { x: 300 + distance * 2, y: 200 + distance })
  })
}

fn time_drawing(pointer_count: Int, shape: Shape) {
  var screen = Screen.new(noise(width, height, 1)), rng = random.new(2)
  for _ in 0..pointer_count {
    _ = screen.add(shape, Point { x: rng.below(width), y: rng.below(height) })
  }

  whole = screen.rect()
  under = "under {pointer_count} pointers"
  report("fill 8x16 {under}", 100_000, step => {
    screen.fill_rect(Rect { x: step % 240 * 8, y: step / 240 % 67 * 16, width: 8, height: 16 }, 0)
  })

  report("fill the screen {under}", 50, step => screen.fill_rect(whole, u32(step)))
  report("scroll the screen {under}", 50, _ => screen.scroll_rect(whole, 0, -16, 0))
  report("read the screen {under}", 50, _ => { _ = screen.read_rect(whole) })
}

// Its copy only counts the commands, so what's timed is the package's share of the work.
type Copier { memory: Bitmap, commands: Int = 0 }

Copier is Framebuffer {
  fn width(self) -> Size { @memory.width }

  fn height(self) -> Size { @memory.height }

  fn read_run(self, x: Size, y: Size, edit pixels: [Pixel]) { @memory.read_run(x, y, edit pixels) }

  fn write_run(edit self, x: Size, y: Size, pixels: [Pixel]) { @memory.write_run(x, y, pixels) }

  offers_own_copy = true

  fn own_copy(edit self, _source: Rect, _corner: Point) { @commands += 1 }
}

fn time_own_copy(pointer_count: Int, calls: Int, shape: Shape) {
  var screen = Screen.new(Copier { memory: noise(width, height, 1) }), rng = random.new(2)
  for _ in 0..pointer_count {
    _ = screen.add(shape, Point { x: rng.below(width), y: rng.below(height) })
  }

  whole = screen.rect()
  screen.scroll_rect(whole, 0, -16, 0)
  name = "scroll under {pointer_count} pointers, in {screen.framebuffer().commands} copies"
  report(name, calls, _ => screen.scroll_rect(whole, 0, -16, 0))
}

// This is the least that a fill or a scroll could cost.
fn time_bare_memory() {
  var pixels = copy noise(width, height, 1).pixels
  report("fill bare memory", 50, step => pixels.fill(u32(step)))
  report("scroll bare memory", 50, _ => pixels.copy_items(16 * width, 0, pixels.size - 16 * width))
  if pixels[0] != pixels[1] { panic("the fill was lost") }
}

fn main() {
  arrow = Shape.new(32, 32, Point { x: 0, y: 0 }, (x, y) => {
    if x > y or x + 2 * y > 62 {
      :clear
    } else if x == 0 or x == y {
      :solid(0)
    } else {
      :solid(0xff_ffff)
    }
  })

  plain = Bitmap.filled(width, height, 0x33_6699)
  time_moves("move a 32x32 arrow", 20_000, plain, arrow)
  time_moves(
    "move a solid 256x256 image",
    400,
    plain,
    Shape.from_bitmap(Bitmap.filled(256, 256, 0)),
  )
  time_moves(
    "move a 256x256 translucent photo",
    400,
    noise(width, height, 1),
    Shape.from_bitmap(noise(256, 256, 3), 128),
  )
  time_moves(
    "move a 1280x720 translucent photo",
    40,
    noise(width, height, 1),
    Shape.from_bitmap(noise(1280, 720, 3), 128),
  )
  for (side, calls) in [(32, 20_000), (256, 400), (1080, 40)] { time_changes(side, calls) }
  time_drags(4, 48, 2_000, arrow)
  time_drags(1, 256, 400, arrow)
  time_drags(1000, 48, 20, arrow)
  for pointer_count in [0, 8, 100] { time_drawing(pointer_count, arrow) }
  for pointer_count in [0, 8, 100] { time_own_copy(pointer_count, 50, arrow) }
  for pointer_count in [1000, 10_000] { time_own_copy(pointer_count, 1, arrow) }
  time_bare_memory()
}
