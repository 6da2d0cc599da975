// Closing has to take no more than twice as long as removing each pointer in the order they were
// added.
import softcursor { Bitmap, Layer, Point, PointerId, Screen, Shape }

const width = 1920
const height = 1080

data Image { shape: Shape, position: Point, layer: Layer = :pointer }

fn gray(columns: Size, rows: Size, opacity: u8 = 255) -> Shape {
  Shape.from_bitmap(Bitmap.filled(columns, rows, 0x80_8080), opacity)
}

// Half of them are across the screen, and half are down it.
fn crossing_lines(count: Size) -> List<Image> {
  across = gray(width, 1)
  down = gray(1, height)
  List.filled_by(count, i => if i % 2 == 0 {
    Image { shape: across, position: Point { x: 0, y: i } }
  } else {
    Image { shape: down, position: Point { x: i - 1, y: 0 } }
  })
}

fn veil(layer: Layer) -> Image {
  Image { shape: gray(width, height, 128), position: Point { x: 0, y: 0 }, layer }
}

// Returns how long it takes to get the images off a new screen.
fn time_to_clear(images: [Image], is_one_by_one: Bool) -> Duration {
  var screen = Screen.new(Bitmap.filled(width, height, 0)), ids = List<PointerId>()
  for image in images {
    ids.push(screen.add(image.shape, image.position, image.layer))
  }

  start = Clock.monotonic()
  if is_one_by_one {
    for id in ids { screen.remove(id) }
  }

  cleared = screen.close()
  time = Clock.monotonic() - start
  if cleared.pixels.any(pixel => pixel != 0) { panic("a pointer is left") }
  time
}

// It takes the best of several turns, since other work on the machine only makes one slower.
fn closes_in_time(name: Str, images: [Image]) -> Bool {
  var closing = 1h, removing = 1h
  for _ in 0..5 {
    closing = min(closing, time_to_clear(images, false))
    removing = min(removing, time_to_clear(images, true))
  }

  Console.print("{name}: {closing.micros()} us to close, and {removing.micros()} us to remove each")
  closing <= removing * 2
}

fn main() -> u8 {
  if closes_in_time("1,000 lines under a veil", crossing_lines(1000) + [veil(:pointer)]) {
    0
  } else {
    1
  }
}
