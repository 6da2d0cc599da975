// Closing has to take no more than twice as long as removing each pointer in the order they were
// added.
import random { Rng }
import softcursor { Bitmap, Layer, Point, PointerId, Screen, Shape }

const width = 1920
const height = 1080

data Image { shape: Shape, position: Point, layer: Layer = :pointer }

fn gray(columns: Size, rows: Size, opacity: u8 = 255) -> Shape {
  Shape.from_bitmap(Bitmap.filled(columns, rows, 0x80_8080), opacity)
}

// Half of them are across the screen, and half are down it.
fn crossing_lines(count: Size) -> List<Image> {
  across = gray(width, 1)
  down = gray(1, height)
  List.filled_by(count, i => if i % 2 == 0 {
    Image { shape: across, position: Point { x: 0, y: i } }
  } else {
    Image { shape: down, position: Point { x: i - 1, y: 0 } }
  })
}

fn veil(layer: Layer) -> Image {
  Image { shape: gray(width, height, 128), position: Point { x: 0, y: 0 }, layer }
}

// Returns how long it takes to get the images off a new screen.
fn time_to_clear(images: [Image], is_one_by_one: Bool) -> Duration {
  var screen = Screen.new(Bitmap.filled(width, height, 0)), ids = List<PointerId>()
  for image in images {
    ids.push(screen.add(image.shape, image.position, image.layer))
  }

  start = Clock.monotonic()
  if is_one_by_one {
    for id in ids { screen.remove(id) }
  }

  cleared = screen.close()
  time = Clock.monotonic() - start
  if cleared.pixels.any(pixel => pixel != 0) { panic("a pointer is left") }
  time
}

// It takes the best of 3 to 15 turns, since other work on the machine only makes one slower.
fn closes_in_time(name: Str, images: [Image]) -> Bool {
  var closing = 1h, removing = 1h
  for turn in 1..=15 {
    closing = min(closing, time_to_clear(images, false))
    removing = min(removing, time_to_clear(images, true))
    if turn >= 3 and closing <= removing * 2 { break }
  }

  Console.print("{name}: {closing.micros()} us to close, and {removing.micros()} us to remove each")
  closing <= removing * 2
}

// Returns a length from 1 to `longest`, and is as likely to give a short one as a long one.
fn any_length(edit rng: Rng, longest: Size) -> Size {
  rng.below(max(longest >> rng.below(11), 1)) + 1
}

// Returns images of a few sizes, from dots to lines to slabs, that are piled up or spread out.
fn any_images(seed: Int) -> List<Image> {
  var rng = random.new(seed)
  shapes = List.filled_by(3, _ => {
    long = any_length(edit rng, height)
    short = any_length(edit rng, 64)
    opacity: u8 = if rng.below(2) == 0 { 255 } else { 128 }
    if rng.below(2) == 0 { gray(long, short, opacity) } else { gray(short, long, opacity) }
  })

  spread = if rng.below(3) == 0 { 8 } else { 1 }
  var images = List.filled_by(100 + rng.below(400), _ => Image {
    shape: shapes[rng.below(shapes.size)],
    position: Point { x: rng.below(width / spread), y: rng.below(height / spread) },
  })

  // There may be a veil over them, or beneath them.
  if seed % 3 > 0 {
    images.push(veil(if seed % 3 == 1 { :pointer } else { :drag_image }))
  }

  images
}

fn main() -> u8 {
  var scenes: List<(Text, List<Image>)> = [
    ("1,000 lines under a veil", crossing_lines(1000) + [veil(:pointer)]),
    ("1,000 lines over a veil", crossing_lines(1000) + [veil(:drag_image)]),
    ("1,000 lines", crossing_lines(1000)),
  ]

  for seed in 0..18 { scenes.push(("scene {seed}", any_images(seed))) }
  slow_count = scenes.count(((name, images)) => not closes_in_time(name, images))
  Console.print("{slow_count} of {scenes.size} are too slow")
  if slow_count == 0 { 0 } else { 1 }
}
