// Drags a folder across a scrolling window, and saves four snapshots of the display in demo.bmp.
import io
import softcursor { Bitmap, Framebuffer, Pixel, Point, Rect, Screen, Shape }

const arrow_art = """
  #
  ##
  #o#
  #oo#
  #ooo#
  #oooo#
  #ooooo#
  #oooooo#
  #ooooooo#
  #oooooooo#
  #ooooo#####
  #oo#oo#
  #o#.#oo#
  ##..#oo#
  #....#oo#
  .....#oo#
  ......##
  """

const width = 240
const height = 160
const page = Rect { x: 80, y: 28, width: 144, height: 112 }
const folder = Rect { x: 20, y: 24, width: 40, height: 28 }
const paper = 0xfa_f8f2
const line_height = 8

// A display of your own needs only these four methods. This one counts the pixels that are written.
type Display { memory: Bitmap, writes: Int = 0 }

Display is Framebuffer {
  fn width(self) -> Size { @memory.width }

  fn height(self) -> Size { @memory.height }

  fn read_run(self, x: Size, y: Size, edit pixels: [Pixel]) { @memory.read_run(x, y, edit pixels) }

  fn write_run(edit self, x: Size, y: Size, pixels: [Pixel]) {
    @writes += pixels.size
    @memory.write_run(x, y, pixels)
  }

  // This one is optional. With it, the package's proofs about colors cover this display too.
  spec fn known_pixels(self) -> Bitmap? { @memory }
}

fn new_desktop() -> Screen<Display> {
  var screen = Screen.new(Display { memory: Bitmap.filled(width, height, 0x2f_6f8f) })
  screen.fill_rect(
    Rect { x: page.x - 1, y: page.y - 12, width: page.width + 2, height: page.height + 13 },
    0x23_2f3e,
  )
  screen.fill_rect(page, paper)
  screen.fill_rect(folder, 0xf2_b632)
  screen.fill_rect(Rect { ..folder, height: 6 }, 0xc9_8a12)
  for line in 0..14 { print_line(edit screen, line) }
  screen
}

// Scrolls the page up, and draws bars that stand for words on its last line.
fn print_line(edit screen: Screen<Display>, line: Int) {
  screen.scroll_rect(page, 0, -line_height, paper)
  var x = page.x + 6
  for word in 0..3 + line % 3 {
    length = 8 + (line * 7 + word * 11) % 16
    color = if line < 14 { 0x55_5f6b } else { 0xc0_392b }
    screen.fill_rect(Rect { x, y: page.y + page.height - 7, width: length, height: 4 }, u32(color))
    x += length + 4
  }
}

fn report_writes<E>(edit screen: Screen<Display>, what: Str, act: fn(edit Screen<Display>) fails E)
    fails E {
  before = screen.framebuffer().writes
  act(edit screen)
  Console.print("{what}: {screen.framebuffer().writes - before} pixel writes")
}

fn main() {
  var screen = new_desktop(), snapshots = List<Bitmap>()

  arrow = screen.add(Shape.from_art(arrow_art), Point { x: 44, y: 40 })
  cross = Shape.new(25, 25, Point { x: 12, y: 12 }, (x, y) => if 11 <= x <= 13 or 11 <= y <= 13 {
    :invert
  } else {
    :clear
  })

  crosshair = screen.add(cross, Point { x: 84, y: 110 })
  report_writes(edit screen, "The arrow moves one pixel", (edit s) => s.move(arrow, Point {
    x: 45,
    y: 40,
  }))

  snapshots.push(screen.framebuffer().memory)

  // The arrow is over the folder, but the picture that's read has no arrow in it.
  ghost = Shape.from_bitmap(screen.read_rect(folder), 170)
  dragged = screen.add_tied(ghost, arrow, Point { x: -25, y: -16 }, :drag_image)
  badge = Shape.from_bitmap(Bitmap.filled(8, 8, 0x27_ae60))
  _ = screen.add_tied(badge, dragged, Point { x: 36, y: -4 }, :drag_image)

  // The arrow carries the folder, which carries the badge.
  for step in 1..=45 { screen.move(arrow, Point { x: 45 + step * 2, y: 40 + step }) }
  screen.move(crosshair, Point { x: 114, y: 72 })
  snapshots.push(screen.framebuffer().memory)

  for line in 14..22 { print_line(edit screen, line) }
  snapshots.push(screen.framebuffer().memory)

  report_writes(edit screen, "Both pointers are hidden, with all that they carry", (edit s) => {
    for id in [arrow, crosshair] { s.hide(id) }
  })

  snapshots.push(screen.framebuffer().memory)

  var untouched = new_desktop()
  for line in 14..22 { print_line(edit untouched, line) }
  is_same = screen.close().memory == untouched.close().memory
  Console.print("The picture is the same as with no pointers: {is_same}")

  io.save("demo.bmp", bmp_file(contact_sheet(snapshots)))
  Console.print("Saved demo.bmp")
}

// Lays the snapshots out in two rows of two.
fn contact_sheet(snapshots: [Bitmap]) -> Bitmap {
  var sheet = Screen.new(Bitmap.filled(2 * width + 4, 2 * height + 4, 0xff_ffff))
  for i, snapshot in snapshots {
    sheet.draw_bitmap(snapshot, Point { x: i % 2 * (width + 4), y: i / 2 * (height + 4) })
  }

  sheet.close()
}

fn bmp_file(picture: Bitmap) -> List<u8> {
  header_size = 54
  var file = copy "BM".bytes

  // The negative height says that the top row comes first.
  for field in [
    header_size + 4 * picture.pixels.size,
    0,
    header_size,
    40,
    picture.width,
    -picture.height,
  ] {
    file.put_le32(u32.wrap(field))
  }

  file.put_le16(1)   // Planes
  file.put_le16(32)  // Bits in a pixel
  file.grow_to(header_size, 0)
  for pixel in picture.pixels { file.put_le32(pixel) }
  file
}
