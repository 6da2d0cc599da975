// A picture with no columns may have any number of rows, and the other way round. A few bytes of an
// image's header can ask for one, so it has to cost nothing.
import softcursor { Bitmap, Point, Rect, Screen, Shape }

test "a drag image with no columns is made at once, however tall it is" {
  shape = Shape.from_bitmap(Bitmap.from_pixels(0, 1 << 40, []))
  expect shape.width() == 0 and shape.height() == 1 << 40
}

test "a screen with no rows needs no memory, however wide it is" {
  screen = Screen.new(Bitmap.from_pixels(1 << 40, 0, []))
  expect screen.rect().width == 1 << 40 and screen.rect().height == 0
}

test "every call copes with a picture of no pixels" (length: Size, corner: Point) {
  (width, height) = each((0, length), (length, 0))
  empty = Bitmap.filled(width, height, 1)
  backdrop = each(empty, Bitmap.filled(2, 2, 7))
  var screen = Screen.new(backdrop)

  pointer = screen.add(Shape.from_bitmap(empty), corner)
  screen.set_shape(pointer, Shape.new(width, height, corner, (_, _) => :invert))
  screen.move(pointer, Point { x: 0, y: 0 })

  rect = Rect { x: 0, y: 0, width, height }
  screen.draw_bitmap(empty, corner)
  screen.fill_rect(rect, 1)
  screen.edit_rect(rect, (_, edit row) => row.fill(1))
  screen.copy_rect(rect, corner)
  screen.scroll_rect(rect, corner.x, corner.y, 1)
  expect screen.read_rect(rect).pixels.is_empty()
  expect screen.framebuffer() == backdrop
  expect screen.close() == backdrop
}
