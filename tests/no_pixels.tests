// A picture with no columns may have any number of rows, and the other way round. A few bytes of an
// image's header can ask for one, so it has to cost nothing.
import softcursor { Bitmap, Screen, Shape }

test "a drag image with no columns is made at once, however tall it is" {
  shape = Shape.from_bitmap(Bitmap.from_pixels(0, 1 << 40, []))
  expect shape.width() == 0 and shape.height() == 1 << 40
}

test "a screen with no rows needs no memory, however wide it is" {
  screen = Screen.new(Bitmap.from_pixels(1 << 40, 0, []))
  expect screen.rect().width == 1 << 40 and screen.rect().height == 0
}
