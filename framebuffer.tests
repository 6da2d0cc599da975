test "a run that's written can be read back" {
  var bitmap = Bitmap.filled(3, 2, 9)
  bitmap.write_run(1, 1, [1, 2])
  expect bitmap.pixels == [9, 9, 9, 9, 1, 2]

  var pixels: List<Pixel> = [0, 0]
  bitmap.read_run(0, 1, edit pixels)
  expect pixels == [9, 1]
}

test "there are no pixels outside a bitmap" {
  bitmap = Bitmap.from_pixels(2, 2, [1, 2, 3, 4])
  expect bitmap.pixel(0, 1) == 3
  expect bitmap.pixel(2, 0) is none and bitmap.pixel(-1, 1) is none and bitmap.pixel(0, 2) is none
}

test "the pixels have to fill the bitmap exactly" {
  expect Bitmap.from_pixels(2, 2, [1, 2, 3]) fails WrongSize { pixel_count: 3, .. }
  expect Bitmap.from_pixels(1 << 32, 1 << 32, []) fails WrongSize { .. }
}
