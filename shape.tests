import ./model { plain_paint }

fn packed(inks: [Ink]) -> List<u32> { inks.map(ink => ink.pack()) }

test "art is as wide as its longest line" {
  shape = Shape.from_art("#\n. xo\n")
  expect shape.width() == 4 and shape.height() == 2
  expect shape.inks.run(0, 0, 4) == packed([:solid(0), :clear, :clear, :clear])
  expect shape.inks.run(0, 1, 4) == packed([:clear, :clear, :invert, :solid(0xff_ffff)])
}

expect Shape.from_art("##\n#?") fails UnknownSymbol { line: 2, column: 2 }
expect Shape.from_art("").width() == 0

test "a drag image has its picture's colors" {
  shape = Shape.from_bitmap(Bitmap.from_pixels(2, 2, [1, 2, 3, 4]), 99, Point { x: 1, y: 0 })
  expect shape.inks.run(0, 1, 2) == packed([:translucent(3, 99), :translucent(4, 99)])
  expect shape.hotspot == Point { x: 1, y: 0 }
}

test "only opacities of 0 and 255 take the short cut" {
  opacity = u8(each(0, 1, 254, 255))
  var pixels: List<Pixel> = [0x00_00ff]
  Shape.from_bitmap(Bitmap.filled(1, 1, 0xff_0000), opacity).paint(0, 0, edit pixels)
  expect pixels == [plain_paint(0x00_00ff, :translucent(0xff_0000, opacity))]
}
