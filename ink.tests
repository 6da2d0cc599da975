import random
import ./model { plain_paint }

expect painted(0x12_000000, Ink.translucent(0xff_8000, 128).pack()) == 0x12_804000
expect painted(0x12_345678, Ink.translucent(0xff_ffff, 0).pack()) == 0x12_345678

test "a run is painted as the plain version paints each pixel" (pairs: List<(Pixel, Ink)>) {
  var pixels = pairs.map(pair => pair.0)
  paint_run(edit pixels, pairs.map(pair => pair.1.pack()))
  expect pixels == pairs.map(((beneath, ink)) => plain_paint(beneath, ink))
}

test "every opacity rounds to the nearest level" {
  var rng = random.new(1)
  for opacity in 0..256 {
    for _ in 0..100 {
      beneath = u32.wrap(rng.next())
      ink = Ink.translucent(u32.wrap(rng.next()), u8(opacity))
      expect painted(beneath, ink.pack()) == plain_paint(beneath, ink)
    }
  }
}
