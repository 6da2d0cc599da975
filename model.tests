// The plain version of the package, which the tests compare it with. It's written from SPEC.md and
// README.md, and must share no logic with the real code.
import ./ink { Ink }

pub fn plain_paint(beneath: u32, ink: Ink) -> u32 {
  var pixel = Int(beneath) / 0x100_0000 * 0x100_0000
  for place in [1, 0x100, 0x1_0000] {
    level = Int(beneath) / place % 256
    pixel += place * match ink {
      :clear => level
      :invert => 255 - level
      :solid(color) => Int(color) / place % 256
      :translucent(color, opacity) => {
        (Int(color) / place % 256 * opacity + level * (255 - Int(opacity)) + 127) / 255
      }
    }
  }

  u32(pixel)
}
