// What one pixel of a pointer does to the pixel beneath it.
import ./framebuffer { Pixel }

// A translucent ink has a color and an opacity, from 0 for invisible to 255 for solid.
pub type Ink = clear | invert | solid(Pixel) | translucent(Pixel, u8)

// An Ink as 0xAARRGGBB, so that one formula with no branches can paint every kind. An opacity of
// zero leaves the color with no use, so there it says which bits to flip.
pub type PackedInk = u32

const color_bits: u32 = 0xff_ffff
const red_and_blue: u32 = 0xff_00ff

internal fn Ink.pack(self) -> PackedInk {
  match self {
    :clear | :translucent(_, 0) => 0
    :invert => color_bits
    :solid(color) => 0xff00_0000 | color
    :translucent(color, opacity) => (u32(opacity) << 24) | (color & color_bits)
  }
}

pub inline fn painted(beneath: Pixel, ink: PackedInk) -> Pixel {
  opacity = ink >> 24
  flip = if opacity == 0 { ink } else { 0 }
  outer = mix_pair(beneath & red_and_blue, ink & red_and_blue, opacity)
  green = mix_pair((beneath >> 8) & 0xff, (ink >> 8) & 0xff, opacity)
  ((beneath & ~color_bits) | outer | (green <<% 8)) ^ flip
}

// Mixes two channels at once, in bytes 0 and 2, to the nearest level. The difference may borrow
// across the halves, but each half of the sum fits in 16 bits, so the wrapping cancels out.
inline fn mix_pair(beneath: u32, color: u32, opacity: u32) -> u32 {
  sum = beneath *% 255 +% (color -% beneath) *% opacity +% 0x80_0080
  ((sum +% ((sum >> 8) & red_and_blue)) >> 8) & red_and_blue  // This divides each half by 255.
}

pub simd fn paint_run(edit pixels: [Pixel], inks: [PackedInk]) {
  require pixels.size == inks.size

  for i in 0..pixels.size { pixels[i] = painted(pixels[i], inks[i]) }
}

pub fn is_translucent(ink: PackedInk) -> Bool { 0 < ink >> 24 < 255 }

// Most pointers have no translucent ink, and can be painted without multiplying.
pub simd fn paint_crisp_run(edit pixels: [Pixel], inks: [PackedInk]) {
  require pixels.size == inks.size

  for i in 0..pixels.size { pixels[i] = painted_crisply(pixels[i], inks[i]) }
}

inline fn painted_crisply(beneath: Pixel, ink: PackedInk) -> Pixel {
  kept = if ink >> 24 == 0 { beneath } else { beneath & ~color_bits }
  kept ^ (ink & color_bits)
}

pub proof fn inks_do_what_they_say(beneath: Pixel, color: Pixel) {
  claim painted(beneath, Ink.clear.pack()) == beneath by bits
  claim painted(beneath, Ink.invert.pack()) == beneath ^ 0xff_ffff by bits
  claim painted(beneath, Ink.solid(color).pack())
    == (beneath & 0xff00_0000) | (color & 0xff_ffff) by bits
}

// These are all the inks that aren't translucent.
pub proof fn crisp_painting_agrees(beneath: Pixel, color: Pixel) {
  spec flipping = color & color_bits
  spec solid = color | 0xff00_0000
  claim painted_crisply(beneath, flipping) == painted(beneath, flipping) by bits
  claim painted_crisply(beneath, solid) == painted(beneath, solid) by bits
}
