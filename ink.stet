// What one pixel of a pointer does to the pixel beneath it.
import ./framebuffer { Pixel }

// A translucent ink has a color and an opacity, from 0 for invisible to 255 for solid.
pub type Ink = clear | invert | solid(Pixel) | translucent(Pixel, u8)

// An Ink as 0xAARRGGBB, so that one formula with no branches can paint every kind. An opacity of
// zero leaves the color with no use, so there it says which bits to flip.
pub type PackedInk = u32

const color_bits: u32 = 0xff_ffff
const red_and_blue: u32 = 0xff_00ff

internal fn Ink.pack(self) -> PackedInk {
  match self {
    :clear | :translucent(_, 0) => 0
    :invert => color_bits
    :solid(color) => 0xff00_0000 | color
    :translucent(color, opacity) => (u32(opacity) << 24) | (color & color_bits)
  }
}

// The level is less than half a step from the exact mix.
pub spec fn is_nearest_mix(level: Int, beneath: Int, color: Int, opacity: Int) -> Bool {
  -127 <= 255 * level - (color * opacity + beneath * (255 - opacity)) <= 127
}

pub inline fn painted(beneath: Pixel, ink: PackedInk) -> Pixel {
  opacity = ink >> 24
  flip = if opacity == 0 { ink } else { 0 }
  outer = mix_pair(beneath & red_and_blue, ink & red_and_blue, opacity)
  green = mix_pair((beneath >> 8) & 0xff, (ink >> 8) & 0xff, opacity)
  ((beneath & ~color_bits) | outer | (green <<% 8)) ^ flip
}

// Mixes two channels at once, in bytes 0 and 2, to the nearest level. The difference may borrow
// across the halves, but each half of the sum fits in 16 bits, so the wrapping cancels out.
inline fn mix_pair(beneath: u32, color: u32, opacity: u32) -> u32 {
  proved require beneath & red_and_blue == beneath, color & red_and_blue == color, opacity <= 255
  claim result & red_and_blue == result
  claim is_nearest_mix(result & 0xff, beneath & 0xff, color & 0xff, opacity)
  claim is_nearest_mix(result >> 16, beneath >> 16, color >> 16, opacity)

  spec low = (color & 0xff) * opacity + (beneath & 0xff) * (255 - opacity)
  spec high = (color >> 16) * opacity + (beneath >> 16) * (255 - opacity)
  prove 0 <= low <= 255 * 255 and 0 <= high <= 255 * 255
  prove beneath == (beneath >> 16) * 0x1_0000 + (beneath & 0xff)
  prove color == (color >> 16) * 0x1_0000 + (color & 0xff)
  sum = beneath *% 255 +% (color -% beneath) *% opacity +% 0x80_0080
  divide_halves(sum)
}

// Divides each 16-bit half by 255. Each has had 128 added, so that it rounds to the nearest level.
inline fn divide_halves(sum: u32) -> u32 {
  proved require 128 <= sum & 0xffff <= 255 * 255 + 128, 128 <= sum >> 16 <= 255 * 255 + 128
  claim result & red_and_blue == result by bits
  claim 255 * (result & 0xff) < sum & 0xffff <= 255 * (result & 0xff) + 255 by bits
  claim 255 * (result >> 16) < sum >> 16 <= 255 * (result >> 16) + 255 by bits

  ((sum +% ((sum >> 8) & red_and_blue)) >> 8) & red_and_blue
}

pub simd fn paint_run(edit pixels: [Pixel], inks: [PackedInk]) {
  require pixels.size == inks.size
  claim every i in 0..pixels.size { pixels[i] == painted((old pixels)[i], inks[i]) }

  for i in 0..pixels.size { pixels[i] = painted(pixels[i], inks[i]) }
}

pub fn is_translucent(ink: PackedInk) -> Bool { 0 < ink >> 24 < 255 }

// Most pointers have no translucent ink, and can be painted without multiplying.
pub simd fn paint_crisp_run(edit pixels: [Pixel], inks: [PackedInk]) {
  require pixels.size == inks.size
  proved require every ink in inks { not is_translucent(ink) }
  claim every i in 0..pixels.size { pixels[i] == painted((old pixels)[i], inks[i]) }

  for i in 0..pixels.size {
    proof crisp_painting_agrees(pixels[i], inks[i])
    pixels[i] = painted_crisply(pixels[i], inks[i])
  }
}

inline fn painted_crisply(beneath: Pixel, ink: PackedInk) -> Pixel {
  kept = if ink >> 24 == 0 { beneath } else { beneath & ~color_bits }
  kept ^ (ink & color_bits)
}

pub proof fn inks_do_what_they_say(beneath: Pixel, color: Pixel) {
  claim painted(beneath, Ink.clear.pack()) == beneath by bits
  claim painted(beneath, Ink.invert.pack()) == beneath ^ 0xff_ffff by bits
  claim painted(beneath, Ink.solid(color).pack())
    == (beneath & 0xff00_0000) | (color & 0xff_ffff) by bits
}

// Each channel is mixed to the nearest level, and the top byte is left alone.
pub proof fn translucent_ink_is_mixed(beneath: Pixel, color: Pixel, opacity: u8) {
  spec shown = painted(beneath, Ink.translucent(color, opacity).pack())
  claim shown >> 24 == beneath >> 24
  claim is_nearest_mix(shown & 0xff, beneath & 0xff, color & 0xff, opacity)
  claim is_nearest_mix((shown >> 8) & 0xff, (beneath >> 8) & 0xff, (color >> 8) & 0xff, opacity)
  claim is_nearest_mix((shown >> 16) & 0xff, (beneath >> 16) & 0xff, (color >> 16) & 0xff, opacity)

  inks_do_what_they_say(beneath, color)
  if opacity == 0 { return }
  ink = Ink.translucent(color, opacity).pack()
  prove ink >> 24 == opacity and ink & color_bits == color & color_bits
  outer = mix_pair(beneath & red_and_blue, ink & red_and_blue, ink >> 24)
  green = mix_pair((beneath >> 8) & 0xff, (ink >> 8) & 0xff, ink >> 24)
  prove shown == (beneath & ~color_bits) | outer | (green <<% 8)
  prove green >> 16 == 0
  prove shown & 0xff == outer & 0xff
  prove (shown >> 8) & 0xff == green & 0xff
  prove (shown >> 16) & 0xff == outer >> 16
  prove (beneath & red_and_blue) & 0xff == beneath & 0xff
  prove (beneath & red_and_blue) >> 16 == (beneath >> 16) & 0xff
  prove (ink & red_and_blue) & 0xff == color & 0xff
  prove (ink & red_and_blue) >> 16 == (color >> 16) & 0xff
}

proof fn crisp_painting_agrees(beneath: Pixel, ink: PackedInk) {
  require not is_translucent(ink)
  claim painted_crisply(beneath, ink) == painted(beneath, ink)

  flipping = ink & color_bits
  solid = ink | 0xff00_0000
  prove painted_crisply(beneath, flipping) == painted(beneath, flipping) by bits
  prove painted_crisply(beneath, solid) == painted(beneath, solid) by bits
}
