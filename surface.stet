// Keeps a framebuffer and the patches beneath its pointers in step. This file has the type and its
// rules, and the calls are in surface/.
part surface/one_pointer, surface/groups, surface/runs, surface/closing

import ./display { Display }
import ./framebuffer { Framebuffer, Pixel }
import ./geometry { Area, Transfer, nowhere }
import ./patch { Unfilled, Patch }
import ./proofs/picture { Picture, Stroke }
import ./repair { Change, Repairer }
import ./sprite {
  Sprite, area_fits_in_memory, bare_where_missed, misses_all, misses_change_nothing, same_elsewhere,
  same_without, stacked, touching,
}

// Every pointer floats above every drag image.
pub type Layer = drag_image | pointer

// All of a Pointer that never changes.
pub data Label { serial: Int, layer: Layer }

pub type Pointer {
  pub readonly serial: Int,
  pub readonly layer: Layer,
  pub readonly sprite: Sprite,
  beneath: Patch,
  spare: Patch,  // A move fills this one, and then the two change places.
}
  claim @spare.is_lean_for(@beneath.area)

// The number of pixels that it has memory for, besides its shape's.
pub spec fn Pointer.room(self) -> Int { @beneath.room() + @spare.room() }

// Gives it a new patch. The old one becomes the spare, unless it's now far too large.
fn Pointer.change_patch(edit self, take patch: Patch) {
  claim self == Pointer { ..old self, beneath: old patch, spare: @spare }

  @spare = replace(edit @beneath, patch)
  @spare.trim_for(@beneath.area)
}

pub type Surface<F: Framebuffer> {
  pub readonly display: Display<F>,
  pub readonly pointers: List<Pointer> = [],  // These are in order from the bottom up.
  pub readonly picture: ProofOnly<Picture>,
  repairer: Repairer,
  painted_row: List<Pixel> = [],  // This is working space for write_clean and close.
}
  claim @repairer.fits(@display.bounds)
  claim every pointer in @pointers {
    @display.bounds.holds(pointer.sprite.area) and pointer.beneath.area == pointer.sprite.area
  }
  // Each patch holds the picture, and never another pointer's pixels.
  claim if @display.is_exact() {
    every pointer in @pointers { is_clean(pointer.beneath, @picture) }
  }
  // The picture has only colors that the display can hold, even beneath a pointer.
  claim if @display.is_exact() {
    every x: Int, y: Int {
      if @display.bounds.has(x, y) { @display.rounded(@picture.at(x, y)) == @picture.at(x, y) }
    }
  }
  // The display shows the picture with the sprites painted on it from the bottom up, rounded once.
  claim if @display.is_exact() { shows(@display, @picture, sprites_of(@pointers)) }

pub spec fn sprites_of(pointers: [Pointer]) -> [Sprite] { pointers.map(pointer => pointer.sprite) }

pub spec fn labels_of(pointers: [Pointer]) -> [Label] {
  pointers.map(pointer => Label { serial: pointer.serial, layer: pointer.layer })
}

spec fn is_clean(patch: Patch, picture: Picture) -> Bool {
  every x: Int, y: Int {
    if patch.area.has(x, y) { patch.at(x, y) == picture.at(x, y) }
  }
}

pub spec fn shows<F: Framebuffer>(
  display: Display<F>,
  picture: Picture,
  sprites: [Sprite],
) -> Bool {
  every x: Int, y: Int {
    if display.bounds.has(x, y) {
      display.at(x, y) == display.rounded(stacked(sprites, x, y, picture.at(x, y)))
    }
  }
}

pub spec fn Surface.sprites(self) -> [Sprite] { sprites_of(@pointers) }

pub spec fn Surface.labels(self) -> [Label] { labels_of(@pointers) }

// The picture is as it was `before`. The pixels that look different have been written once, and no
// others have.
pub spec fn Surface.is_repaired_from(self, before: Surface<F>) -> Bool {
  @picture == before.picture and @display.has_just_changes_since(before.display)
}

pub fn Surface.new(take frame: F) -> Surface<F> {
  claim result.pointers.is_empty() and identical(result.display.frame, frame)
  claim result.picture == Picture.first(frame.known_rounded_pixels())

  display = Display.new(frame)
  repairer = Repairer.new(display.bounds)
  picture: ProofOnly<Picture> = proof_only(Picture.first(display.frame.known_rounded_pixels()))
  Surface { display, picture, repairer }
}
