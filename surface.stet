// Keeps a framebuffer and the patches beneath its pointers in step.
part surface/groups, surface/closing

import ./display { Display }
import ./framebuffer { Framebuffer, Pixel }
import ./geometry { Area, Transfer, nowhere }
import ./patch { Unfilled, Patch }
import ./proofs/picture { Picture, Stroke }
import ./repair { Change, Repairer }
import ./sprite {
  Sprite, area_fits_in_memory, bare_where_missed, misses_all, misses_change_nothing, same_without,
  stacked,
}

// Every pointer floats above every drag image.
pub type Layer = drag_image | pointer

// All of a Pointer that never changes.
pub data Label { serial: Int, layer: Layer }

pub type Pointer {
  pub readonly serial: Int,
  pub readonly layer: Layer,
  pub readonly sprite: Sprite,
  beneath: Patch,
  spare: Patch,  // A move fills this one, and then the two change places.
}
  claim @spare.is_lean_for(@beneath.area)

// The number of pixels that it has memory for, besides its shape's.
pub spec fn Pointer.room(self) -> Int { @beneath.room() + @spare.room() }

// Gives it a new patch. The old one becomes the spare, unless it's now far too large.
fn Pointer.change_patch(edit self, take patch: Patch) {
  claim self == Pointer { ..old self, beneath: old patch, spare: @spare }

  @spare = replace(edit @beneath, patch)
  @spare.trim_for(@beneath.area)
}

pub type Surface<F: Framebuffer> {
  pub readonly display: Display<F>,
  pub readonly pointers: List<Pointer> = [],  // These are in order from the bottom up.
  pub readonly picture: ProofOnly<Picture>,
  repairer: Repairer,
  painted_row: List<Pixel> = [],  // This is working space for write_clean and close.
}
  claim @repairer.fits(@display.bounds)
  claim every pointer in @pointers {
    @display.bounds.holds(pointer.sprite.area) and pointer.beneath.area == pointer.sprite.area
  }
  // Each patch holds the picture, and never another pointer's pixels.
  claim if @display.is_exact() {
    every pointer in @pointers { is_clean(pointer.beneath, @picture) }
  }
  // The picture has only colors that the display can hold, even beneath a pointer.
  claim if @display.is_exact() {
    every x: Int, y: Int {
      if @display.bounds.has(x, y) { @display.rounded(@picture.at(x, y)) == @picture.at(x, y) }
    }
  }
  // The display shows the picture with the sprites painted on it from the bottom up, rounded once.
  claim if @display.is_exact() { shows(@display, @picture, sprites_of(@pointers)) }

pub spec fn sprites_of(pointers: [Pointer]) -> [Sprite] { pointers.map(pointer => pointer.sprite) }

pub spec fn labels_of(pointers: [Pointer]) -> [Label] {
  pointers.map(pointer => Label { serial: pointer.serial, layer: pointer.layer })
}

spec fn is_clean(patch: Patch, picture: Picture) -> Bool {
  every x: Int, y: Int {
    if patch.area.has(x, y) { patch.at(x, y) == picture.at(x, y) }
  }
}

pub spec fn shows<F: Framebuffer>(
  display: Display<F>,
  picture: Picture,
  sprites: [Sprite],
) -> Bool {
  every x: Int, y: Int {
    if display.bounds.has(x, y) {
      display.at(x, y) == display.rounded(stacked(sprites, x, y, picture.at(x, y)))
    }
  }
}

pub spec fn Surface.sprites(self) -> [Sprite] { sprites_of(@pointers) }

pub spec fn Surface.labels(self) -> [Label] { labels_of(@pointers) }

// The picture is as it was `before`. The pixels that look different have been written once, and no
// others have.
pub spec fn Surface.is_repaired_from(self, before: Surface<F>) -> Bool {
  @picture == before.picture and @display.has_just_changes_since(before.display)
}

pub fn Surface.new(take frame: F) -> Surface<F> {
  claim result.pointers.is_empty() and identical(result.display.frame, frame)
  claim result.picture == Picture.first(frame.known_rounded_pixels())

  display = Display.new(frame)
  repairer = Repairer.new(display.bounds)
  picture: ProofOnly<Picture> = proof_only(Picture.first(display.frame.known_rounded_pixels()))
  Surface { display, picture, repairer }
}

pub fn Surface.insert(edit self, index: Size, serial: Int, layer: Layer, take sprite: Sprite) {
  require index <= @pointers.size
  proved require @display.bounds.holds(sprite.area)
  spec start = old self
  claim @is_repaired_from(start)
  claim @sprites() == start.sprites()[..index] + [sprite] + start.sprites()[index..]
  claim @labels() == start.labels()[..index] + [Label { serial, layer }] + start.labels()[index..]

  @pointers.insert(index, Pointer {
    serial,
    layer,
    sprite: sprite.undrawn(),
    beneath: Patch.empty(),
    spare: Patch.empty(),
  })

  prove sprites_of(@pointers).without(index) == start.sprites()
  proof same_without(sprites_of(@pointers), index)
  @replace_sprite(index, sprite)
}

pub fn Surface.remove(edit self, index: Size) {
  require index < @pointers.size
  spec start = old self
  claim @is_repaired_from(start)
  claim @sprites() == start.sprites().without(index) and @labels() == start.labels().without(index)

  @replace_sprite(index, @pointers[index].sprite.undrawn())
  spec sprites = @sprites()
  proof same_without(sprites, index)
  _ = @pointers.remove(index)
  prove sprites_of(@pointers) == sprites.without(index)
}

// Goes straight from the old look to the new one, so the pointer is never missing in between.
pub fn Surface.replace_sprite(edit self, index: Size, take sprite: Sprite) {
  require index < @pointers.size
  proved require @display.bounds.holds(sprite.area)
  spec start = old self
  claim @is_repaired_from(start)
  claim @sprites() == start.sprites().with_item_at(index, sprite) and @labels() == start.labels()

  from = @pointers[index].sprite.area
  to = sprite.area
  var patch = replace(edit @pointers[index].spare, Patch.empty())
  prove sprites_of(@pointers) == start.sprites()
  proof area_fits_in_memory(sprite)
  @fill_patch(edit patch, to, @pointers[index].beneath)

  before = sprites_touching(@pointers, from, to)
  @pointers[index].sprite = sprite
  change = Change { before, after: sprites_touching(@pointers, from, to) }
  spec sprites = sprites_of(@pointers)
  prove sprites == start.sprites().with_item_at(index, old sprite)
  prove sprites.without(index) == start.sprites().without(index)
  proof {
    same_without(sprites, index)
    same_without(start.sprites(), index)
  }

  @repairer.repair(edit @display, to, patch, change)
  @repairer.repair_all(edit @display, from.without(to), @pointers[index].beneath, change)
  prove if @display.is_exact() {
    every x: Int, y: Int {
      @display.got(
        start.display,
        x,
        y,
        Change { before: start.sprites(), after: sprites }.new_color(
          start.display,
          x,
          y,
          @picture.at(x, y),
        ),
      )
    }
  }

  @pointers[index].change_patch(patch)
  prove sprites_of(@pointers) == sprites
}

// Fills a patch with the picture in an area. Only what `known` lacks is read from the framebuffer.
fn Surface.fill_patch(self, edit patch: Patch, area: Area, known: Patch) {
  proved require @display.bounds.holds(area), area.fits_in_memory()
  proved require not @display.is_exact() or is_clean(known, @picture)
  claim patch.area == area
  claim if @display.is_exact() { is_clean(patch, @picture) }

  patch.reset(area)
  patch.copy_overlap(known)
  pieces = area.without(known.area)
  for done, piece in pieces {
    invariant if @display.is_exact() {
      every x: Int, y: Int {
        if area.has(x, y) and pieces[done..].count(left => left.has(x, y)) == 0 {
          patch.at(x, y) == @picture.at(x, y)
        }
      }
    }

    if not piece.is_empty() { @read_into(edit patch, piece) }
  }
}

fn Surface.read_into(self, edit patch: Patch, piece: Area) {
  require piece.is_within(patch.area)
  proved require @display.bounds.holds(piece)
  claim patch.area == old patch.area
  claim if @display.is_exact() {
    every x: Int, y: Int {
      patch.at(x, y) == if piece.has(x, y) { @picture.at(x, y) } else { (old patch).at(x, y) }
    }
  }

  in_the_way = @pointers_touching(piece)
  for y in piece.top..piece.bottom {
    invariant if @display.is_exact() {
      every x: Int, row: Int {
        patch.at(x, row)
          == if piece.has(x, row) and row < y {
            @picture.at(x, row)
          } else {
            (old patch).at(x, row)
          }
      }
    }

    @read_clean(in_the_way, piece.left, y, edit patch.run(piece.left, y, piece.width()))
  }
}

// Moves a pointer to another place in the order.
pub fn Surface.restack(edit self, from_index: Size, to_index: Size) {
  require from_index < @pointers.size, to_index < @pointers.size
  spec start = old self
  claim @is_repaired_from(start)
  claim @pointers.size == start.pointers.size and @pointers[to_index] == start.pointers[from_index]
  claim @pointers.without(to_index) == start.pointers.without(from_index)
  claim is_permutation(@pointers, start.pointers)

  area = @pointers[from_index].sprite.area
  before = sprites_touching(@pointers, area, area)
  pointer = @pointers.remove(from_index)
  @pointers.insert(to_index, pointer)
  change = Change { before, after: sprites_touching(@pointers, area, area) }
  spec sprites = sprites_of(@pointers)
  prove sprites.without(to_index) == start.sprites().without(from_index)
  proof {
    same_without(sprites, to_index)
    same_without(start.sprites(), from_index)
  }

  @repairer.repair(edit @display, area, @pointers[to_index].beneath, change)
  prove if @display.is_exact() {
    every x: Int, y: Int {
      @display.got(
        start.display,
        x,
        y,
        Change { before: start.sprites(), after: sprites }.new_color(
          start.display,
          x,
          y,
          @picture.at(x, y),
        ),
      )
    }
  }
}

// Leaves out the sprites that make no difference inside either area.
fn sprites_touching(pointers: [Pointer], a: Area, b: Area) -> List<Sprite> {
  claim every x: Int, y: Int, beneath: Pixel {
    if a.has(x, y) or b.has(x, y) {
      stacked(result, x, y, beneath) == stacked(sprites_of(pointers), x, y, beneath)
    }
  }

  var sprites = List<Sprite>()
  for done, pointer in pointers {
    invariant every x: Int, y: Int, beneath: Pixel {
      if a.has(x, y) or b.has(x, y) {
        stacked(sprites, x, y, beneath) == stacked(sprites_of(pointers)[..done], x, y, beneath)
      }
    }

    area = pointer.sprite.area
    if area.touches(a) or area.touches(b) { sprites.push(pointer.sprite) }
  }

  sprites
}

// The pointers that may be in the way of drawing or reading in an area, from the bottom up.
pub type InTheWay { indexes: List<Size>, pub readonly area: ProofOnly<Area> }
  claim every j in 0..@indexes.size {
    every i in 0..j { @indexes[i] < @indexes[j] }
  }

// True if it has each of these sprites that touches its area.
pub spec fn InTheWay.is_for(self, sprites: [Sprite]) -> Bool {
  (every index in @indexes { index < sprites.size })
    and (every index, sprite in sprites {
      if sprite.area.touches(@area) { @indexes.has(index) }
    })
}

pub fn Surface.pointers_touching(self, area: Area) -> InTheWay {
  claim result.area == area and result.is_for(@sprites())

  InTheWay.of(@pointers, area)
}

fn InTheWay.of(pointers: [Pointer], area: Area) -> InTheWay {
  claim result.area == area and result.is_for(sprites_of(pointers))

  var indexes = List<Size>()
  for index, pointer in pointers {
    invariant every listed in indexes { listed < index }

    if pointer.sprite.area.touches(area) { indexes.push(index) }
  }

  InTheWay { indexes, area: proof_only(area) }
}

// Reads a run of the application's picture.
pub fn Surface.read_clean(self, in_the_way: InTheWay, x: Size, y: Size, edit pixels: [Pixel]) {
  proved require @display.bounds.has_run(x, y, pixels.size)
  proved require in_the_way.is_for(@sprites()), in_the_way.area.has_run(x, y, pixels.size)
  claim if @display.is_exact() {
    every i in 0..pixels.size { pixels[i] == @picture.at(x + i, y) }
  }

  @display.read_run(x, y, edit pixels)
  prove every column in x..x + pixels.size {
    if every index in in_the_way.indexes { not @pointers[index].sprite.area.has(column, y) } {
      stacked(@sprites(), column, y, @picture.at(column, y)) == @picture.at(column, y)
    }
  } by {
    misses_change_nothing(@sprites(), 0, @pointers.size, column, y, @picture.at(column, y))
  }

  restore_all(@pointers, in_the_way, x, y, edit pixels)
}

// Puts back into a run what each of the pointers in the way has saved of it.
fn restore_all(pointers: [Pointer], in_the_way: InTheWay, x: Size, y: Size, edit pixels: [Pixel]) {
  spec indexes = in_the_way.indexes
  proved require every index in indexes { index < pointers.size }
  claim every i in 0..pixels.size {
    (any index in indexes { pointers[index].has_color(x + i, y, pixels[i]) })
      or (pixels[i] == (old pixels)[i]
        and every index in indexes { not pointers[index].beneath.area.has(x + i, y) })
  }

  for index in in_the_way.indexes { pointers[index].beneath.restore(x, y, edit pixels) }
}

// True if its patch covers the pixel, and has this color there.
spec fn Pointer.has_color(self, x: Int, y: Int, color: Pixel) -> Bool {
  @beneath.area.has(x, y) and @beneath.at(x, y) == color
}

// Writes a run of the application's picture. The pointers in the way are painted onto the run
// before it's written, so they never leave the display.
pub fn Surface.write_clean(edit self, in_the_way: InTheWay, x: Size, y: Size, pixels: [Pixel]) {
  proved require @display.bounds.has_run(x, y, pixels.size)
  proved require in_the_way.is_for(@sprites()), in_the_way.area.has_run(x, y, pixels.size)
  spec start = old self
  claim @sprites() == start.sprites()
    and @labels() == start.labels()
    and @display.is_like(start.display)
  claim every column: Int, row: Int {
    spec is_in_run = row == y and x <= column < x + pixels.size
    @display.writes_to(column, row) == start.display.writes_to(column, row) + Int(is_in_run)
  }

  claim if @display.is_exact() {
    every column: Int, row: Int {
      @picture.at(column, row)
        == if row == y and x <= column < x + pixels.size {
          start.display.rounded(pixels[column - x])
        } else {
          start.picture.at(column, row)
        }
    }
  }

  spec sprites = start.sprites()

  // The proof stays out of the rounding of a display that isn't exact. Otherwise a user's release
  // would fail if that had a guard or a loop.
  spec rounded = if @display.is_exact() {
    pixels.map(pixel => start.display.rounded(pixel))
  } else {
    pixels
  }

  @picture = proof_only(Picture.drawn(@picture, Stroke { x, y, pixels: rounded }))
  prove every column: Int, row: Int {
    @picture.at(column, row)
      == if row == y and x <= column < x + pixels.size {
        rounded[column - x]
      } else {
        start.picture.at(column, row)
      }
  }

  if not in_the_way.crosses_row(@pointers, y) {
    prove every column in x..x + pixels.size {
      stacked(sprites, column, y, rounded[column - x]) == rounded[column - x]
    } by {
      misses_change_nothing(sprites, 0, sprites.size, column, y, rounded[column - x])
    }

    return @display.write_run(x, y, pixels)
  }

  // The display rounds what it's given, but the patches and the sprites need the rounded run first.
  @painted_row.clear()
  @painted_row.extend(pixels)
  @display.round_run(edit @painted_row)
  save_all(edit @pointers, in_the_way, x, y, @painted_row)
  paint_over(@pointers, in_the_way, x, y, edit @painted_row)
  @display.write_run(x, y, @painted_row)
}

// Has the display copy a part of the picture that no pointer is over, at either end.
pub fn Surface.copy_uncovered(edit self, transfer: Transfer) {
  proved require F.offers_own_copy, not transfer.to.is_empty()
  proved require @display.bounds.holds(transfer.from), @display.bounds.holds(transfer.to)
  proved require misses_all(@sprites(), transfer.from), misses_all(@sprites(), transfer.to)
  spec start = old self
  claim @pointers == start.pointers and @display.is_like(start.display)
  claim @picture == Picture.copied(start.picture, transfer)
  claim every x: Int, y: Int {
    @display.writes_to(x, y) == start.display.writes_to(x, y) + Int(transfer.to.has(x, y))
  }

  proof {
    bare_where_missed(@sprites(), transfer.from)
    bare_where_missed(@sprites(), transfer.to)
  }

  @picture = proof_only(Picture.copied(@picture, transfer))
  @display.copy_area(transfer)
}

fn InTheWay.crosses_row(self, pointers: [Pointer], y: Size) -> Bool {
  proved require every index in @indexes { index < pointers.size }
  claim result == any index in @indexes { pointers[index].sprite.area.has_row(y) }

  for index in @indexes {
    if pointers[index].sprite.area.has_row(y) { return true }
  }

  false
}

// Saves a run in the patches that it crosses.
fn save_all(edit pointers: [Pointer], in_the_way: InTheWay, x: Size, y: Size, pixels: [Pixel]) {
  spec before = old pointers
  proved require in_the_way.is_for(sprites_of(before)), in_the_way.area.has_run(x, y, pixels.size)
  proved require every pointer in pointers { pointer.beneath.area == pointer.sprite.area }
  claim every index, pointer in pointers { pointer.has_saved(before[index], x, y, pixels) }

  for done, index in in_the_way.indexes {
    invariant every k, pointer in pointers {
      if k < in_the_way.next(done, before.size) {
        pointer.has_saved(before[k], x, y, pixels)
      } else {
        pointer == before[k]
      }
    }

    prove every k in index + 1..in_the_way.next(done + 1, before.size) {
      not in_the_way.indexes.has(k) and not sprites_of(before)[k].area.touches(in_the_way.area)
    }

    pointers[index].beneath.save(x, y, pixels)
  }
}

// Paints the pointers in the way onto a run.
fn paint_over(pointers: [Pointer], in_the_way: InTheWay, x: Size, y: Size, edit painted: [Pixel]) {
  spec pixels = old painted
  spec sprites = sprites_of(pointers)
  proved require in_the_way.is_for(sprites), in_the_way.area.has_run(x, y, painted.size)
  claim every i in 0..pixels.size { painted[i] == stacked(sprites, x + i, y, pixels[i]) }

  prove every i in 0..pixels.size {
    stacked(sprites[..in_the_way.next(0, sprites.size)], x + i, y, pixels[i]) == pixels[i]
  } by {
    misses_change_nothing(sprites, 0, in_the_way.next(0, sprites.size), x + i, y, pixels[i])
  }

  for done, index in in_the_way.indexes {
    invariant every i in 0..pixels.size {
      painted[i] == stacked(sprites[..in_the_way.next(done, sprites.size)], x + i, y, pixels[i])
    }

    spec next = in_the_way.next(done + 1, sprites.size)
    prove every i in 0..pixels.size {
      stacked(sprites[..next], x + i, y, pixels[i])
        == stacked(sprites[..index + 1], x + i, y, pixels[i])
    } by {
      misses_change_nothing(sprites, index + 1, next, x + i, y, pixels[i])
    }

    pointers[index].sprite.paint(x, y, edit painted)
  }
}

// The index that comes after the first `done`, or `end` if none does.
spec fn InTheWay.next(self, done: Int, end: Int) -> Int { @indexes.get(done) else end }

// It's as it was `before`, except that its patch has its part of a run.
spec fn Pointer.has_saved(self, before: Pointer, x: Int, y: Int, pixels: [Pixel]) -> Bool {
  @serial == before.serial
    and @layer == before.layer
    and @sprite == before.sprite
    and @beneath.area == before.beneath.area
    and every column: Int, row: Int {
      if @beneath.area.has(column, row) {
        @beneath.at(column, row)
          == if row == y and x <= column < x + pixels.size {
            pixels[column - x]
          } else {
            before.beneath.at(column, row)
          }
      }
    }
}
