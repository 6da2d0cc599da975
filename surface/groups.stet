// The calls of a Surface that change a group of pointers in one repair. one_pointer.stet says why
// one pointer doesn't use them.
part of surface

// Gives new sprites to several pointers, and goes straight from the old look to the new one.
// There's an item for each pointer, which is none if that one stays as it is.
pub fn Surface.replace_group(edit self, sprites: [Sprite?]) {
  proved require sprites.size == @pointers.size
  proved require every given in sprites { @display.bounds.holds(area_of(given)) }
  spec start = old self
  claim @is_repaired_from(start) and @labels() == start.labels()
  claim are_replaced(start.sprites(), sprites, @sprites())

  var arriving = List<Patch>()
  for index, given in sprites {
    // Nothing changes yet, except that spare patches are taken.
    invariant @pointers.size == sprites.size and every i, pointer in @pointers {
      pointer == Pointer { ..start.pointers[i], spare: pointer.spare }
    }

    invariant arriving.size == index and every i, patch in arriving {
      patch.area == area_of(sprites[i]) and (not @display.is_exact() or is_clean(patch, @picture))
    }

    var patch = Patch.empty()
    if given is some(sprite) {
      patch = take_spare(edit @pointers, index)
      @fill_from_every_patch(edit patch, sprite.area, arriving)
    }

    arriving.push(patch)
  }

  prove sprites_of(@pointers) == start.sprites()
  change = change_to(@pointers, sprites)
  patches = old_and_new_patches(@pointers, sprites, arriving)
  proof same_where_unchanged(change.before, sprites, change.after)
  repair_patches(edit @display, edit @repairer, patches, change, @picture)
  install(edit @pointers, sprites, arriving)
  prove sprites_of(@pointers) == change.after
}

pub spec fn area_of(given: Sprite?) -> Area {
  if given is some(sprite) { sprite.area } else { nowhere }
}

// True if `after` has each sprite that's given, and the one from `before` wherever none is.
pub spec fn are_replaced(before: [Sprite], given: [Sprite?], after: [Sprite]) -> Bool {
  given.size == before.size
    and after.size == before.size
    and every i in 0..before.size { after[i] == (given[i] else before[i]) }
}

// True if a sprite that's replaced covers the pixel, or the one that replaces it does.
spec fn is_disturbed(before: [Sprite], given: [Sprite?], x: Int, y: Int) -> Bool {
  any i in 0..min(before.size, given.size) {
    given[i] is some(sprite) and (sprite.area.has(x, y) or before[i].area.has(x, y))
  }
}

proof fn same_where_unchanged(before: [Sprite], given: [Sprite?], after: [Sprite]) {
  require are_replaced(before, given, after)
  claim every x: Int, y: Int, beneath: Pixel {
    is_disturbed(before, given, x, y)
      or stacked(after, x, y, beneath) == stacked(before, x, y, beneath)
  }

  last = before.size - 1
  if last >= 0 {
    same_where_unchanged(before[..last], given[..last], after[..last])
  }
}

fn take_spare(edit pointers: [Pointer], index: Size) -> Patch {
  proved require index < pointers.size
  claim every i, pointer in pointers {
    pointer == Pointer { ..(old pointers)[i], spare: pointer.spare }
  }

  replace(edit pointers[index].spare, Patch.empty())
}

fn change_to(pointers: [Pointer], sprites: [Sprite?]) -> Change {
  proved require sprites.size == pointers.size
  claim result.before == sprites_of(pointers) and are_replaced(result.before, sprites, result.after)

  Change {
    before: pointers.map(pointer => pointer.sprite),
    after: List.filled_by(pointers.size, i => sprites[i] else pointers[i].sprite),
  }
}

fn old_and_new_patches(
  pointers: [Pointer],
  sprites: [Sprite?],
  arriving: [Patch],
) -> List<read Patch> {
  proved require sprites.size == pointers.size, arriving.size == pointers.size
  claim every patch in result {
    any i in 0..pointers.size { patch == arriving[i] or patch == pointers[i].beneath }
  }

  claim every i, pointer in pointers {
    sprites[i] is none or (result.has(arriving[i]) and result.has(pointer.beneath))
  }

  var patches = List<read Patch>()
  for index, pointer in pointers {
    if sprites[index] is not none {
      patches.push(arriving[index])
      patches.push(pointer.beneath)
    }
  }

  patches
}

fn install(edit pointers: [Pointer], sprites: [Sprite?], take arriving: List<Patch>) {
  proved require sprites.size == pointers.size, arriving.size == pointers.size
  claim every i, pointer in pointers {
    spec was = (old pointers)[i]
    pointer
      == if sprites[i] is some(sprite) {
        Pointer { ..was, sprite, beneath: (old arriving)[i], spare: pointer.spare }
      } else {
        was
      }
  }

  for index, patch in take arriving {
    if sprites[index] is some(sprite) {
      edit pointer = pointers[index]
      pointer.sprite = sprite
      pointer.change_patch(patch)
    }
  }
}

// Makes a change that shows only inside some patches. Where they overlap, the first is repaired.
fn repair_patches<F: Framebuffer>(
  edit display: Display<F>,
  edit repairer: Repairer,
  patches: [read Patch],
  change: Change,
  picture: ProofOnly<Picture>,
) {
  proved require repairer.fits(display.bounds)
  proved require every patch in patches {
    display.bounds.holds(patch.area) and (not display.is_exact() or is_clean(patch, picture))
  }

  proved require every x: Int, y: Int, beneath: Pixel {
    patches.any(patch => patch.area.has(x, y))
      or stacked(change.after, x, y, beneath) == stacked(change.before, x, y, beneath)
  }

  claim display.is_like(old display) and repairer.fits(display.bounds)
  claim change.is_made(display, old display, picture)

  var done = List<Area>()
  for count, patch in patches {
    invariant display.is_like(old display) and repairer.fits(display.bounds)
    invariant every x: Int, y: Int {
      done.any(area => area.has(x, y)) == patches[..count].any(each => each.area.has(x, y))
    }

    invariant if display.is_exact() {
      every x: Int, y: Int {
        display.got(
          old display,
          x,
          y,
          if done.any(area => area.has(x, y)) {
            change.new_color(old display, x, y, picture.at(x, y))
          } else {
            none
          },
        )
      }
    }

    if patch.area.is_empty() { continue }
    pieces = patch.area.without_all(done)
    repairer.repair_all(edit display, pieces, patch, change.near(patch.area))
    done.push(patch.area)
  }
}

// Fills a patch with the picture in an area. Only what no pointer has saved, and `known` lacks too,
// is read from the framebuffer.
fn Surface.fill_from_every_patch(self, edit patch: Patch, area: Area, known: [Patch]) {
  proved require @display.bounds.holds(area), area.fits_in_memory()
  proved require not @display.is_exact() or every other in known { is_clean(other, @picture) }
  claim patch.area == area
  claim if @display.is_exact() { is_clean(patch, @picture) }

  patch.reset(area)
  if area.is_empty() { return }
  var unfilled = Unfilled { area, pieces: [area] }
  for pointer in @pointers {
    // All but the unfilled pieces has the picture.
    invariant if @display.is_exact() { is_clean_outside(patch, @picture, unfilled.pieces) }

    patch.fill_from(pointer.beneath, edit unfilled)
  }

  for other in known {
    invariant if @display.is_exact() { is_clean_outside(patch, @picture, unfilled.pieces) }

    patch.fill_from(other, edit unfilled)
  }

  for done, piece in unfilled.pieces {
    invariant if @display.is_exact() { is_clean_outside(patch, @picture, unfilled.pieces[done..]) }

    @read_into(edit patch, piece)
  }
}

spec fn is_clean_outside(patch: Patch, picture: Picture, pieces: [Area]) -> Bool {
  every x: Int, y: Int {
    if patch.area.has(x, y) and pieces.count(piece => piece.has(x, y)) == 0 {
      patch.at(x, y) == picture.at(x, y)
    }
  }
}

// Removes the pointers that have some serials, and takes them off the display together.
pub fn Surface.remove_group(edit self, serials: Set<Int>) {
  spec start = old self
  claim @is_repaired_from(start)
  claim @sprites() == sprites_of(others(start.pointers, serials))
  claim @labels() == labels_of(others(start.pointers, serials))

  @replace_group(undrawn_sprites(@pointers, serials))
  spec undrawn = @pointers
  proof {
    same_without_members(undrawn, serials)
    others_agree(undrawn, start.pointers, serials)
  }

  @pointers.retain(pointer => not serials.has(pointer.serial))
  prove @pointers == others(undrawn, serials)
}

// The pointers that have one of the serials.
pub spec fn members(pointers: [Pointer], serials: Set<Int>) -> [Pointer] {
  pointers.filter(pointer => serials.has(pointer.serial))
}

// The pointers that don't.
pub spec fn others(pointers: [Pointer], serials: Set<Int>) -> [Pointer] {
  pointers.filter(pointer => not serials.has(pointer.serial))
}

// Where none of some pointers is, the stack looks the same without them.
proof fn same_without_members(pointers: [Pointer], serials: Set<Int>) {
  claim every x: Int, y: Int, beneath: Pixel {
    if every pointer in pointers {
      not serials.has(pointer.serial) or not pointer.sprite.area.has(x, y)
    } {
      stacked(sprites_of(pointers), x, y, beneath)
        == stacked(sprites_of(others(pointers, serials)), x, y, beneath)
    }
  }

  if pointers.size > 0 { same_without_members(pointers[..pointers.size - 1], serials) }
}

proof fn others_agree(a: [Pointer], b: [Pointer], serials: Set<Int>) {
  require a.size == b.size
  require every i in 0..a.size {
    a[i].serial == b[i].serial
      and a[i].layer == b[i].layer
      and (serials.has(a[i].serial) or a[i].sprite == b[i].sprite)
  }

  claim sprites_of(others(a, serials)) == sprites_of(others(b, serials))
  claim labels_of(others(a, serials)) == labels_of(others(b, serials))

  if a.size > 0 { others_agree(a[..a.size - 1], b[..b.size - 1], serials) }
}

fn undrawn_sprites(pointers: [Pointer], serials: Set<Int>) -> List<Sprite?> {
  claim result.size == pointers.size
  claim every i, pointer in pointers {
    if result[i] is some(sprite) {
      serials.has(pointer.serial) and sprite.area == nowhere
    } else {
      not serials.has(pointer.serial)
    }
  }

  pointers.map(pointer => if serials.has(pointer.serial) {
    some(pointer.sprite.undrawn())
  } else {
    none
  })
}

// Brings the pointers that have some serials to the top of their layers, in the order they're in.
pub fn Surface.raise_group(edit self, serials: Set<Int>, drag_images: Size) {
  proved require has_drag_images(@pointers, drag_images)
  spec start = old self
  claim @is_repaired_from(start) and is_lifted(start.pointers, serials, @pointers)

  before = @pointers.map(pointer => pointer.sprite)
  lift(edit @pointers, serials, drag_images)
  change = Change { before, after: @pointers.map(pointer => pointer.sprite) }
  proof {
    same_without_members(start.pointers, serials)
    same_without_members(@pointers, serials)
  }

  repair_patches(edit @display, edit @repairer, patches_of(@pointers, serials), change, @picture)
}

// True if the lowest `count` are drag images, and the rest are pointers.
pub spec fn has_drag_images(pointers: [Pointer], count: Int) -> Bool {
  0 <= count <= pointers.size
    and every i, pointer in pointers { (i < count) == (pointer.layer == :drag_image) }
}

// True if `after` has the same pointers as `before`, and those with one of the serials are at the
// top of their layers. They keep their order among themselves, and so do the others.
pub spec fn is_lifted(before: [Pointer], serials: Set<Int>, after: [Pointer]) -> Bool {
  is_permutation(after, before)
    and members(after, serials) == members(before, serials)
    and others(after, serials) == others(before, serials)
    and every j, upper in after {
      every i in 0..j { tier(after[i], serials) <= tier(upper, serials) }
    }
}

spec fn tier(pointer: Pointer, raised: Set<Int>) -> Int {
  2 * Int(pointer.layer == :pointer) + Int(raised.has(pointer.serial))
}

fn lift(edit pointers: List<Pointer>, serials: Set<Int>, drag_images: Size) {
  proved require has_drag_images(pointers, drag_images)
  claim is_lifted(old pointers, serials, pointers)

  var upper = pointers.split_off(drag_images)
  lift_in_layer(edit pointers, serials)
  lift_in_layer(edit upper, serials)
  pointers.append(upper)
}

fn lift_in_layer(edit layer: List<Pointer>, serials: Set<Int>) {
  claim is_permutation(layer, old layer)
  claim members(layer, serials) == members(old layer, serials)
  claim others(layer, serials) == others(old layer, serials)
  claim every j, upper in layer {
    every i in 0..j {
      serials.has(upper.serial) or not serials.has(layer[i].serial)
    }
  }

  all = replace(edit layer, [])
  var lifted = List<Pointer>()
  for done, pointer in take all {
    invariant layer == others((old layer)[..done], serials)
      and lifted == members((old layer)[..done], serials)

    if serials.has(pointer.serial) { lifted.push(pointer) } else { layer.push(pointer) }
  }

  proof permutation_partition(
    old layer,
    pointer => not serials.has(pointer.serial),
    pointer => serials.has(pointer.serial),
  )
  prove members(layer, serials).is_empty() and others(lifted, serials).is_empty()
  prove others(layer, serials) == layer and members(lifted, serials) == lifted
  layer.append(lifted)
}

fn patches_of(pointers: [Pointer], serials: Set<Int>) -> List<read Patch> {
  claim every patch in result { pointers.any(pointer => pointer.beneath == patch) }
  claim every pointer in pointers {
    not serials.has(pointer.serial) or result.has(pointer.beneath)
  }

  var patches = List<read Patch>()
  for pointer in pointers {
    if serials.has(pointer.serial) { patches.push(pointer.beneath) }
  }

  patches
}
