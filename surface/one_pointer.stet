// The calls of a Surface that change one pointer.
//
// Those in groups.stet could give the same picture, but one pointer has its own path for two
// reasons. The first is speed. Most calls move a lone arrow, and this path lists only the sprites
// near it, where a group's lists them all. Among 100 others, that makes a move nearly three times
// as fast. The second is that they read different pixels. A lone pointer reads all that it newly
// covers, where a group first searches every patch, since its members often step into each other's
// places.
part of surface

pub fn Surface.insert(edit self, index: Size, serial: Int, layer: Layer, take sprite: Sprite) {
  require index <= @pointers.size
  proved require @display.bounds.holds(sprite.area)
  spec start = old self
  claim @is_repaired_from(start)
  claim @sprites() == start.sprites()[..index] + [sprite] + start.sprites()[index..]
  claim @labels() == start.labels()[..index] + [Label { serial, layer }] + start.labels()[index..]

  @pointers.insert(index, Pointer {
    serial,
    layer,
    sprite: sprite.undrawn(),
    beneath: Patch.empty(),
    spare: Patch.empty(),
  })

  prove sprites_of(@pointers).without(index) == start.sprites()
  proof same_without(sprites_of(@pointers), index)
  @replace_one(index, sprite)
}

pub fn Surface.remove_one(edit self, index: Size) {
  require index < @pointers.size
  spec start = old self
  claim @is_repaired_from(start)
  claim @sprites() == start.sprites().without(index) and @labels() == start.labels().without(index)

  @replace_one(index, @pointers[index].sprite.undrawn())
  spec sprites = @sprites()
  proof same_without(sprites, index)
  _ = @pointers.remove(index)
  prove sprites_of(@pointers) == sprites.without(index)
}

// Gives a pointer a new sprite. It goes straight from the old look to the new one, so the pointer
// is never missing in between.
pub fn Surface.replace_one(edit self, index: Size, take sprite: Sprite) {
  require index < @pointers.size
  proved require @display.bounds.holds(sprite.area)
  spec start = old self
  claim @is_repaired_from(start)
  claim @sprites() == start.sprites().with_item_at(index, sprite) and @labels() == start.labels()

  from = @pointers[index].sprite.area
  to = sprite.area
  var patch = replace(edit @pointers[index].spare, Patch.empty())
  prove sprites_of(@pointers) == start.sprites()
  proof area_fits_in_memory(sprite)
  @fill_from_old_patch(edit patch, to, @pointers[index].beneath)

  before = touching(@pointers, pointer => pointer.sprite, from, to)
  @pointers[index].sprite = sprite
  change = Change { before, after: touching(@pointers, pointer => pointer.sprite, from, to) }
  spec sprites = sprites_of(@pointers)
  spec whole_change = Change { before: start.sprites(), after: sprites }
  prove sprites == start.sprites().with_item_at(index, old sprite)
  proof same_elsewhere(start.sprites(), index, sprites, index)
  @repairer.repair(edit @display, to, patch, change)
  @repairer.repair_all(edit @display, from.without(to), @pointers[index].beneath, change)
  prove whole_change.is_made(@display, start.display, @picture)

  @pointers[index].change_patch(patch)
  prove sprites_of(@pointers) == sprites
}

// Fills a patch with the picture in an area. Only what the pointer's old patch, `known`, lacks is
// read from the framebuffer.
fn Surface.fill_from_old_patch(self, edit patch: Patch, area: Area, known: Patch) {
  proved require @display.bounds.holds(area), area.fits_in_memory()
  proved require not @display.is_exact() or is_clean(known, @picture)
  claim patch.area == area
  claim if @display.is_exact() { is_clean(patch, @picture) }

  patch.reset(area)
  patch.copy_overlap(known)
  pieces = area.without(known.area)
  for done, piece in pieces {
    invariant if @display.is_exact() {
      every x: Int, y: Int {
        if area.has(x, y) and pieces[done..].count(left => left.has(x, y)) == 0 {
          patch.at(x, y) == @picture.at(x, y)
        }
      }
    }

    if not piece.is_empty() { @read_into(edit patch, piece) }
  }
}

// Moves a pointer to another place in the order.
pub fn Surface.restack(edit self, from_index: Size, to_index: Size) {
  require from_index < @pointers.size, to_index < @pointers.size
  spec start = old self
  claim @is_repaired_from(start)
  claim @pointers.size == start.pointers.size and @pointers[to_index] == start.pointers[from_index]
  claim @pointers.without(to_index) == start.pointers.without(from_index)
  claim is_permutation(@pointers, start.pointers)

  area = @pointers[from_index].sprite.area
  before = touching(@pointers, pointer => pointer.sprite, area)
  moved = @pointers.remove(from_index)
  @pointers.insert(to_index, moved)
  change = Change { before, after: touching(@pointers, pointer => pointer.sprite, area) }
  spec sprites = sprites_of(@pointers)
  spec whole_change = Change { before: start.sprites(), after: sprites }
  proof same_elsewhere(start.sprites(), from_index, sprites, to_index)
  @repairer.repair(edit @display, area, @pointers[to_index].beneath, change)
  prove whole_change.is_made(@display, start.display, @picture)
}
