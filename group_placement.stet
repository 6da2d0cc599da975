// Keeps the pointers on a Surface where their ties put them.
import ./framebuffer { Framebuffer }
import ./geometry { Area }
import ./proofs/group_rules {
  are_distinct, group_follows, holds_together, is_given, is_ready, one_follows,
  retying_leaves_the_rest,
}
import ./proofs/pointer_stack { entry_of, only_one_changes, stack_of }
import ./sprite { Sprite }
import ./surface { Pointer, Surface, area_of, labels_of, sprites_of }
import ./ties { Placement, Ties, is_in_group }

pub fn placement_of(sprite: Sprite) -> Placement {
  Placement { position: sprite.position, is_drawn: sprite.is_drawn }
}

// True if the pointer is tied to one that isn't drawn.
pub fn has_undrawn_carrier(pointers: [Pointer], ties: Ties, serial: Int) -> Bool {
  claim result
    == (ties.link_of(serial) is some(link) and any i in 0..pointers.size {
      labels_of(pointers)[i].serial == link.carrier and not sprites_of(pointers)[i].is_drawn
    })

  link = ties.link_of(serial) else return false
  pointers.any(pointer => pointer.serial == link.carrier and not pointer.sprite.is_drawn)
}

// Gives a pointer a placement, and takes along all that it carries. Its own link may have changed
// since `old_ties`. If it's tied, the placement has to be the one that its carrier gives it.
pub fn place_group<F: Framebuffer>(
  edit surface: Surface<F>,
  index: Size,
  to: Placement,
  ties: Ties,
  old_ties: ProofOnly<Ties>,
) {
  require index < surface.pointers.size
  spec start = old surface
  spec root = start.labels()[index].serial
  proved require are_distinct(start.labels()),
    holds_together(start.labels(), start.sprites(), old_ties)
  proved require ties.has_set(old_ties, root, ties.link_of(root)),
    is_given(start.labels(), start.sprites(), ties.link_of(root), to)
  proved require every sprite in surface.sprites() { sprite.is_placed_on(surface.display.bounds) }
  claim surface.is_repaired_from(start) and surface.labels() == start.labels()
  claim holds_together(surface.labels(), surface.sprites(), ties)
  claim placement_of(surface.sprites()[index]) == to
  claim every i, sprite in surface.sprites() {
    sprite.is_placed_on(surface.display.bounds)
      and sprite.shape == start.sprites()[i].shape
      and (is_in_group(ties.links, root, start.labels()[i].serial) or sprite == start.sprites()[i])
  }

  claim stack_of(surface.pointers, ties) == stack_of(start.pointers, old_ties)
    .with_item_at(index, entry_of(surface.pointers[index], ties))

  proof retying_leaves_the_rest(start.labels(), start.sprites(), old_ties, ties, root, to)
  pointer = surface.pointers[index]
  if to == placement_of(pointer.sprite) { return }
  bounds = surface.display.bounds
  if ties.is_carrier(pointer.serial) {
    placements = ties.placements(pointer.serial, to)
    surface.replace_group(placed_sprites(surface.pointers, placements, bounds))
    proof group_follows(
      start.labels(),
      start.sprites(),
      surface.sprites(),
      ties,
      root,
      to,
      placements,
    )
  } else {
    sprite = Sprite.new(pointer.sprite.shape, to.position, to.is_drawn, bounds)
    surface.replace_one(index, sprite)
    proof one_follows(start.labels(), start.sprites(), surface.sprites(), ties, index)
  }

  proof only_one_changes(start.pointers, old_ties, surface.pointers, ties, index)
}

// Returns a new sprite for each pointer that has a placement, and none for the others.
fn placed_sprites(
  pointers: [Pointer],
  placements: Map<Int, Placement>,
  bounds: Area,
) -> List<Sprite?> {
  claim result.size == pointers.size
  claim every i, given in result {
    bounds.holds(area_of(given))
      and if given is some(sprite) {
        placements.get(pointers[i].serial) == placement_of(sprite)
          and sprite.shape == pointers[i].sprite.shape
          and sprite.is_placed_on(bounds)
      } else {
        not placements.has(pointers[i].serial)
      }
  }

  var sprites = List<Sprite?>()
  for pointer in pointers {
    sprites.push(
      placements.get(pointer.serial)
        .map(to => Sprite.new(pointer.sprite.shape, to.position, to.is_drawn, bounds))
    )
  }

  sprites
}
