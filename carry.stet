// Keeps the pointers on a Surface where their ties put them.
import ./framebuffer { Framebuffer }
import ./geometry { Area }
import ./sprite { Sprite }
import ./surface { Layer, Pointer, Surface, area_of, labels_of, others, sprites_of }
import ./ties { Placement, Ties, groups_follow_ties, is_in_group }

pub fn placement_of(sprite: Sprite) -> Placement {
  Placement { position: sprite.position, is_drawn: sprite.is_visible }
}

// The placement of the pointer that has a number, or none if no pointer has it.
pub spec fn placement_in(labels: [(Int, Layer)], sprites: [Sprite], number: Int) -> Placement? {
  opaque
  at = try labels.find_where(label => label.0 == number)
  placement_of(try sprites.get(at))
}

pub spec fn placement_on<F: Framebuffer>(surface: Surface<F>, number: Int) -> Placement? {
  placement_in(surface.labels(), surface.sprites(), number)
}

pub spec fn are_distinct(labels: [(Int, Layer)]) -> Bool {
  every j, upper in labels {
    every i in 0..j { labels[i].0 != upper.0 }
  }
}

pub proof fn numbers_find_sprites(labels: [(Int, Layer)], sprites: [Sprite]) {
  require labels.size == sprites.size, are_distinct(labels)
  claim every i, label in labels {
    placement_in(labels, sprites, label.0) == placement_of(sprites[i])
  }

  claim every number: Int {
    placement_in(labels, sprites, number) is none
      or any i in 0..labels.size { labels[i].0 == number }
  }
}

pub proof fn insert_keeps_placements<F: Framebuffer>(
  fewer: Surface<F>,
  more: Surface<F>,
  index: Int,
) {
  require 0 <= index < more.pointers.size, are_distinct(more.labels())
  require more.labels().without(index) == fewer.labels(),
    more.sprites().without(index) == fewer.sprites()

  spec added = more.labels()[index].0
  claim placement_on(more, added) == placement_of(more.sprites()[index])
  claim every number: Int {
    placement_on(fewer, number) == if number == added { none } else { placement_on(more, number) }
  }

  numbers_find_sprites(fewer.labels(), fewer.sprites())
  numbers_find_sprites(more.labels(), more.sprites())
}

pub proof fn removal_keeps_placements(pointers: [Pointer], removed: Set<Int>) {
  require are_distinct(labels_of(pointers))

  spec rest = others(pointers, removed)
  claim every number: Int {
    placement_in(labels_of(rest), sprites_of(rest), number)
      == if removed.has(number) {
        none
      } else {
        placement_in(labels_of(pointers), sprites_of(pointers), number)
      }
  }

  numbers_find_sprites(labels_of(pointers), sprites_of(pointers))
  numbers_find_sprites(labels_of(rest), sprites_of(rest))
}

pub proof fn reorder_keeps_placements(before: [Pointer], after: [Pointer]) {
  require are_distinct(labels_of(before)), is_permutation(after, before)
  claim are_distinct(labels_of(after))
  claim every number: Int {
    placement_in(labels_of(after), sprites_of(after), number)
      == placement_in(labels_of(before), sprites_of(before), number)
  }

  permutation_distinct(after, before, pointer => pointer.number)
  numbers_find_sprites(labels_of(before), sprites_of(before))
  numbers_find_sprites(labels_of(after), sprites_of(after))
}

// True if the pointer isn't tied, or else it and its carrier are both there, and it has the
// placement that its carrier gives it.
pub spec fn follows_its_tie<F: Framebuffer>(surface: Surface<F>, ties: Ties, number: Int) -> Bool {
  link = ties.link_of(number) else return true
  placement_on(surface, link.carrier) is some(carrier)
    and placement_on(surface, number) == link.follow(carrier)
}

// True if the pointer is tied to one that isn't drawn.
pub fn has_hidden_carrier(pointers: [Pointer], ties: Ties, number: Int) -> Bool {
  claim result
    == (ties.link_of(number) is some(link) and any i in 0..pointers.size {
      labels_of(pointers)[i].0 == link.carrier and not sprites_of(pointers)[i].is_visible
    })

  link = ties.link_of(number) else return false
  pointers.any(pointer => pointer.number == link.carrier and not pointer.sprite.is_visible)
}

// Gives a pointer a placement, and takes along all that it carries. If it's tied, that has to be
// the placement that its carrier gives it.
pub fn place<F: Framebuffer>(edit surface: Surface<F>, ties: Ties, index: Size, to: Placement) {
  require index < surface.pointers.size
  spec start = old surface
  spec root = start.pointers[index].number
  proved require are_distinct(surface.labels())
  proved require every sprite in surface.sprites() { sprite.is_placed_on(surface.display.bounds) }
  proved require every number: Int { number == root or follows_its_tie(surface, ties, number) }
  proved require if ties.link_of(root) is some(link) {
    placement_on(surface, link.carrier) is some(carrier) and to == link.follow(carrier)
  }

  claim surface.is_repaired_from(start) and surface.labels() == start.labels()
  claim every number: Int { follows_its_tie(surface, ties, number) }
  claim placement_of(surface.sprites()[index]) == to
  claim every i, sprite in surface.sprites() {
    sprite.is_placed_on(surface.display.bounds)
      and sprite.shape == start.sprites()[i].shape
      and (is_in_group(ties.links, root, start.labels()[i].0) or sprite == start.sprites()[i])
  }

  proof {
    numbers_find_sprites(surface.labels(), surface.sprites())
    groups_follow_ties(ties, root)
  }

  pointer = surface.pointers[index]
  if to == placement_of(pointer.sprite) { return }
  bounds = surface.display.bounds
  if ties.is_carrier(pointer.number) {
    placements = ties.placements(pointer.number, to)
    surface.replace_sprites(placed_sprites(surface.pointers, placements, bounds))
    proof numbers_find_sprites(surface.labels(), surface.sprites())
    prove every number: Int {
      placement_on(surface, number)
        == if placement_on(start, number) is some(was) {
          placements.get(number) else was
        } else {
          none
        }
    }
  } else {
    sprite = Sprite.new(pointer.sprite.shape, to.position, to.is_drawn, bounds)
    surface.replace_sprite(index, sprite)
    proof numbers_find_sprites(surface.labels(), surface.sprites())
    prove every number: Int {
      placement_on(surface, number) == if number == root { to } else { placement_on(start, number) }
    }
  }
}

// Returns a new sprite for each pointer that has a placement, and none for the others.
fn placed_sprites(
  pointers: [Pointer],
  placements: Map<Int, Placement>,
  bounds: Area,
) -> List<Sprite?> {
  claim result.size == pointers.size
  claim every i, given in result {
    bounds.holds(area_of(given))
      and if given is some(sprite) {
        placements.get(pointers[i].number) == placement_of(sprite)
          and sprite.shape == pointers[i].sprite.shape
          and sprite.is_placed_on(bounds)
      } else {
        not placements.has(pointers[i].number)
      }
  }

  var sprites = List<Sprite?>()
  for pointer in pointers {
    sprites.push(
      placements.get(pointer.number)
        .map(to => Sprite.new(pointer.sprite.shape, to.position, to.is_drawn, bounds))
    )
  }

  sprites
}
