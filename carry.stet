// Keeps the pointers on a Surface where their ties put them.
import ./framebuffer { Framebuffer }
import ./geometry { Area }
import ./sprite { Sprite }
import ./surface { Pointer, Surface }
import ./ties { Placement, Ties }

pub fn placement_of(sprite: Sprite) -> Placement {
  Placement { position: sprite.position, is_drawn: sprite.is_visible }
}

// True if the pointer is tied to one that isn't drawn.
pub fn has_hidden_carrier(pointers: [Pointer], ties: Ties, number: Int) -> Bool {
  link = ties.link_of(number) else return false
  pointers.any(pointer => pointer.number == link.carrier and not pointer.sprite.is_visible)
}

// Gives a pointer a placement, and takes along all that it carries.
pub fn place<F: Framebuffer>(edit surface: Surface<F>, ties: Ties, index: Size, to: Placement) {
  require index < surface.pointers.size

  pointer = surface.pointers[index]
  if to == placement_of(pointer.sprite) { return }
  bounds = surface.display.bounds
  if ties.is_carrier(pointer.number) {
    sprites = placed_sprites(surface.pointers, ties.placements(pointer.number, to), bounds)
    surface.replace_sprites(sprites)
  } else {
    sprite = Sprite.new(pointer.sprite.shape, to.position, to.is_drawn, bounds)
    surface.replace_sprite(index, sprite)
  }
}

// Returns a new sprite for each pointer that has a placement, and none for the others.
fn placed_sprites(
  pointers: [Pointer],
  placements: Map<Int, Placement>,
  bounds: Area,
) -> List<Sprite?> {
  var sprites = List<Sprite?>()
  for pointer in pointers {
    sprites.push(
      placements.get(pointer.number)
        .map(to => Sprite.new(pointer.sprite.shape, to.position, to.is_drawn, bounds))
    )
  }

  sprites
}
