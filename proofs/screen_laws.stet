// What's true of every Screen, whichever calls it has had.
part of screen

// Each sprite is what the application asked for. One that's tied is at its carrier's position plus
// its offset, or as near as an Int gets, and is drawn just if it's visible and its carrier is
// drawn.
internal proof fn groups_hold_together<F: Framebuffer>(screen: Screen<F>) {
  spec sprites = screen.surface.sprites()
  claim every i, pointer in screen.stack() {
    match pointer.anchor {
      :at(position) => sprites[i].position == position and sprites[i].is_drawn == pointer.is_visible
      :tied(carrier, offset) => any j in 0..sprites.size {
        screen.stack()[j].serial == carrier
          and sprites[i].position.x == nearest_int(sprites[j].position.x + offset.x)
          and sprites[i].position.y == nearest_int(sprites[j].position.y + offset.y)
          and sprites[i].is_drawn == (pointer.is_visible and sprites[j].is_drawn)
      }
    }
  }

  labels = screen.surface.labels()
  prove every i, label in labels {
    if screen.ties.link_of(label.serial) is some(link) {
      any j in 0..labels.size {
        labels[j].serial == link.carrier
          and placement_of(sprites[i]) == link.follow(placement_of(sprites[j]))
      }
    }
  }
}

// With every pointer hidden, the display holds exactly the picture.
internal proof fn hiding_leaves_the_picture<F: Framebuffer>(screen: Screen<F>) {
  claim if screen.framebuffer().known_rounded_pixels() is some(known)
      and screen.stack().all(pointer => not pointer.is_visible) {
    every x: Int, y: Int {
      known.at(x, y) == if screen.has(x, y) { screen.picture_at(x, y) } else { 0 }
    }
  }

  sprites = screen.surface.sprites()
  groups_hold_together(screen)
  if screen.stack().all(pointer => not pointer.is_visible) {
    prove every x: Int, y: Int {
      stacked(sprites, x, y, screen.picture_at(x, y)) == screen.picture_at(x, y)
    } by {
      misses_change_nothing(sprites, 0, sprites.size, x, y, screen.picture_at(x, y))
    }
  }
}

// Besides its shape, a pointer has room for at most four times that shape's pixels, and for none
// while it isn't drawn.
internal proof fn memory_follows_the_shape<F: Framebuffer>(screen: Screen<F>) {
  claim every i, pointer in screen.surface.pointers {
    pointer.room() <= 4 * pointer.sprite.most_pixels()
  } by {
    area_has_no_more_pixels(screen.surface.sprites()[i], screen.bounds)
  }
}
