import ./framebuffer { Bitmap }
import ./geometry { Point }
import ./shape { Shape }

fn sprite_at(surface: Surface<Bitmap>, art: Str, x: Int) -> Sprite {
  Sprite.new(Shape.from_art(art), Point { x, y: 0 }, true, surface.display.bounds)
}

// The picture is 1 to 6. From the bottom up, it has black at 0 and 1, white at 1 and black at 5.
fn three_pointers() -> Surface<Bitmap> {
  var surface = Surface.new(Bitmap.from_pixels(6, 1, [1, 2, 3, 4, 5, 6]))
  for serial, (art, x) in [("##", 0), ("o", 1), ("#", 5)] {
    surface.insert(serial, serial, :pointer, sprite_at(surface, art, x))
  }

  surface
}

test "several pointers move together, and save the picture at their new places" {
  var surface = three_pointers()
  surface.replace_group([sprite_at(surface, "##", 1), sprite_at(surface, "o", 2), none])
  expect surface.display.frame.pixels == [1, 0, 0xff_ffff, 4, 5, 0]
  surface.replace_group([sprite_at(surface, "##", 4), none, sprite_at(surface, "#", 0)])
  expect surface.display.frame.pixels == [0, 2, 0xff_ffff, 4, 0, 0]
  expect surface.close().frame.pixels == [1, 2, 3, 4, 5, 6]
}
