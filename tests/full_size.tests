import random
import softcursor { Bitmap, Point, PointerId, Rect, Screen, Shape }

test "a busy 1920 by 1080 screen ends up like one that never had a pointer" {
  set_time_limit(120s)
  var rng = random.new(1), ids = List<PointerId>()
  var busy = Screen.new(Bitmap.filled(1920, 1080, 0))
  var quiet = Screen.new(Bitmap.filled(1920, 1080, 0))
  for side in [16, 32, 32, 64, 256, 600] {
    shape = Shape.new(side, side, Point { x: 0, y: 0 }, (x, y) => {
      if x > y { :invert } else { :translucent(u32(x * y), 128) }
    })

    ids.push(busy.add(shape, Point { x: 900, y: 500 }))
  }

  for _ in 0..12 {
    for id in ids {
      busy.move(id, Point { x: rng.below(800) + 500, y: rng.below(600) + 100 })
    }

    rect = Rect { x: rng.below(1000), y: rng.below(500), width: 1000, height: 600 }
    color = u32.wrap(rng.next())
    busy.fill_rect(rect, color)
    quiet.fill_rect(rect, color)
    dy = rng.below(33) - 16
    busy.scroll_rect(busy.rect(), 3, dy, 0)
    quiet.scroll_rect(quiet.rect(), 3, dy, 0)
  }

  for id in ids { busy.hide(id) }
  expect busy.close() == quiet.close()
}

test "a group of hundreds crosses a 1920 by 1080 screen, and leaves no mark" {
  set_time_limit(120s)
  backdrop = Bitmap.from_pixels(1920, 1080, List.filled_by(1920 * 1080, at => u32(at)))
  var screen = Screen.new(backdrop), rng = random.new(1)
  icon = Shape.from_bitmap(Bitmap.filled(48, 48, 0xff_0000), 128)
  var ids: List<PointerId> = [screen.add(icon, Point { x: 900, y: 500 })]
  for _ in 0..300 {
    offset = Point { x: rng.below(301) - 150, y: rng.below(301) - 150 }
    ids.push(screen.add_tied(icon, ids[rng.below(ids.size)], offset, :drag_image))
  }

  first_look = copy screen.framebuffer()
  for x in [912, 0, 1900, Int.max_value(), 900] { screen.move(ids[0], Point { x, y: 500 }) }
  screen.raise(ids[0])
  expect screen.framebuffer() == first_look and screen.read_rect(screen.rect()) == backdrop
  screen.remove(ids[0])
  expect screen.framebuffer() == backdrop
}
