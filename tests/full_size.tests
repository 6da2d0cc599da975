import random
import softcursor { Bitmap, Point, PointerId, Rect, Screen, Shape }

test "a busy 1920 by 1080 screen ends up like one that never had a pointer" {
  set_time_limit(120s)
  var rng = random.new(1), ids = List<PointerId>()
  var busy = Screen.new(Bitmap.filled(1920, 1080, 0))
  var quiet = Screen.new(Bitmap.filled(1920, 1080, 0))
  for side in [16, 32, 32, 64, 256, 600] {
    shape = Shape.new(side, side, Point { x: 0, y: 0 }, (x, y) => {
      if x > y { :invert } else { :translucent(u32(x * y), 128) }
    })

    ids.push(busy.add(shape, Point { x: 900, y: 500 }))
  }

  for _ in 0..12 {
    for id in ids {
      busy.move(id, Point { x: rng.below(800) + 500, y: rng.below(600) + 100 })
    }

    rect = Rect { x: rng.below(1000), y: rng.below(500), width: 1000, height: 600 }
    color = u32.wrap(rng.next())
    busy.fill_rect(rect, color)
    quiet.fill_rect(rect, color)
    dy = rng.below(33) - 16
    busy.scroll_rect(busy.rect(), 3, dy, 0)
    quiet.scroll_rect(quiet.rect(), 3, dy, 0)
  }

  for id in ids { busy.hide(id) }
  expect busy.close() == quiet.close()
}
