// Laws about whole sessions, and calls that have each generic function proved for any display.
// Nothing runs these functions. They're here to be proved.
part of proved

pub type PointerCall =
  | add(Shape, Point, Layer)
  | remove(PointerId)
  | move(PointerId, Point)
  | set_shape(PointerId, Shape)
  | raise(PointerId)
  | hide(PointerId)
  | show(PointerId)
  | add_tied(Shape, PointerId, Point, Layer)
  | tie(PointerId, PointerId, Point)
  | untie(PointerId)

pub type DrawingCall =
  | fill(Rect, Pixel)
  | draw(Bitmap, Point)
  | copy_to(Rect, Point)
  | scroll(Rect, Int, Int, Pixel)

pub type Call = pointer(PointerCall) | drawing(DrawingCall)

// Makes any calls on a busy screen, and only the drawing calls on a quiet one.
pub fn with_and_without_pointers<F: Framebuffer>(
  edit busy: Screen<F>,
  edit quiet: Screen<F>,
  calls: [Call],
) {
  spec start_alike = have_one_picture(old busy, old quiet) and (old quiet).stack().is_empty()

  // The picture that the other claims speak of is what the quiet display really holds.
  claim if start_alike {
    quiet.framebuffer().known_rounded_pixels() is some(plain) and every x: Int, y: Int {
      if busy.has(x, y) { busy.picture_at(x, y) == plain.at(x, y) }
    }
  }

  // Once every pointer is hidden or removed, the two displays are the same.
  claim if start_alike and busy.stack().all(pointer => not pointer.is_visible) {
    busy.framebuffer().known_rounded_pixels() is some(shown)
      and quiet.framebuffer().known_rounded_pixels() is some(plain)
      and every x: Int, y: Int { shown.at(x, y) == plain.at(x, y) }
  }

  for call in calls {
    invariant if start_alike { have_one_picture(busy, quiet) and quiet.stack().is_empty() }

    match call {
      :pointer(change) => change_pointer(edit busy, change) catch _ {}
      :drawing(drawing) => draw_on_both(edit busy, edit quiet, drawing)
    }
  }

  // Each display holds its picture, and the two pictures are the same.
  proof {
    hiding_leaves_the_picture(busy)
    hiding_leaves_the_picture(quiet)
  }
}

pub proof fn screens_of_one_bitmap_start_alike(first: Bitmap) {
  claim have_one_picture(Screen.new(first), Screen.new(first))
}

spec fn have_one_picture<F: Framebuffer>(a: Screen<F>, b: Screen<F>) -> Bool {
  a.is_exact()
    and b.is_exact()
    and (every color: Pixel { a.rounded(color) == b.rounded(color) })
    and every x: Int, y: Int {
      a.has(x, y) == b.has(x, y) and (not a.has(x, y) or a.picture_at(x, y) == b.picture_at(x, y))
    }
}

fn change_pointer<F: Framebuffer>(edit screen: Screen<F>, call: PointerCall) {
  claim if (old screen).is_exact() { have_one_picture(screen, old screen) }

  match call {
    :add(shape, position, layer) => _ = screen.add(shape, position, layer)
    :remove(id) => screen.remove(id)
    :move(id, position) => screen.move(id, position)
    :set_shape(id, shape) => screen.set_shape(id, shape)
    :raise(id) => screen.raise(id)
    :hide(id) => screen.hide(id)
    :show(id) => screen.show(id)
    :add_tied(shape, carrier, offset, layer) => _ = screen.add_tied(shape, carrier, offset, layer)
    :tie(id, carrier, offset) => screen.tie(id, carrier, offset)
    :untie(id) => screen.untie(id)
  }
}

fn draw_on_both<F: Framebuffer>(edit a: Screen<F>, edit b: Screen<F>, call: DrawingCall) {
  claim if have_one_picture(old a, old b) { have_one_picture(a, b) }
  claim b.is_like(old b)

  match call {
    :fill(rect, color) => {
      a.fill_rect(rect, color)
      b.fill_rect(rect, color)
    }
    :draw(picture, corner) => {
      a.draw_bitmap(picture, corner)
      b.draw_bitmap(picture, corner)
    }
    :copy_to(source, corner) => {
      a.copy_rect(source, corner)
      b.copy_rect(source, corner)
    }
    :scroll(rect, dx, dy, color) => {
      a.scroll_rect(rect, dx, dy, color)
      b.scroll_rect(rect, dx, dy, color)
    }
  }
}

// On any screen, the answers about a tied pointer and about its carrier agree.
pub fn ask_about_a_tie<F: Framebuffer>(screen: Screen<F>, id: PointerId) -> (Point, Point, Point)? {
  claim succeeds == (screen.place_of(id) is not none)
  claim if succeeds and result is some((from, offset, to)) {
    to.x == min(max(from.x + offset.x, Int.min_value()), Int.max_value())
      and to.y == min(max(from.y + offset.y, Int.min_value()), Int.max_value())
  }

  tie = try screen.tie_of(id)
  proof groups_hold_together(screen)
  (screen.position(tie.carrier), tie.offset, screen.position(id))
}

// Gets an id from one screen, gives it to every call of another, and counts the calls that fail.
pub fn use_another_screens_id<F: Framebuffer, G: Framebuffer>(
  edit maker: Screen<F>,
  edit other: Screen<G>,
  shape: Shape,
  position: Point,
  layer: Layer,
  own: PointerId,
) -> Int {
  claim if maker.number != other.number { result == 13 and identical(other, old other) }

  id = maker.add(shape, position, layer)
  var failures = 0
  other.move(id, position) catch _ { failures += 1 }
  other.set_shape(id, shape) catch _ { failures += 1 }
  other.raise(id) catch _ { failures += 1 }
  other.hide(id) catch _ { failures += 1 }
  other.show(id) catch _ { failures += 1 }
  other.remove(id) catch _ { failures += 1 }
  _ = other.position(id) catch _ { failures += 1 }
  _ = other.is_visible(id) catch _ { failures += 1 }
  _ = other.add_tied(shape, id, position, layer) catch _ { failures += 1 }
  other.tie(id, own, position) catch _ { failures += 1 }
  other.tie(own, id, position) catch _ { failures += 1 }
  other.untie(id) catch _ { failures += 1 }
  _ = other.tie_of(id) catch _ { failures += 1 }
  failures
}

// A generic function is proved for the types that it's called with. So add each new call of a
// Screen here, to have it proved for any display.
pub fn make_every_call<F: Framebuffer>(
  take frame: F,
  take other: F,
  calls: [Call],
  rect: Rect,
  id: PointerId,
) -> F {
  var screen = Screen.new(frame), quiet = Screen.new(other)
  with_and_without_pointers(edit screen, edit quiet, calls)
  screen.edit_rect(rect, (_, edit row) => row.reverse())
  _ = screen.read_rect(rect) catch _ { Bitmap.filled(0, 0, 0) }
  _ = screen.position(id) catch _ { Point { x: 0, y: 0 } }
  _ = screen.is_visible(id) catch _ { false }
  _ = screen.tie_of(id) catch _ { none }
  _ = screen.rect()
  screen.close()
}

// A function is also proved just for the closures that it's given. This one may do anything to a
// row, and may fail.
pub fn edit_with_any_closure<F: Framebuffer>(
  edit screen: Screen<F>,
  rect: Rect,
  change: fn(Point, edit [Pixel]) fails GaveUp,
) fails GaveUp {
  screen.edit_rect(rect, change)
}

// This one may do anything with its Screen, and may fail.
pub fn run_with_any_closure<F: Framebuffer>(
  take frame: F,
  number: Int,
  work: fn(edit Screen<F>) -> Int fails GaveUp,
) -> (Int, F) fails GaveUp {
  Screen.run(frame, number, work)
}

pub data GaveUp {}

// On a Bitmap, no position or rectangle is a panic.
pub fn nothing_crashes(first: Bitmap, calls: [Call], rect: Rect, id: PointerId) -> Bitmap {
  claim never panics except [ids_ran_out]

  _ = Screen.run(first, (edit screen) => screen.fill_rect(rect, 0))
  make_every_call(first, first, calls, rect, id)
}

// This has the trait's default copy proved for any display.
pub fn copy_on_any_display<F: Framebuffer>(edit frame: F, source: Rect, corner: Point) {
  copy_by_runs(edit frame, source, corner)
}

// A Bitmap makes every copy that fits in it.
pub fn copy_in_a_bitmap(edit bitmap: Bitmap, source: Rect, corner: Point) {
  proved require bitmap.can_copy(source, corner)
  claim never panics
  claim bitmap.is_copied_from(old bitmap, source, corner)

  bitmap.own_copy(source, corner)
}
