// A framebuffer with pointers floating over it.
//
// Between calls, each pointer's patch holds the application's picture for the pointer's area, and
// the framebuffer holds that picture with the sprites painted on it from the bottom up.
import ./framebuffer { Framebuffer, Pixel }
import ./geometry { Area, Point }
import ./patch { Patch }
import ./repair { Change, Repairer }
import ./shape { Shape }
import ./sprite { Sprite }

// Names a pointer or a drag image on the Screen that made it. A Screen never reuses one.
pub type PointerId { number: Int }

pub PointerId is Equal

// The pointer has been removed.
pub data UnknownPointer {}

UnknownPointer is Shown {
  fn text(self) -> Text { "the screen has no such pointer" }
}

type Pointer { id: PointerId, sprite: Sprite, beneath: Patch }

// It's unique because a copy would go on drawing to the same display with its own stale patches.
pub unique type Screen<F: Framebuffer> {
  frame: F,
  bounds: Area,
  pointers: List<Pointer> = [],  // These are in order from the bottom up.
  ids_issued: Int = 0,
  spare: Patch,  // A pointer that moves swaps its patch for this one.
  repairer: Repairer,
}

// Whatever the framebuffer holds becomes the application's picture.
pub fn Screen.new(take frame: F) -> Screen<F> {
  bounds = Area { left: 0, top: 0, right: frame.width(), bottom: frame.height() }
  Screen { frame, bounds, spare: Patch.empty(), repairer: Repairer.new(bounds.width()) }
}

// Returns what the display shows, pointers and all.
pub fn Screen.framebuffer(self) -> read F { @frame }

// Takes every pointer off, and gives the framebuffer back.
pub fn Screen.close(take self) -> F {
  var screen = take self
  for index in reverse 0..screen.pointers.size { screen.set_visible(index, false) }
  take screen.frame
}

// Shows a new pointer above the others, with its hotspot at `position`.
pub fn Screen.add(edit self, take shape: Shape, position: Point) -> PointerId {
  id = PointerId { number: @ids_issued }
  @ids_issued += 1
  sprite = Sprite.new(shape, position, false, @bounds)
  @pointers.push(Pointer { id, sprite, beneath: Patch.empty() })
  @set_visible(@pointers.size - 1, true)
  id
}

pub fn Screen.remove(edit self, id: PointerId) fails UnknownPointer {
  index = @index_of(id)
  @set_visible(index, false)
  _ = @pointers.remove(index)
}

// Puts a pointer's hotspot at `position`, which may be off the screen. A hidden one stays hidden.
pub fn Screen.move(edit self, id: PointerId, position: Point) fails UnknownPointer {
  index = @index_of(id)
  sprite = @pointers[index].sprite
  if position == sprite.position { return }
  @replace_sprite(index, Sprite.new(sprite.shape, position, sprite.is_visible, @bounds))
}

pub fn Screen.hide(edit self, id: PointerId) fails UnknownPointer {
  @set_visible(@index_of(id), false)
}

pub fn Screen.show(edit self, id: PointerId) fails UnknownPointer {
  @set_visible(@index_of(id), true)
}

pub fn Screen.position(self, id: PointerId) -> Point fails UnknownPointer {
  @pointers[@index_of(id)].sprite.position
}

pub fn Screen.is_visible(self, id: PointerId) -> Bool fails UnknownPointer {
  @pointers[@index_of(id)].sprite.is_visible
}

fn Screen.index_of(self, id: PointerId) -> Size fails UnknownPointer {
  @pointers.find_where(pointer => pointer.id == id) else fail UnknownPointer {}
}

fn Screen.set_visible(edit self, index: Size, is_visible: Bool) {
  sprite = @pointers[index].sprite
  if is_visible == sprite.is_visible { return }
  @replace_sprite(index, Sprite.new(sprite.shape, sprite.position, is_visible, @bounds))
}

// Goes straight from the old look to the new one, so the pointer is never missing in between.
fn Screen.replace_sprite(edit self, index: Size, take sprite: Sprite) {
  from = @pointers[index].sprite.area
  to = sprite.area

  // Only the part that's newly covered has to be read from the framebuffer.
  @spare.reset(to)
  @spare.copy_overlap(@pointers[index].beneath)
  for piece in to.without(from) {
    if piece.is_empty() { continue }
    in_the_way = @pointers_touching(piece)
    for y in piece.top..piece.bottom {
      edit pixels = @spare.run(piece.left, y, piece.width())
      read_clean(@frame, @pointers, in_the_way, piece.left, y, edit pixels)
    }
  }

  before = @sprites_touching(from, to)
  @pointers[index].sprite = sprite
  change = Change { before, after: @sprites_touching(from, to) }
  @repairer.repair(edit @frame, to, @spare, change)
  for piece in from.without(to) {
    @repairer.repair(edit @frame, piece, @pointers[index].beneath, change)
  }

  swap(edit @pointers[index].beneath, edit @spare)
}

fn Screen.sprites_touching(self, a: Area, b: Area) -> List<Sprite> {
  @pointers.filter_map(pointer => {
    area = pointer.sprite.area
    if area.touches(a) or area.touches(b) { pointer.sprite } else { none }
  })
}

// Returns their indexes, from the bottom up.
fn Screen.pointers_touching(self, area: Area) -> List<Size> {
  var indexes = List<Size>()
  for index, pointer in @pointers {
    if pointer.sprite.area.touches(area) { indexes.push(index) }
  }

  indexes
}

// Reads a run of the application's picture, given the indexes of the pointers that may cross it.
fn read_clean(
  frame: any Framebuffer,
  pointers: [Pointer],
  in_the_way: [Size],
  x: Size,
  y: Size,
  edit pixels: [Pixel],
) {
  frame.read_run(x, y, edit pixels)
  for index in in_the_way { pointers[index].beneath.restore(x, y, edit pixels) }
}
