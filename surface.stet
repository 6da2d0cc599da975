// Keeps a framebuffer and the patches beneath its pointers in step.
//
// Between calls, each pointer's patch holds the application's picture for the pointer's area, and
// the framebuffer holds that picture with the sprites painted on it from the bottom up.
import ./display { Display }
import ./framebuffer { Framebuffer, Pixel }
import ./geometry { Area }
import ./patch { Patch }
import ./repair { Change, Repairer }
import ./sprite { Sprite }

// Every pointer floats above every drag image.
pub type Layer = drag_image | pointer

pub type Pointer {
  pub readonly number: Int,
  pub readonly layer: Layer,
  pub readonly sprite: Sprite,
  beneath: Patch,
  spare: Patch,  // A move fills this one, and then the two change places.
}

pub type Surface<F: Framebuffer> {
  pub readonly display: Display<F>,
  pub readonly pointers: List<Pointer> = [],  // These are in order from the bottom up.
  repairer: Repairer,
  painted_row: List<Pixel>,  // This is working space for write_clean.
}

pub fn Surface.new(take frame: F) -> Surface<F> {
  display = Display.new(frame)
  width = display.bounds.width()
  Surface { display, repairer: Repairer.new(width), painted_row: List.filled(width, 0) }
}

// Takes all the pointers off together, so that a pixel beneath several is written only once.
pub fn Surface.close(take self) -> F {
  var surface = take self
  for index, pointer in surface.pointers {
    area = pointer.sprite.area
    change = Change { before: surface.sprites_touching(area, area), after: [] }
    var pieces: List<Area> = [area]
    for done in surface.pointers[..index] {
      pieces = pieces.flat_map(
        piece => piece.without(done.sprite.area).filter(rest => not rest.is_empty())
      )
    }

    for piece in pieces {
      surface.repairer.repair(edit surface.display, piece, pointer.beneath, change)
    }
  }

  (take surface.display).into_frame()
}

pub fn Surface.insert(edit self, index: Size, number: Int, layer: Layer, take sprite: Sprite) {
  @pointers.insert(index, Pointer {
    number,
    layer,
    sprite: sprite.hidden(),
    beneath: Patch.empty(),
    spare: Patch.empty(),
  })

  @replace_sprite(index, sprite)
}

pub fn Surface.remove(edit self, index: Size) {
  @replace_sprite(index, @pointers[index].sprite.hidden())
  _ = @pointers.remove(index)
}

// Goes straight from the old look to the new one, so the pointer is never missing in between.
pub fn Surface.replace_sprite(edit self, index: Size, take sprite: Sprite) {
  from = @pointers[index].sprite.area
  to = sprite.area

  // Only the part that's newly covered has to be read from the framebuffer.
  var patch = replace(edit @pointers[index].spare, Patch.empty())
  patch.reset(to)
  patch.copy_overlap(@pointers[index].beneath)
  for piece in to.without(from) {
    if piece.is_empty() { continue }
    in_the_way = @pointers_touching(piece)
    for y in piece.top..piece.bottom {
      @read_clean(in_the_way, piece.left, y, edit patch.run(piece.left, y, piece.width()))
    }
  }

  before = @sprites_touching(from, to)
  @pointers[index].sprite = sprite
  change = Change { before, after: @sprites_touching(from, to) }
  @repairer.repair(edit @display, to, patch, change)
  for piece in from.without(to) {
    @repairer.repair(edit @display, piece, @pointers[index].beneath, change)
  }

  edit pointer = @pointers[index]
  pointer.spare = replace(edit pointer.beneath, patch)
}

// Moves a pointer to another place in the order.
pub fn Surface.restack(edit self, from_index: Size, to_index: Size) {
  area = @pointers[from_index].sprite.area
  before = @sprites_touching(area, area)
  pointer = @pointers.remove(from_index)
  @pointers.insert(to_index, pointer)
  change = Change { before, after: @sprites_touching(area, area) }
  @repairer.repair(edit @display, area, @pointers[to_index].beneath, change)
}

fn Surface.sprites_touching(self, a: Area, b: Area) -> List<Sprite> {
  @pointers.filter_map(pointer => {
    area = pointer.sprite.area
    if area.touches(a) or area.touches(b) { pointer.sprite } else { none }
  })
}

// Returns their indexes, from the bottom up.
pub fn Surface.pointers_touching(self, area: Area) -> List<Size> {
  var indexes = List<Size>()
  for index, pointer in @pointers {
    if pointer.sprite.area.touches(area) { indexes.push(index) }
  }

  indexes
}

// Reads a run of the application's picture. `in_the_way` has to list each pointer that crosses it.
pub fn Surface.read_clean(self, in_the_way: [Size], x: Size, y: Size, edit pixels: [Pixel]) {
  @display.read_run(x, y, edit pixels)
  for index in in_the_way { @pointers[index].beneath.restore(x, y, edit pixels) }
}

// Writes a run of the application's picture. `in_the_way` has to list each pointer that crosses it.
// Those are painted onto the run before it's written, so they never leave the display.
pub fn Surface.write_clean(edit self, in_the_way: [Size], x: Size, y: Size, pixels: [Pixel]) {
  if not in_the_way.any(index => @pointers[index].sprite.area.has_row(y)) {
    return @display.write_run(x, y, pixels)
  }

  edit painted = @painted_row[..pixels.size]
  painted.copy_from(pixels)
  for index in in_the_way {
    edit pointer = @pointers[index]
    pointer.beneath.save(x, y, pixels)
    pointer.sprite.paint(x, y, edit painted)
  }

  @display.write_run(x, y, painted)
}
