// The calls of a Surface that read, write and copy the picture, whichever pointers are over it.
part of surface

// The pointers that may be in the way of drawing or reading in an area, from the bottom up.
pub type InTheWay { indexes: List<Size>, pub readonly area: ProofOnly<Area> }
  claim every j in 0..@indexes.size {
    every i in 0..j { @indexes[i] < @indexes[j] }
  }

// True if it has each of these sprites that touches its area.
pub spec fn InTheWay.is_for(self, sprites: [Sprite]) -> Bool {
  (every index in @indexes { index < sprites.size })
    and (every index, sprite in sprites {
      if sprite.area.touches(@area) { @indexes.has(index) }
    })
}

pub fn Surface.pointers_touching(self, area: Area) -> InTheWay {
  claim result.area == area and result.is_for(@sprites())

  InTheWay.of(@pointers, area)
}

fn InTheWay.of(pointers: [Pointer], area: Area) -> InTheWay {
  claim result.area == area and result.is_for(sprites_of(pointers))

  var indexes = List<Size>()
  for index, pointer in pointers {
    if pointer.sprite.area.touches(area) { indexes.push(index) }
  }

  InTheWay { indexes, area: proof_only(area) }
}

// Reads a run of the application's picture.
pub fn Surface.read_clean(self, in_the_way: InTheWay, x: Size, y: Size, edit pixels: [Pixel]) {
  proved require @display.bounds.has_run(x, y, pixels.size)
  proved require in_the_way.is_for(@sprites()), in_the_way.area.has_run(x, y, pixels.size)
  claim if @display.is_exact() {
    every i in 0..pixels.size { pixels[i] == @picture.at(x + i, y) }
  }

  @display.read_run(x, y, edit pixels)
  prove every column in x..x + pixels.size {
    if every index in in_the_way.indexes { not @pointers[index].sprite.area.has(column, y) } {
      stacked(@sprites(), column, y, @picture.at(column, y)) == @picture.at(column, y)
    }
  } by {
    misses_change_nothing(@sprites(), 0, @pointers.size, column, y, @picture.at(column, y))
  }

  restore_all(@pointers, in_the_way, x, y, edit pixels)
}

// Reads a piece of the application's picture into a patch.
fn Surface.read_into(self, edit patch: Patch, piece: Area) {
  require piece.is_within(patch.area)
  proved require @display.bounds.holds(piece)
  claim patch.area == old patch.area
  claim if @display.is_exact() {
    every x: Int, y: Int {
      patch.at(x, y) == if piece.has(x, y) { @picture.at(x, y) } else { (old patch).at(x, y) }
    }
  }

  in_the_way = @pointers_touching(piece)
  for y in piece.top..piece.bottom {
    invariant if @display.is_exact() {
      every x: Int, row: Int {
        patch.at(x, row)
          == if piece.has(x, row) and row < y {
            @picture.at(x, row)
          } else {
            (old patch).at(x, row)
          }
      }
    }

    @read_clean(in_the_way, piece.left, y, edit patch.run(piece.left, y, piece.width()))
  }
}

// Puts back into a run what each of the pointers in the way has saved of it.
fn restore_all(pointers: [Pointer], in_the_way: InTheWay, x: Size, y: Size, edit pixels: [Pixel]) {
  spec indexes = in_the_way.indexes
  proved require every index in indexes { index < pointers.size }
  claim every i in 0..pixels.size {
    (any index in indexes { pointers[index].has_color(x + i, y, pixels[i]) })
      or (pixels[i] == (old pixels)[i]
        and every index in indexes { not pointers[index].beneath.area.has(x + i, y) })
  }

  for index in in_the_way.indexes { pointers[index].beneath.restore(x, y, edit pixels) }
}

// True if its patch covers the pixel, and has this color there.
spec fn Pointer.has_color(self, x: Int, y: Int, color: Pixel) -> Bool {
  @beneath.area.has(x, y) and @beneath.at(x, y) == color
}

// Writes a run of the application's picture. The pointers in the way are painted onto the run
// before it's written, so they never leave the display.
pub fn Surface.write_clean(edit self, in_the_way: InTheWay, x: Size, y: Size, pixels: [Pixel]) {
  proved require @display.bounds.has_run(x, y, pixels.size)
  proved require in_the_way.is_for(@sprites()), in_the_way.area.has_run(x, y, pixels.size)
  spec start = old self
  claim @sprites() == start.sprites()
    and @labels() == start.labels()
    and @display.is_like(start.display)
  claim every column: Int, row: Int {
    spec is_in_run = row == y and x <= column < x + pixels.size
    @display.writes_to(column, row) == start.display.writes_to(column, row) + Int(is_in_run)
  }

  claim if @display.is_exact() {
    every column: Int, row: Int {
      @picture.at(column, row)
        == if row == y and x <= column < x + pixels.size {
          start.display.rounded(pixels[column - x])
        } else {
          start.picture.at(column, row)
        }
    }
  }

  spec sprites = start.sprites()

  // The proof stays out of the rounding of a display that isn't exact. Otherwise a user's release
  // would fail if that had a guard or a loop.
  spec rounded = if @display.is_exact() {
    pixels.map(pixel => start.display.rounded(pixel))
  } else {
    pixels
  }

  @picture = proof_only(Picture.drawn(@picture, Stroke { x, y, pixels: rounded }))
  prove every column: Int, row: Int {
    @picture.at(column, row)
      == if row == y and x <= column < x + pixels.size {
        rounded[column - x]
      } else {
        start.picture.at(column, row)
      }
  }

  if not in_the_way.crosses_row(@pointers, y) {
    prove every column in x..x + pixels.size {
      stacked(sprites, column, y, rounded[column - x]) == rounded[column - x]
    } by {
      misses_change_nothing(sprites, 0, sprites.size, column, y, rounded[column - x])
    }

    return @display.write_run(x, y, pixels)
  }

  // The display rounds what it's given, but the patches and the sprites need the rounded run first.
  @painted_row.clear()
  @painted_row.extend(pixels)
  @display.round_run(edit @painted_row)
  save_all(edit @pointers, in_the_way, x, y, @painted_row)
  paint_over(@pointers, in_the_way, x, y, edit @painted_row)
  @display.write_run(x, y, @painted_row)
}

// Has the display copy a part of the picture that no pointer is over, at either end.
pub fn Surface.copy_by_display(edit self, transfer: Transfer) {
  proved require F.offers_own_copy, not transfer.to.is_empty()
  proved require @display.bounds.holds(transfer.from), @display.bounds.holds(transfer.to)
  proved require misses_all(@sprites(), transfer.from), misses_all(@sprites(), transfer.to)
  spec start = old self
  claim @pointers == start.pointers and @display.is_like(start.display)
  claim @picture == Picture.copied(start.picture, transfer)
  claim every x: Int, y: Int {
    @display.writes_to(x, y) == start.display.writes_to(x, y) + Int(transfer.to.has(x, y))
  }

  proof {
    bare_where_missed(@sprites(), transfer.from)
    bare_where_missed(@sprites(), transfer.to)
  }

  @picture = proof_only(Picture.copied(@picture, transfer))
  @display.copy_area(transfer)
}

fn InTheWay.crosses_row(self, pointers: [Pointer], y: Size) -> Bool {
  proved require every index in @indexes { index < pointers.size }
  claim result == any index in @indexes { pointers[index].sprite.area.has_row(y) }

  for index in @indexes {
    if pointers[index].sprite.area.has_row(y) { return true }
  }

  false
}

// Saves a run in the patches that it crosses.
fn save_all(edit pointers: [Pointer], in_the_way: InTheWay, x: Size, y: Size, pixels: [Pixel]) {
  spec before = old pointers
  proved require in_the_way.is_for(sprites_of(before)), in_the_way.area.has_run(x, y, pixels.size)
  proved require every pointer in pointers { pointer.beneath.area == pointer.sprite.area }
  claim every index, pointer in pointers { pointer.has_saved(before[index], x, y, pixels) }

  for done, index in in_the_way.indexes {
    invariant every k, pointer in pointers {
      if k < in_the_way.next(done, before.size) {
        pointer.has_saved(before[k], x, y, pixels)
      } else {
        pointer == before[k]
      }
    }

    prove every k in index + 1..in_the_way.next(done + 1, before.size) {
      not in_the_way.indexes.has(k) and not sprites_of(before)[k].area.touches(in_the_way.area)
    }

    pointers[index].beneath.save(x, y, pixels)
  }
}

// Paints the pointers in the way onto a run.
fn paint_over(pointers: [Pointer], in_the_way: InTheWay, x: Size, y: Size, edit painted: [Pixel]) {
  spec pixels = old painted
  spec sprites = sprites_of(pointers)
  proved require in_the_way.is_for(sprites), in_the_way.area.has_run(x, y, painted.size)
  claim every i in 0..pixels.size { painted[i] == stacked(sprites, x + i, y, pixels[i]) }

  prove every i in 0..pixels.size {
    stacked(sprites[..in_the_way.next(0, sprites.size)], x + i, y, pixels[i]) == pixels[i]
  } by {
    misses_change_nothing(sprites, 0, in_the_way.next(0, sprites.size), x + i, y, pixels[i])
  }

  for done, index in in_the_way.indexes {
    invariant every i in 0..pixels.size {
      painted[i] == stacked(sprites[..in_the_way.next(done, sprites.size)], x + i, y, pixels[i])
    }

    spec next = in_the_way.next(done + 1, sprites.size)
    prove every i in 0..pixels.size {
      stacked(sprites[..next], x + i, y, pixels[i])
        == stacked(sprites[..index + 1], x + i, y, pixels[i])
    } by {
      misses_change_nothing(sprites, index + 1, next, x + i, y, pixels[i])
    }

    pointers[index].sprite.paint(x, y, edit painted)
  }
}

// The index that comes after the first `done`, or `end` if none does.
spec fn InTheWay.next(self, done: Int, end: Int) -> Int { @indexes.get(done) else end }

// It's as it was `before`, except that its patch has its part of a run.
spec fn Pointer.has_saved(self, before: Pointer, x: Int, y: Int, pixels: [Pixel]) -> Bool {
  @serial == before.serial
    and @layer == before.layer
    and @sprite == before.sprite
    and @beneath.area == before.beneath.area
    and every column: Int, row: Int {
      if @beneath.area.has(column, row) {
        @beneath.at(column, row)
          == if row == y and x <= column < x + pixels.size {
            pixels[column - x]
          } else {
            before.beneath.at(column, row)
          }
      }
    }
}
