// The calls that read the picture, and draw on it beneath the pointers.
part of screen

// Returns part of the application's picture, with no pointers in it. It reads the whole rectangle
// from the display, and writes nothing. An empty one, wherever it is, gives a bitmap of 0 by 0.
pub fn Screen.read_rect(self, rect: Rect) -> Bitmap fails OffScreen {
  spec is_empty = rect.width <= 0 or rect.height <= 0
  claim succeeds
    == (is_empty
      or (@has(rect.x, rect.y) and @has(rect.x + rect.width - 1, rect.y + rect.height - 1)))
  claim if succeeds {
    (result.width, result.height) == if is_empty { (0, 0) } else { (rect.width, rect.height) }
  }

  claim if succeeds and @is_exact() {
    every x: Int, y: Int {
      if rect.has(x, y) { result.at(x - rect.x, y - rect.y) == @picture_at(x, y) }
    }
  }

  if rect.width <= 0 or rect.height <= 0 { return Bitmap.filled(0, 0, 0) }
  area = @bounds.clip(rect)
  if area.width() != rect.width or area.height() != rect.height { fail OffScreen { rect } }

  // If the display is in memory, this part of it can't be too large for a Bitmap.
  prove if @framebuffer().known_rounded_pixels() is not none { area.fits_in_memory() } by {
    // It's no wider and no taller than the display.
    mul_monotonic(area.width(), @bounds.right, area.height())
    mul_monotonic(area.height(), @bounds.bottom, @bounds.right)
  }

  var picture = Bitmap.filled(area.width(), area.height(), 0)
  in_the_way = @surface.pointers_touching(area)
  for y in area.top..area.bottom {
    invariant if @is_exact() {
      every x: Int, row: Int {
        if area.has(x, row) and row < y {
          picture.at(x - area.left, row - area.top) == @picture_at(x, row)
        }
      }
    }

    @surface.read_clean(in_the_way, area.left, y, edit picture.run(0, y - area.top, area.width()))
  }

  picture
}

// Fills the part of a rectangle that's on the screen.
pub fn Screen.fill_rect(edit self, rect: Rect, color: Pixel) {
  claim @is_like(old self)
  claim every x: Int, y: Int {
    @drew(old self, x, y, if @has(x, y) and rect.has(x, y) { color } else { none })
  }

  @fill_area(@bounds.clip(rect), color)
}

fn Screen.fill_area(edit self, area: Area, color: Pixel) {
  proved require area.is_empty() or @bounds.holds(area)
  claim @is_like(old self)
  claim every x: Int, y: Int {
    @drew(old self, x, y, if area.has(x, y) { color } else { none })
  }

  if area.is_empty() { return }
  in_the_way = @surface.pointers_touching(area)
  edit row = resized(edit @row, area.width())
  row.fill(color)
  for y in area.top..area.bottom {
    // Drawing leaves the pointers and their ties alone.
    invariant @is_like(old self)
    invariant every x: Int, line: Int {
      @drew(old self, x, line, if area.has(x, line) and line < y { color } else { none })
    }

    @surface.write_clean(in_the_way, area.left, y, row)
  }
}

// Draws a picture with its top left corner at `corner`, leaving out what's off the screen.
pub fn Screen.draw_bitmap(edit self, picture: Bitmap, corner: Point) {
  spec rect = Rect { x: corner.x, y: corner.y, width: picture.width, height: picture.height }
  claim @is_like(old self)
  claim every x: Int, y: Int {
    @drew(
      old self,
      x,
      y,
      if @has(x, y) and rect.has(x, y) { picture.at(x - corner.x, y - corner.y) } else { none },
    )
  }

  area =
    @bounds.clip(Rect { x: corner.x, y: corner.y, width: picture.width, height: picture.height })
  in_the_way = @surface.pointers_touching(area)
  for y in area.top..area.bottom {
    invariant @is_like(old self)
    invariant every x: Int, line: Int {
      @drew(
        old self,
        x,
        line,
        if area.has(x, line) and line < y {
          picture.at(x - corner.x, line - corner.y)
        } else {
          none
        },
      )
    }

    row = picture.run(area.left - corner.x, y - corner.y, area.width())
    @surface.write_clean(in_the_way, area.left, y, row)
  }
}

// For drawing that depends on what's there, such as smooth text. It lets `change` edit each row of
// the part of `rect` that's on the screen, from the top down, and tells it where the row starts.
// If `change` fails, the rows above stay drawn and the rest are left as they were.
pub fn Screen.edit_rect<F: Framebuffer, E>(
  edit self,
  rect: Rect,
  change: fn(Point, edit [Pixel]) fails E,
) fails E {
  claim @is_like(old self)
  claim every x: Int, y: Int {
    spec is_inside = @has(x, y) and rect.has(x, y)
    (is_inside and @drew(old self, x, y, @picture_at(x, y)))
      or ((fails or not is_inside) and @drew(old self, x, y, none))
  }

  area = @bounds.clip(rect)
  in_the_way = @surface.pointers_touching(area)
  edit row = resized(edit @row, area.width())
  for y in area.top..area.bottom {
    invariant @is_like(old self)
    invariant every x: Int, line: Int {
      @drew(
        old self,
        x,
        line,
        if area.has(x, line) and line < y { @picture_at(x, line) } else { none },
      )
    }

    @surface.read_clean(in_the_way, area.left, y, edit row)
    lend_row(@surface, Point { x: area.left, y }, edit row, change)
    @surface.write_clean(in_the_way, area.left, y, row)
  }
}

// Calls an edit's closure, which has to be given the picture from `start` on, and no pointer.
fn lend_row<F: Framebuffer, E>(
  surface: Surface<F>,
  start: Point,
  edit row: [Pixel],
  change: fn(Point, edit [Pixel]) fails E,
) fails E {
  proved require not surface.display.is_exact()
    or every i in 0..row.size { row[i] == surface.picture.at(start.x + i, start.y) }

  change(start, edit row)
}

// Reuses a list's memory for `size` pixels, which the caller then has to set.
fn resized(edit row: List<Pixel>, size: Size) -> edit [Pixel] {
  row.grow_to(size, 0)
  row[..size]
}
