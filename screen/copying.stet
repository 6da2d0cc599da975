// The calls that copy and scroll the picture, with the display's own copy or a row at a time.
part of screen

// Copies a rectangle so that its top left corner lands on `corner`. The two places may overlap.
// A pixel whose source is off the screen is left as it is.
pub fn Screen.copy_rect(edit self, source: Rect, corner: Point) {
  claim @is_like(old self)
  claim every x: Int, y: Int {
    spec from_x = x - corner.x + source.x
    spec from_y = y - corner.y + source.y
    spec is_copied = @has(x, y) and @has(from_x, from_y) and source.has(from_x, from_y)
    @drew(old self, x, y, if is_copied { (old self).picture_at(from_x, from_y) } else { none })
  }

  dx = i128(corner.x) - source.x
  dy = i128(corner.y) - source.y
  @copy_area(plan_copy(@bounds.clip(source), dx, dy, @bounds))
}

// Slides what's inside a rectangle dx pixels right and dy down, and fills the gap that it leaves.
// Nothing outside the rectangle changes.
pub fn Screen.scroll_rect(edit self, rect: Rect, dx: Int, dy: Int, background: Pixel) {
  claim @is_like(old self)
  claim every x: Int, y: Int {
    spec is_moved = @has(x - dx, y - dy) and rect.has(x - dx, y - dy)
    spec color = if is_moved { (old self).picture_at(x - dx, y - dy) } else { background }
    @drew(old self, x, y, if @has(x, y) and rect.has(x, y) { color } else { none })
  }

  area = @bounds.clip(rect)
  transfer = plan_copy(area, dx, dy, area)
  @copy_area(transfer)
  spec copied = self
  gaps = area.without(transfer.to)
  for done, gap in gaps {
    invariant every x: Int, y: Int {
      @drew(
        copied,
        x,
        y,
        if gaps[..done].count(each => each.has(x, y)) > 0 { background } else { none },
      )
    }

    @fill_area(gap, background)
  }
}

fn Screen.copy_area(edit self, transfer: Transfer) {
  proved require @bounds.holds(transfer.from), @bounds.holds(transfer.to)
  claim @has_copied(old self, transfer)

  if F.offers_own_copy { @copy_in_pieces(transfer) } else { @copy_by_rows(transfer) }
}

// Hands the display all that no pointer is in the way of. Its copy would wipe a pointer at the
// destination and smear one at the source, and to repair that afterward would flicker.
fn Screen.copy_in_pieces(edit self, transfer: Transfer) {
  proved require F.offers_own_copy
  proved require @bounds.holds(transfer.from), @bounds.holds(transfer.to)
  claim @has_copied(old self, transfer)

  dx = transfer.dx()
  dy = transfer.dy()
  pieces =
    pieces_of_copy(transfer.to, dx, dy, @surface.pointers.map(pointer => pointer.sprite.area))
  for done, piece in pieces {
    invariant @is_like(old self)
    invariant every x: Int, y: Int {
      spec is_done = any_has(pieces[..done], x, y)
      @drew(old self, x, y, if is_done { (old self).picture_at(x - dx, y - dy) } else { none })
    }

    part = plan_copy(transfer.from, dx, dy, piece.area)

    // These steps spare each user's release a long search.
    prove part.to == piece.area and part.dx() == dx and part.dy() == dy
    proof nothing_lands_early(pieces, done, transfer.to, dx, dy)
    if piece.is_covered { @copy_by_rows(part) } else { @surface.copy_by_display(part) }
  }
}

fn Screen.copy_by_rows(edit self, transfer: Transfer) {
  spec dx = transfer.dx()
  spec dy = transfer.dy()
  proved require @bounds.holds(transfer.from), @bounds.holds(transfer.to)
  claim @has_copied(old self, transfer)

  Transfer { from, to } = transfer
  over_source = @surface.pointers_touching(from)
  over_destination = @surface.pointers_touching(to)
  edit row = resized(edit @row, to.width())
  for step in 0..to.height() {
    invariant @is_like(old self)
    invariant every x: Int, line: Int {
      spec is_done = if dy > 0 { line >= to.bottom - step } else { line < to.top + step }
      @drew(
        old self,
        x,
        line,
        if to.has(x, line) and is_done { (old self).picture_at(x - dx, line - dy) } else { none },
      )
    }

    // A copy downward starts at the bottom, so that each row is read before it's overwritten.
    y = if to.top > from.top { to.height() - 1 - step } else { step }
    @surface.read_clean(over_source, from.left, from.top + y, edit row)
    @surface.write_clean(over_destination, to.left, to.top + y, row)
  }
}
