// The terms that a Screen's claims are written in.
part of screen

// The pointers, from the bottom up.
internal spec fn Screen.stack(self) -> [Floating] { stack_of(@surface.pointers, @ties) }

// Where the pointer at this place in the stack really is on the screen.
internal spec fn Screen.position_at(self, at: Int) -> Point? {
  @surface.sprites().get(at)?.position
}

internal spec fn Screen.place_of(self, id: PointerId) -> Int? {
  if id.screen_number != @number { return none }
  @surface.pointers.find_where(pointer => pointer.serial == id.serial)
}

internal spec fn Screen.is_in_group(self, root: PointerId, serial: Int) -> Bool {
  is_in_group(@ties.links, root.serial, serial)
}

// True if every pointer outside a group is just as it was `before` on the display.
internal spec fn Screen.has_kept_others(self, before: Screen<F>, root: PointerId) -> Bool {
  @surface.labels() == before.surface.labels() and every i, label in @surface.labels() {
    @is_in_group(root, label.serial) or @surface.sprites()[i] == before.surface.sprites()[i]
  }
}

// True if `floating` has been put into `before`, above all the others in its layer.
internal spec fn Screen.has_on_top(self, floating: Floating, before: [Floating]) -> Bool {
  any at in 0..@stack().size {
    @stack()[at] == floating
      and @stack().without(at) == before
      and every above in @stack()[at + 1..] { above.layer != floating.layer }
  }
}

// True if the framebuffer is proved to give back what was written, rounded exactly as it says.
internal spec fn Screen.is_exact(self) -> Bool { @surface.display.is_exact() }

internal spec fn Screen.rounded(self, color: Pixel) -> Pixel { @surface.display.rounded(color) }

internal spec fn Screen.has(self, x: Int, y: Int) -> Bool { @bounds.has(x, y) }

// The color that a pixel would have if no pointer had ever been shown.
internal spec fn Screen.picture_at(self, x: Int, y: Int) -> Pixel { @surface.picture.at(x, y) }

internal spec fn Screen.writes_to(self, x: Int, y: Int) -> Int { @surface.display.writes_to(x, y) }

// It has the same display and pointers as `before`.
internal spec fn Screen.is_like(self, before: Screen<F>) -> Bool {
  @surface.display.is_like(before.surface.display)
    and @ids_issued == before.ids_issued
    and @ties == before.ties
    and @surface.sprites() == before.surface.sprites()
    and @surface.labels() == before.surface.labels()
}

// Since `before`, this pixel has been drawn in `color`, rounded, and written once. If that's none,
// it has been left alone, so no pointer was redrawn there.
internal spec fn Screen.drew(self, before: Screen<F>, x: Int, y: Int, color: Pixel?) -> Bool {
  @writes_to(x, y) == before.writes_to(x, y) + Int(color is not none)
    and (not @is_exact()
      or @picture_at(x, y)
        == if color is some(given) { before.rounded(given) } else { before.picture_at(x, y) })
}

// Since `before`, the picture's pixels have been copied, and nothing else has been written.
spec fn Screen.has_copied(self, before: Screen<F>, transfer: Transfer) -> Bool {
  @is_like(before) and every x: Int, y: Int {
    spec color = before.picture_at(x - transfer.dx(), y - transfer.dy())
    @drew(before, x, y, if transfer.to.has(x, y) { color } else { none })
  }
}

// True if a framebuffer holds exactly the picture.
internal spec fn Screen.is_picture_on(self, frame: F) -> Bool {
  frame.known_rounded_pixels() is some(known) and every x: Int, y: Int {
    @has(x, y) == (0 <= x < known.width and 0 <= y < known.height)
      and (not @has(x, y) or known.at(x, y) == @picture_at(x, y))
  }
}
