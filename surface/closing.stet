// Takes all of a Surface's pointers off together, so that a pixel beneath several is written once.
//
// It goes down the screen a row at a time, and paints each pointer's part of a row just once. To
// work a pointer at a time would mean cutting each one around all of the others.
part of surface

// The pointers leave the display but stay in the list. That breaks a Surface's rules, so this uses
// the Surface up.
pub fn Surface.close(take self) -> Display<F> {
  claim result.has_just_changes_since(@display)
  claim if result.is_exact() { shows(result, @picture, []) }

  spec start = self
  patches = patches_from_the_left(@pointers)
  bounds = @display.bounds
  edges = edges_of(patches)
  var top: Size = 0
  for done, bottom in edges {
    invariant top == if done == 0 { 0 } else { edges[done - 1] }
    invariant @display.is_like(start.display) and @repairer.fits(bounds)
    invariant is_screen_restored_above(@display, start, top)

    if bottom <= top { continue }
    band = Area { left: 0, top, right: bounds.right, bottom }
    top = bottom
    spans = spans_in(patches, band)
    if spans.is_empty() { continue }

    // This step spares each user's release a long search.
    prove every x: Int, y: Int {
      count_spans(spans, x, y) == Int(band.has_row(y) and is_covered(@pointers, x, y))
    }

    @painted_row.grow_to(bounds.right, 0)
    restore_band(
      edit @display,
      edit @repairer,
      @pointers,
      band,
      spans,
      edit @painted_row[..bounds.right],
      @picture,
    )
  }

  prove every x: Int, y: Int {
    if not is_covered(@pointers, x, y) {
      stacked(sprites_of(@pointers), x, y, start.picture.at(x, y)) == start.picture.at(x, y)
    }
  } by {
    misses_change_nothing(sprites_of(@pointers), 0, @pointers.size, x, y, start.picture.at(x, y))
  }

  take @display
}

spec fn is_covered(pointers: [Pointer], x: Int, y: Int) -> Bool {
  any pointer in pointers { pointer.sprite.area.has(x, y) }
}

// Above row `end`, each pixel that a pointer had changed has been written back once, and no other.
spec fn is_screen_restored_above<F: Framebuffer>(
  display: Display<F>,
  start: Surface<F>,
  end: Int,
) -> Bool {
  not display.is_exact() or every x: Int, y: Int {
    spec color = start.picture.at(x, y)
    spec is_due = y < end and is_covered(start.pointers, x, y) and color != start.display.at(x, y)
    display.got(start.display, x, y, if is_due { color } else { none })
  }
}

spec fn is_from_the_left(patches: [read Patch]) -> Bool {
  every j, later in patches {
    every i in 0..j { patches[i].area.left <= later.area.left }
  }
}

fn patches_from_the_left(pointers: [Pointer]) -> List<read Patch> {
  claim is_from_the_left(result)
  claim every patch in result { pointers.any(pointer => pointer.beneath == patch) }
  claim every pointer in pointers {
    pointer.beneath.area.is_empty() or result.has(pointer.beneath)
  }

  var patches = List<read Patch>()
  for pointer in pointers {
    if not pointer.beneath.area.is_empty() { patches.push(pointer.beneath) }
  }

  patches.sort_by_int(patch => patch.area.left)
  patches
}

// True if no patch starts or ends partway down the band.
spec fn is_band(patches: [read Patch], band: Area) -> Bool {
  every patch in patches {
    not (band.top < patch.area.top < band.bottom or band.top < patch.area.bottom < band.bottom)
  }
}

// Returns each row at which a patch starts or ends, from the top down.
fn edges_of(patches: [read Patch]) -> List<Size> {
  claim every j, lower in result {
    every i in 0..j { result[i] <= lower }
  }

  claim every patch in patches { result.has(patch.area.top) and result.has(patch.area.bottom) }
  claim every edge in result { patches.any(patch => edge <= patch.area.bottom) }

  var edges = List<Size>()
  for patch in patches {
    edges.push(patch.area.top)
    edges.push(patch.area.bottom)
  }

  edges.sort()
  edges
}

// A part of a band, and a patch that has the picture there.
data Span { area: Area, patch: read Patch }

spec fn count_spans(spans: [Span], x: Int, y: Int) -> Int {
  spans.count(span => span.area.has(x, y))
}

// Divides what the patches cover of a band into spans that don't overlap.
fn spans_in(patches: [read Patch], band: Area) -> List<Span> {
  proved require is_from_the_left(patches), is_band(patches, band), band.top < band.bottom
  claim every span in result {
    patches.has(span.patch)
      and span.patch.area.holds(span.area)
      and span.area.top == band.top
      and span.area.bottom == band.bottom
  }

  claim every x: Int, y: Int {
    count_spans(result, x, y) == Int(band.has_row(y) and patches.any(patch => patch.area.has(x, y)))
  }

  var spans = List<Span>(), reached: Size = 0
  for done, patch in patches {
    invariant every x: Int, y: Int {
      spec is_done = band.has_row(y) and patches[..done].any(each => each.area.has(x, y))
      count_spans(spans, x, y) == Int(is_done)
        and (not is_done or x < reached)
        and (done == patches.size
          or not band.has_row(y)
          or is_done
          or not patches[done].area.left <= x < reached)
    }

    if not patch.area.has_row(band.top) { continue }
    left = max(patch.area.left, reached)
    if left < patch.area.right {
      reached = patch.area.right
      spans.push(Span { area: Area { ..band, left, right: reached }, patch })
    }
  }

  spans
}

spec fn are_clean(spans: [Span], picture: Picture) -> Bool {
  every span in spans { is_clean(span.patch, picture) }
}

// Takes the pointers off a band's spans. `painted` is working space for one of the screen's rows.
fn restore_band<F: Framebuffer>(
  edit display: Display<F>,
  edit repairer: Repairer,
  pointers: [Pointer],
  band: Area,
  spans: [Span],
  edit painted: [Pixel],
  picture: ProofOnly<Picture>,
) {
  spec start = old display
  proved require repairer.fits(display.bounds), display.bounds.holds(band)
  proved require band.left == 0, band.right == display.bounds.right, painted.size == band.right
  proved require every span in spans { span.is_in_band(band) }
  proved require every x: Int, y: Int { count_spans(spans, x, y) <= Int(band.has(x, y)) }
  proved require not display.is_exact() or are_clean(spans, picture)
  claim display.is_like(start) and repairer.fits(display.bounds)
  claim is_band_restored_above(display, start, pointers, spans, band.bottom, picture)

  in_the_way = InTheWay.of(pointers, band)
  for y in band.top..band.bottom {
    invariant display.is_like(start) and repairer.fits(display.bounds)
    invariant is_band_restored_above(display, start, pointers, spans, y, picture)

    paint_spans(pointers, in_the_way, spans, y, edit painted, picture)
    restore_row(edit display, edit repairer, spans, y, painted, picture)
  }
}

// Since `before`, the spans above row `end` have been written wherever the pointers showed.
spec fn is_band_restored_above<F: Framebuffer>(
  display: Display<F>,
  before: Display<F>,
  pointers: [Pointer],
  spans: [Span],
  end: Int,
  picture: Picture,
) -> Bool {
  not display.is_exact() or every x: Int, y: Int {
    spec color = before.rounded(picture.at(x, y))
    spec shown = before.rounded(stacked(sprites_of(pointers), x, y, picture.at(x, y)))
    spec is_due = y < end and count_spans(spans, x, y) > 0 and color != shown
    display.got(before, x, y, if is_due { color } else { none })
  }
}

spec fn Span.is_in_band(self, band: Area) -> Bool {
  @patch.area.holds(@area)
    and @area.top == band.top
    and @area.bottom == band.bottom
    and @area.right <= band.right
}

spec fn Span.is_in_row(self, y: Int, width: Int) -> Bool {
  @patch.area.has_run(@area.left, y, @area.width()) and @area.has_row(y) and @area.right <= width
}

// Paints the spans' part of row `y` as the display shows it, but for the rounding.
fn paint_spans(
  pointers: [Pointer],
  in_the_way: InTheWay,
  spans: [Span],
  y: Size,
  edit painted: [Pixel],
  picture: ProofOnly<Picture>,
) {
  proved require in_the_way.is_for(sprites_of(pointers)),
    in_the_way.area.has_run(0, y, painted.size)
  proved require every span in spans { span.is_in_row(y, painted.size) }
  claim if are_clean(spans, picture) {
    every x in 0..painted.size {
      count_spans(spans, x, y) == 0
        or painted[x] == stacked(sprites_of(pointers), x, y, picture.at(x, y))
    }
  }

  for done, span in spans {
    invariant if are_clean(spans, picture) {
      every x in 0..painted.size {
        count_spans(spans[..done], x, y) == 0 or painted[x] == picture.at(x, y)
      }
    }

    Area { left, right, .. } = span.area
    painted[left..right].copy_from(span.patch.run(left, y, right - left))
  }

  paint_over(pointers, in_the_way, 0, y, edit painted)
}

// Writes the picture over the spans' part of row `y`, wherever it differs from the painted row.
fn restore_row<F: Framebuffer>(
  edit display: Display<F>,
  edit repairer: Repairer,
  spans: [Span],
  y: Size,
  painted: [Pixel],
  picture: ProofOnly<Picture>,
) {
  spec start = old display
  proved require repairer.fits(display.bounds),
    painted.size == display.bounds.right,
    y < display.bounds.bottom
  proved require every span in spans { span.is_in_row(y, painted.size) }
  proved require not display.is_exact() or are_clean(spans, picture)
  proved require every x: Int { count_spans(spans, x, y) <= 1 }
  claim display.is_like(start) and repairer.fits(display.bounds)
  claim is_row_restored(display, start, spans, y, painted, picture)

  for done, span in spans {
    // The rounding stays the same. A user's release would need a long search to find that out.
    invariant display.is_like(start) and repairer.fits(display.bounds)
    invariant is_row_restored(display, start, spans[..done], y, painted, picture)

    prove every x: Int {
      not span.area.has(x, y) or count_spans(spans[..done], x, y) == 0
    }

    span.load_into(edit repairer, y, painted)
    repairer.write_rows(edit display, span.area.left, y, span.area.width())
  }
}

// Gives a Repairer the span's part of a painted row, and the picture that's wanted in its place.
fn Span.load_into(self, edit repairer: Repairer, y: Size, painted: [Pixel]) {
  proved require @is_in_row(y, painted.size), painted.size <= repairer.width()
  claim repairer.width() == (old repairer).width()
  claim every i in 0..@area.width() {
    repairer.shown[i] == painted[@area.left + i]
      and repairer.wanted[i] == @patch.at(@area.left + i, y)
  }

  Area { left, right, .. } = @area
  repairer.load_rows(painted[left..right], @patch.run(left, y, right - left))
}

// Since `before`, the spans' part of row `y` has been written wherever `painted` wasn't the
// picture.
spec fn is_row_restored<F: Framebuffer>(
  display: Display<F>,
  before: Display<F>,
  spans: [Span],
  y: Int,
  painted: [Pixel],
  picture: Picture,
) -> Bool {
  not display.is_exact() or every x: Int, row: Int {
    spec color = before.rounded(picture.at(x, y))
    spec is_due = row == y
      and 0 <= x < painted.size
      and count_spans(spans, x, y) > 0
      and color != before.rounded(painted[x])
    display.got(before, x, row, if is_due { color } else { none })
  }
}
