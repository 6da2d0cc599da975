// Brings the framebuffer up to date after a pointer has changed.
import masks
import ./display { Display }
import ./framebuffer { Framebuffer, Pixel }
import ./geometry { Area }
import ./patch { Patch }
import ./proofs/picture { Picture }
import ./sprite { Sprite, paint_all, stacked, touching }

const block_size = 64  // This many pixels are compared at once.

// The sprites near the change, from the bottom up, as they were and as they are now.
pub data Change { before: List<Sprite>, after: List<Sprite> }

// The color that the change gives a pixel of the picture, or none if the display would show no
// difference there.
pub spec fn Change.new_color<F: Framebuffer>(
  self,
  display: Display<F>,
  x: Int,
  y: Int,
  beneath: Pixel,
) -> Pixel? {
  after = display.rounded(stacked(@after, x, y, beneath))
  if after != display.rounded(stacked(@before, x, y, beneath)) { after } else { none }
}

// Since `before`, each pixel that the change gives a new color has been written once, and no other.
pub spec fn Change.is_made<F: Framebuffer>(
  self,
  display: Display<F>,
  before: Display<F>,
  picture: Picture,
) -> Bool {
  not display.is_exact() or every x: Int, y: Int {
    display.got(before, x, y, @new_color(before, x, y, picture.at(x, y)))
  }
}

// Leaves out the sprites that make no difference inside an area.
pub fn Change.near(self, area: Area) -> Change {
  claim every x: Int, y: Int, beneath: Pixel {
    if area.has(x, y) {
      stacked(result.before, x, y, beneath) == stacked(@before, x, y, beneath)
        and stacked(result.after, x, y, beneath) == stacked(@after, x, y, beneath)
    }
  }

  Change {
    before: touching(@before, sprite => sprite, area),
    after: touching(@after, sprite => sprite, area),
  }
}

// Holds two rows of working space, each a whole number of blocks. They start with a run as the
// display shows it now, and as it should show it.
pub type Repairer { pub readonly shown: List<Pixel>, pub readonly wanted: List<Pixel> }
  where shown.size == wanted.size and shown.size % block_size == 0

pub spec fn Repairer.width(self) -> Int { @shown.size }

// True if it has room for each of the screen's rows.
pub spec fn Repairer.fits(self, screen: Area) -> Bool {
  screen.is_empty() or screen.right <= @width()
}

pub fn Repairer.new(screen: Area) -> Repairer {
  claim result.fits(screen)

  size = if screen.is_empty() { 0 } else { screen.right.round_up(block_size) }
  Repairer { shown: List.filled(size, 0), wanted: List.filled(size, 0) }
}

// Writes the pixels of an area that the change makes different.
//
// What the display shows now is painted again and not read back, since reading video memory is far
// slower than painting.
pub fn Repairer.repair<F: Framebuffer>(
  edit self,
  edit display: Display<F>,
  area: Area,
  clean: Patch,
  change: Change,
) {
  proved require area.is_empty() or (display.bounds.holds(area) and clean.area.holds(area))
  proved require @fits(display.bounds)
  claim display.is_like(old display) and @width() == (old self).width()
  claim every x: Int, y: Int {
    display.got(
      old display,
      x,
      y,
      if area.has(x, y) { change.new_color(old display, x, y, clean.at(x, y)) } else { none },
    )
  }

  if area.is_empty() { return }
  for y in area.top..area.bottom {
    // The rounding stays the same. A user's release would need a long search to find that out.
    invariant display.is_like(old display)
    invariant every x: Int, row: Int {
      display.got(
        old display,
        x,
        row,
        if area.has(x, row) and row < y {
          change.new_color(old display, x, row, clean.at(x, row))
        } else {
          none
        },
      )
    }

    @paint_rows(clean, change, area.left, y, area.width())
    @write_rows(edit display, area.left, y, area.width())
  }
}

// Fills the working rows with a run of the picture, as it looks before the change and after it.
fn Repairer.paint_rows(edit self, clean: Patch, change: Change, x: Size, y: Size, count: Size) {
  proved require count <= @width(), clean.area.has_run(x, y, count)
  claim @width() == (old self).width()
  claim every i in 0..count {
    @shown[i] == stacked(change.before, x + i, y, clean.at(x + i, y))
      and @wanted[i] == stacked(change.after, x + i, y, clean.at(x + i, y))
  }

  // To call load_rows here would make a small move a few percent slower.
  edit shown = @shown[..count]
  edit wanted = @wanted[..count]
  picture = clean.run(x, y, count)
  shown.copy_from(picture)
  wanted.copy_from(picture)
  paint_all(change.before, x, y, edit shown)
  paint_all(change.after, x, y, edit wanted)
}

// Fills the working rows with two runs that are already painted. Closing uses this in place of
// paint_rows, which would go through every sprite again for each run of a row.
pub fn Repairer.load_rows(edit self, shown: [Pixel], wanted: [Pixel]) {
  proved require shown.size == wanted.size, shown.size <= @width()
  claim @width() == (old self).width()
  claim every i in 0..shown.size { @shown[i] == shown[i] and @wanted[i] == wanted[i] }

  @shown[..shown.size].copy_from(shown)
  @wanted[..wanted.size].copy_from(wanted)
}

// Writes the working rows' run at (x, y), wherever the two differ once they're rounded. It's
// inline because many runs are only a few pixels long.
pub inline fn Repairer.write_rows<F: Framebuffer>(
  edit self,
  edit display: Display<F>,
  x: Size,
  y: Size,
  count: Size,
) {
  spec start = old display
  proved require count <= @width(), display.bounds.has_run(x, y, count)
  claim display.is_like(start) and @width() == (old self).width()
  claim every column: Int, row: Int {
    if row == y and x <= column < x + count {
      spec color = start.rounded((old @wanted)[column - x])
      spec is_due = color != start.rounded((old @shown)[column - x])
      display.got(start, column, row, if is_due { color } else { none })
    } else {
      display.got(start, column, row, none)
    }
  }

  @round_rows(display, count)
  @write_differences(edit display, x, y, count)
}

// Rounds the start of both working rows, so that they differ only where the display would show it.
fn Repairer.round_rows<F: Framebuffer>(edit self, display: Display<F>, count: Size) {
  proved require count <= @width()
  claim @width() == (old self).width()
  claim every i in 0..count {
    @shown[i] == display.rounded((old @shown)[i])
      and @wanted[i] == display.rounded((old @wanted)[i])
  }

  display.round_run(edit @shown.first_items(count))
  display.round_run(edit @wanted.first_items(count))
}

// Repairs some pieces of a patch's area, which don't overlap.
pub fn Repairer.repair_all<F: Framebuffer>(
  edit self,
  edit display: Display<F>,
  pieces: [Area],
  clean: Patch,
  change: Change,
) {
  proved require display.bounds.holds(clean.area), @fits(display.bounds)
  proved require every x: Int, y: Int {
    pieces.count(piece => piece.has(x, y)) <= Int(clean.area.has(x, y))
  }

  claim display.is_like(old display) and @width() == (old self).width()
  claim every x: Int, y: Int {
    display.got(
      old display,
      x,
      y,
      if pieces.count(piece => piece.has(x, y)) > 0 {
        change.new_color(old display, x, y, clean.at(x, y))
      } else {
        none
      },
    )
  }

  for done, area in pieces {
    prove every x: Int, y: Int {
      if area.has(x, y) {
        clean.area.has(x, y) and pieces[..done].count(piece => piece.has(x, y)) == 0
      }
    }

    prove if not area.is_empty() {
      area.has(area.left, area.top) and area.has(area.right - 1, area.bottom - 1)
    }

    @repair(edit display, area, clean, change)
  }
}

// True if pixel `i` is one of the first `count`, and has to be written.
spec fn Repairer.differs(self, i: Int, count: Int) -> Bool {
  0 <= i < count and i < @width() and @shown[i] != @wanted[i]
}

// Since `before`, those of the first `count` pixels that differ have been written, and no others.
spec fn Repairer.has_written<F: Framebuffer>(
  self,
  display: Display<F>,
  before: Display<F>,
  x: Int,
  y: Int,
  count: Int,
) -> Bool {
  display.is_like(before) and every column: Int, row: Int {
    display.got(
      before,
      column,
      row,
      if row == y and @differs(column - x, count) { @wanted[column - x] } else { none },
    )
  }
}

// Writes each run of the first `count` wanted pixels that differs from what's shown.
fn Repairer.write_differences<F: Framebuffer>(
  self,
  edit display: Display<F>,
  x: Size,
  y: Size,
  count: Size,
) {
  proved require count <= @width(), display.bounds.has_run(x, y, count)
  claim @has_written(display, old display, x, y, count)

  var run_start: Size? = none
  for block in 0..count.ceil_div(block_size) {
    // A run that reaches the end of a block stays open.
    invariant (run_start is not none) == @differs(block * block_size - 1, count)

    // Every pixel of the open run differs.
    invariant if run_start is some(start) {
      start < block * block_size and every i in start..block * block_size { @differs(i, count) }
    }

    // All that comes before it has been written.
    invariant @has_written(
      display,
      old display,
      x,
      y,
      run_start else min(block * block_size, count),
    )

    at = block * block_size
    var edges = @edges(at, count, run_start is not none)
    spec var next = at
    while edges != 0 {
      invariant at <= next <= at + block_size
      invariant every k in 0..block_size {
        has_bit(edges, k) == (at + k >= next and @is_edge(at + k, count))
      }

      invariant (run_start is not none) == @differs(next - 1, count)
      invariant if run_start is some(start) {
        start < next and every i in start..next { @differs(i, count) }
      }

      invariant @has_written(display, old display, x, y, run_start else min(next, count))

      edge = at + masks.first_set_bit(edges)
      proof no_edge_between(self, next, edge, count)
      edges = masks.clear_first_set_bit(edges)
      if run_start.take() is some(start) {
        (left, pixels) = @wanted_run(x, start, edge)
        display.write_run(left, y, pixels)
      } else {
        run_start = edge
      }

      spec next = edge + 1
    }

    proof no_edge_between(self, next, at + block_size, count)
  }

  if run_start is some(start) {
    (left, pixels) = @wanted_run(x, start, count)
    display.write_run(left, y, pixels)
  }
}

// Returns a part of the wanted row and its column on the screen, where the row starts at `x`. It's
// a function of its own to keep the index and the sum out of generic code, as softcursor.stet asks.
fn Repairer.wanted_run(self, x: Size, start: Size, end: Int) -> (Size, [Pixel]) {
  proved require start <= end <= @width(), x + start <= Size.largest()

  (x + start, @wanted[start..end])
}

// True if a run of differences starts at `i`, or ends just before it.
spec fn Repairer.is_edge(self, i: Int, count: Int) -> Bool {
  @differs(i, count) != @differs(i - 1, count)
}

proof fn no_edge_between(rows: Repairer, start: Int, end: Int, count: Int) {
  require every i in start..end { not rows.is_edge(i, count) }
  claim every i in start..end { rows.differs(i, count) == rows.differs(start - 1, count) }
}

// Returns a bit for each pixel of the block at `at`, which is set wherever a run starts or ends.
fn Repairer.edges(self, at: Size, count: Size, is_in_run: Bool) -> u64 {
  proved require at < count, at + block_size <= @width(), is_in_run == @differs(at - 1, count)
  claim every k in 0..block_size { has_bit(result, k) == @is_edge(at + k, count) }

  var differs = differences(@shown[at..at + block_size], @wanted[at..at + block_size])
  if count - at < block_size { differs = low_bits(differs, count - at) }
  changes(differs, is_in_run)
}

inline fn low_bits(bits: u64, count: Size) -> u64 {
  require count < 64
  claim every k in 0..64 { has_bit(result, k) == (has_bit(bits, k) and k < count) }

  bits & ((u64(1) << count) - 1)
}

// Marks each bit that differs from the one below it. Below the lowest is `carry`.
inline fn changes(bits: u64, carry: Bool) -> u64 {
  claim has_bit(result, 0) == (has_bit(bits, 0) != carry)
  claim every k in 1..64 {
    has_bit(result, k) == (has_bit(bits, k) != has_bit(bits, k - 1))
  }

  bits ^ ((bits <<% 1) | u64(Int(carry)))
}

simd fn differences(a: [Pixel], b: [Pixel]) -> u64 {
  require a.size == block_size, b.size == block_size
  claim every k in 0..block_size { has_bit(result, k) == (a[k] != b[k]) }

  masks.bitmask_x64(k => a[k] != b[k])
}
