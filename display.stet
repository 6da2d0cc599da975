// A Screen calls its framebuffer only through this module. So what it requires is true of every run
// and every copy, and what it counts is every write.
import ./framebuffer { Framebuffer, Pixel }
import ./geometry { Area, Point, Transfer }

pub type Display<F: Framebuffer> {
  pub readonly frame: F,
  pub readonly bounds: Area,
  written: ProofOnly<List<Area>> = proof_only([]),
} where bounds.left == 0 and bounds.top == 0
  claim if @frame.known_rounded_pixels() is some(known) {
    known.width == @bounds.right and known.height == @bounds.bottom
  }

// True if the framebuffer is proved to give back what was written, rounded exactly as it says.
// Claims about colors need that.
pub spec fn Display.is_exact(self) -> Bool { @frame.known_rounded_pixels() is not none }

pub spec fn Display.at(self, x: Int, y: Int) -> Pixel {
  opaque
  if @frame.known_rounded_pixels() is some(known) { known.at(x, y) } else { 0 }
}

pub spec fn Display.rounded(self, color: Pixel) -> Pixel { @frame.rounded_color(color) }

// The number of times that a pixel has been written.
pub spec fn Display.writes_to(self, x: Int, y: Int) -> Int {
  opaque
  @written.count(run => run.has(x, y))
}

pub spec fn Display.is_like(self, before: Display<F>) -> Bool {
  @bounds == before.bounds
    and @is_exact() == before.is_exact()
    and every color: Pixel { @rounded(color) == before.rounded(color) }
}

// Since `before`, this pixel has been written once with `color`, or not at all if that's none.
pub spec fn Display.got(self, before: Display<F>, x: Int, y: Int, color: Pixel?) -> Bool {
  @writes_to(x, y) == before.writes_to(x, y) + Int(color is not none)
    and (not @is_exact()
      or @at(x, y) == if color is some(given) { before.rounded(given) } else { before.at(x, y) })
}

// Since `before`, the pixels that look different have been written once, and no others have.
pub spec fn Display.has_just_changes_since(self, before: Display<F>) -> Bool {
  @is_like(before)
    and (not @is_exact() or every x: Int, y: Int {
      @writes_to(x, y) == before.writes_to(x, y) + Int(@at(x, y) != before.at(x, y))
    })
}

pub fn Display.new(take frame: F) -> Display<F> {
  claim identical(result.frame, frame)

  bounds = Area { left: 0, top: 0, right: frame.width(), bottom: frame.height() }
  Display { frame, bounds }
}

pub fn Display.into_frame(take self) -> F {
  claim identical(result, @frame)

  take @frame
}

// Turns each color into the one that the display would give back for it.
pub inline fn Display.round_run(self, edit pixels: [Pixel]) {
  claim every i in 0..pixels.size { pixels[i] == @rounded((old pixels)[i]) }

  for i in 0..pixels.size { pixels[i] = @frame.rounded_color(pixels[i]) }
}

pub inline fn Display.read_run(self, x: Size, y: Size, edit pixels: [Pixel]) {
  proved require @bounds.has_run(x, y, pixels.size)
  claim if @is_exact() {
    every i in 0..pixels.size { pixels[i] == @at(x + i, y) }
  }

  @frame.read_run(x, y, edit pixels)
}

pub inline fn Display.write_run(edit self, x: Size, y: Size, pixels: [Pixel]) {
  proved require @bounds.has_run(x, y, pixels.size)
  claim @is_like(old self)
  claim every column: Int, row: Int {
    @got(old self, column, row, if row == y { pixels.get(column - x) } else { none })
  }

  // The proof that a Screen on a Bitmap never panics needs this step.
  prove if @frame.known_rounded_pixels() is some(known) {
    x + pixels.size <= known.width and y < known.height
  }

  @frame.write_run(x, y, pixels)
  @written =
    proof_only(@written + [Area { left: x, top: y, right: x + pixels.size, bottom: y + 1 }])
}

// Has the framebuffer copy some of its own pixels. Each one that it lands on counts as written.
pub fn Display.copy_area(edit self, transfer: Transfer) {
  proved require F.offers_own_copy
  proved require not transfer.to.is_empty(),
    @bounds.holds(transfer.from),
    @bounds.holds(transfer.to)
  claim @is_like(old self)
  claim every x: Int, y: Int {
    @writes_to(x, y) == (old self).writes_to(x, y) + Int(transfer.to.has(x, y))
  }

  claim if @is_exact() {
    every x: Int, y: Int {
      @at(x, y)
        == if transfer.to.has(x, y) {
          (old self).at(x - transfer.dx(), y - transfer.dy())
        } else {
          (old self).at(x, y)
        }
    }
  }

  source = transfer.from.rect()
  corner = Point { x: transfer.to.left, y: transfer.to.top }

  // This is what every display is promised, in the very values that it's given.
  prove @bounds.has_run(source.x, source.y, source.width)
    and @bounds.has_run(corner.x, corner.y, source.width)
    and 0 < source.height <= @bounds.bottom - max(source.y, corner.y)
  @frame.own_copy(source, corner)
  @written = proof_only(@written + [transfer.to])
}
