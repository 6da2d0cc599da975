// A display that records each call that it gets. A file that uses it says
// `with Bus = Recorder {}`.
import softcursor { Bitmap, Framebuffer, Pixel, Point, Rect, Screen }
import ../model { Rounding }

// A read can't change its framebuffer, so the calls are listed through a port.
pub port Bus {
  carry(command: Command)
  take_traffic() -> Traffic
}

pub data Run { x: Size, y: Size, count: Size }
pub type Command = read_of(Run) | write_of(Run) | copy_of(Rect, Point)

// Each list is in the order of the calls.
pub data Traffic { reads: List<Run> = [], writes: List<Run> = [], copies: List<(Rect, Point)> = [] }

pub shared data Recorder { traffic: Traffic = Traffic {} }

pub Recorder is Bus {
  fn carry(edit self, command: Command) {
    match command {
      :read_of(run) => @traffic.reads.push(run)
      :write_of(run) => @traffic.writes.push(run)
      :copy_of(source, corner) => @traffic.copies.push((source, corner))
    }
  }

  fn take_traffic(edit self) -> Traffic { replace(edit @traffic, Traffic {}) }
}

// Returns the traffic since it was last called.
pub fn traffic() -> Traffic { Bus.take_traffic() }

pub fn pixel_count(runs: [Run]) -> Int { runs.sum(run => run.count) }

// Returns the x and y of each pixel of some runs.
pub fn pixels_of(runs: [Run]) -> List<(Int, Int)> {
  runs.flat_map(run => List.filled_by(run.count, i => (run.x + i, Int(run.y))))
}

// Takes the traffic of a screen of one row, and returns the x of each pixel that was written.
pub fn written() -> List<Int> { pixels_of(traffic().writes).map(((x, _)) => x) }

// It refuses a run or a copy that the trait rules out. It offers its copy if `copiers` is 1, and
// not if it's 0. The pixels and the copy are its own and not a Bitmap's, so that it shares no
// mistake with the package.
pub data Spy<copiers> { width: Size, height: Size, rounding: Rounding, pixels: List<Pixel> }

pub fn Spy.new(picture: Bitmap, rounding: Rounding = :all_bits) -> Spy<copiers> {
  Spy { width: picture.width, height: picture.height, rounding, pixels: picture.pixels }
}

fn Spy.start_of_run(self, x: Size, y: Size, count: Size) -> Int {
  if count == 0 or x + count > @width or y >= @height { panic("a run is empty or out of bounds") }
  y * @width + x
}

pub Spy<copiers> is Framebuffer {
  fn width(self) -> Size { @width }

  fn height(self) -> Size { @height }

  fn read_run(self, x: Size, y: Size, edit pixels: [Pixel]) {
    start = @start_of_run(x, y, pixels.size)
    Bus.carry(:read_of(Run { x, y, count: pixels.size }))
    pixels.copy_from(@pixels[start..start + pixels.size])
  }

  fn write_run(edit self, x: Size, y: Size, pixels: [Pixel]) {
    start = @start_of_run(x, y, pixels.size)
    Bus.carry(:write_of(Run { x, y, count: pixels.size }))
    for i, pixel in pixels { @pixels[start + i] = @rounding.apply(pixel) }
  }

  fn rounded_color(self, color: Pixel) -> Pixel { @rounding.apply(color) }

  offers_own_copy = copiers == 1

  fn own_copy(edit self, source: Rect, corner: Point) {
    if copiers == 0 or source.height <= 0 { panic("a copy isn't offered, or is empty") }
    Bus.carry(:copy_of(source, corner))
    before = copy @pixels
    for row in 0..source.height {
      from = @start_of_run(source.x, source.y + row, source.width)
      to = @start_of_run(corner.x, corner.y + row, source.width)
      for i in 0..source.width { @pixels[to + i] = before[from + i] }
    }
  }
}

pub fn black_screen(width: Size, height: Size, rounding: Rounding = :all_bits) -> Screen<Spy<0>> {
  Screen.new(Spy<0>.new(Bitmap.filled(width, height, 0), rounding))
}

pub fn shown<copiers>(screen: Screen<Spy<copiers>>) -> List<Pixel> { screen.framebuffer().pixels }
