// Makes the same random calls on a Screen and on the plain version, and checks the rules in
// NOTES.md after each one.
import random { Rng }
import softcursor {
  Bitmap, Framebuffer, Ink, OffScreen, Pixel, Point, PointerId, Rect, Screen, Shape,
}
import ../model { PlainPointer, PlainScreen, PlainShape }

// A framebuffer that lists the index of each pixel that's written, and refuses a run that the trait
// rules out.
type Spy { width: Size, height: Size, pixels: List<Pixel>, written: List<Int> = [] }

fn Spy.start_of_run(self, x: Size, y: Size, count: Size) -> Int {
  if count == 0 or x + count > @width or y >= @height { panic("a run is empty or out of bounds") }
  y * @width + x
}

Spy is Framebuffer {
  fn width(self) -> Size { @width }

  fn height(self) -> Size { @height }

  fn read_run(self, x: Size, y: Size, edit pixels: [Pixel]) {
    start = @start_of_run(x, y, pixels.size)
    pixels.copy_from(@pixels[start..start + pixels.size])
  }

  fn write_run(edit self, x: Size, y: Size, pixels: [Pixel]) {
    start = @start_of_run(x, y, pixels.size)
    for i, pixel in pixels {
      @pixels[start + i] = pixel
      @written.push(start + i)
    }
  }
}

type PointerCall = add | remove | nudge | jump | hide | show | set_shape | raise
type DrawingCall = fill | draw_bitmap | edit_rect | copy_rect | scroll
type Call = pointer(PointerCall) | drawing(DrawingCall)

// A plain pointer's key is the index of its id in `ids`.
type Trial { screen: Screen<Spy>, plain: PlainScreen, ids: List<PointerId> = [], rng: Rng }

fn Trial.new(width: Size, height: Size, seed: u64) -> Trial {
  var rng = random.new(seed)
  picture = List.filled_by(width * height, _ => any_color(edit rng))
  screen = Screen.new(Spy { width, height, pixels: picture })
  Trial { screen, plain: PlainScreen { width, height, picture }, rng }
}

// Half of the colors are black or white, so that a pointer often matches what's beneath it.
fn any_color(edit rng: Rng) -> Pixel {
  match rng.below(4) {
    0 => 0
    1 => 0xff_ffff
    else => u32.wrap(rng.next())
  }
}

fn any_ink(edit rng: Rng, is_crisp: Bool) -> Ink {
  match rng.below(if is_crisp { 3 } else { 4 }) {
    0 => :clear
    1 => :invert
    2 => :solid(any_color(edit rng))
    else => :translucent(any_color(edit rng), u8.wrap(rng.next()))
  }
}

// Returns a number from a little below 0 to a little above `limit`, or now and then an extreme one.
fn any_number(edit rng: Rng, limit: Size) -> Int {
  match rng.below(40) {
    0 => Int.min_value() + rng.below(3)
    1 => Int.max_value() - rng.below(3)
    else => rng.below(limit + 5) - 2
  }
}

fn Trial.any_point(edit self) -> Point {
  Point { x: any_number(edit @rng, @plain.width), y: any_number(edit @rng, @plain.height) }
}

fn Trial.any_rect(edit self) -> Rect {
  if @rng.below(4) == 0 { return @screen.rect() }
  corner = @any_point()
  size = @any_point()
  Rect { x: corner.x, y: corner.y, width: size.x, height: size.y }
}

fn Trial.any_shape(edit self) -> PlainShape {
  width = @rng.below(@plain.width + 3)
  height = @rng.below(@plain.height + 3)
  is_crisp = @rng.below(2) == 0  // A shape with no translucent ink is painted by other code.
  rows = List.filled_by(height, _ => List.filled_by(width, _ => any_ink(edit @rng, is_crisp)))
  hotspot_x = any_number(edit @rng, width)
  PlainShape { rows, width, hotspot_x, hotspot_y: any_number(edit @rng, height) }
}

fn real_shape(shape: PlainShape) -> Shape {
  hotspot = Point { x: shape.hotspot_x, y: shape.hotspot_y }
  Shape.new(shape.width, shape.rows.size, hotspot, (x, y) => shape.rows[y][x])
}

fn Trial.add_pointer(edit self) {
  shape = @any_shape()
  point = @any_point()
  is_drag_image = @rng.below(2) == 0
  @plain.pointers.push(PlainPointer {
    key: @ids.size,
    shape,
    x: point.x,
    y: point.y,
    is_drag_image,
  })

  @ids.push(
    @screen.add(real_shape(shape), point, if is_drag_image { :drag_image } else { :pointer })
  )
}

fn Trial.move_pointer(edit self, index: Size, to: Point) {
  edit pointer = @plain.pointers[index]
  pointer.x = to.x
  pointer.y = to.y
  @screen.move(@ids[pointer.key], to)
}

fn Trial.change_pointer(edit self, call: PointerCall) {
  if @plain.pointers.is_empty() { return @add_pointer() }
  index = @rng.below(@plain.pointers.size)
  id = @ids[@plain.pointers[index].key]
  match call {
    :add => @add_pointer()
    :remove => {
      @screen.remove(id)
      _ = @plain.pointers.remove(index)
    }
    :nudge => {
      x = @plain.pointers[index].x +% (@rng.below(5) - 2)
      y = @plain.pointers[index].y +% (@rng.below(5) - 2)
      @move_pointer(index, Point { x, y })
    }
    :jump => @move_pointer(index, @any_point())
    :hide => {
      @screen.hide(id)
      @plain.pointers[index].is_visible = false
    }
    :show => {
      @screen.show(id)
      @plain.pointers[index].is_visible = true
    }
    :set_shape => {
      shape = @any_shape()
      @screen.set_shape(id, real_shape(shape))
      @plain.pointers[index].shape = shape
    }
    :raise => {
      @screen.raise(id)
      pointer = @plain.pointers.remove(index)
      @plain.pointers.push(pointer)
    }
  }
}

// Returns the pixels that the plain version drew.
fn Trial.draw(edit self, call: DrawingCall) -> List<Int> {
  rect = @any_rect()
  corner = Point { x: rect.x, y: rect.y }
  color = any_color(edit @rng)
  match call {
    :fill => {
      @screen.fill_rect(rect, color)
      @plain.draw(rect, (_, _, _) => color)
    }
    :draw_bitmap => {
      width = @rng.below(@plain.width + 3)
      height = @rng.below(@plain.height + 3)
      pixels = List.filled_by(width * height, _ => any_color(edit @rng))
      @screen.draw_bitmap(Bitmap.from_pixels(width, height, pixels), corner)
      @plain.draw(
        Rect { ..rect, width, height },
        (x, y, _) => pixels[(y - rect.y) * width + x - rect.x],
      )
    }
    :edit_rect => {
      @screen.edit_rect(rect, (start, edit row) => {
        for i in 0..row.size { row[i] ^= u32((start.x + i) * 100 + start.y) }
      })

      @plain.draw(rect, (x, y, pixel) => pixel ^ u32(x * 100 + y))
    }
    :copy_rect => {
      to = @any_point()
      @screen.copy_rect(rect, to)
      @plain.copy_rect(rect, to.x, to.y)
    }
    :scroll => {
      dx = any_number(edit @rng, 0)
      dy = any_number(edit @rng, 0)
      @screen.scroll_rect(rect, dx, dy, color)
      @plain.scroll_rect(rect, dx, dy, color)
    }
  }
}

// Returns the pixels that the call should write, in order. For a pointer those are the ones that
// change, and for drawing they're the ones that were drawn. So no other pointer is redrawn.
fn Trial.call(edit self, call: Call) -> List<Int> {
  match call {
    :drawing(drawing) => @draw(drawing)
    :pointer(change) => {
      before = copy @screen.framebuffer().pixels
      @change_pointer(change)
      differences(before, @screen.framebuffer().pixels)
    }
  }
}

fn run_trial(width: Size, height: Size, seed: u64, calls: [Call]) {
  var trial = Trial.new(width, height, seed)
  for call in calls {
    writes_before = trial.screen.framebuffer().written.size
    to_write = trial.call(call)
    spy = trial.screen.framebuffer()
    expect spy.pixels == trial.plain.display()
    expect spy.written[writes_before..].sorted() == to_write
    expect trial.screen.read_rect(trial.screen.rect()).pixels == trial.plain.picture

    rect = trial.any_rect()
    match trial.plain.pixels_in(rect) {
      some(pixels) => expect trial.screen.read_rect(rect).pixels == pixels
      none => expect trial.screen.read_rect(rect) fails OffScreen { .. }
    }
  }

  // Half of the trials hide each pointer, and the rest leave that to `close`.
  if seed % 2 == 0 {
    for pointer in trial.plain.pointers { trial.screen.hide(trial.ids[pointer.key]) }
    expect trial.screen.framebuffer().pixels == trial.plain.picture
  }

  before = copy trial.screen.framebuffer()
  closed = (take trial.screen).close()
  expect closed.pixels == trial.plain.picture
  expect closed.written[before.written.size..].sorted() == differences(before.pixels, closed.pixels)
}

fn differences(a: [Pixel], b: [Pixel]) -> List<Int> {
  List.filled_by(a.size, at => at).filter(at => a[at] != b[at])
}

fn any_calls(seed: u64, count: Size) -> List<Call> {
  var rng = random.stream(seed, 1)
  kinds = PointerCall.all.map(call => Call.pointer(call))
    + DrawingCall.all.map(call => Call.drawing(call))
  List.filled_by(count, _ => kinds[rng.below(kinds.size)])
}

type Side = Int where 0 <= it <= 9

test "any calls on a small screen" (width: Side, height: Side, seed: u64, calls: List<Call>) {
  run_trial(width, height, seed, calls)
}

test "a long session with many pointers on top of each other" {
  seed = u64(each(0..8))
  run_trial(10, 8, seed, List.filled(8, Call.pointer(:add)) + any_calls(seed, 400))
}

test "rows that are wider than the processor's vectors" {
  seed = u64(each(0..8))
  run_trial(150, 3, seed, List.filled(4, Call.pointer(:add)) + any_calls(seed, 100))
}
