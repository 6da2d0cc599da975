// Makes the same random calls on a Screen and on the plain version, and checks the rules in
// NOTES.md after each one.
import random { Rng }
import softcursor {
  Bitmap, CircularTie, Framebuffer, Ink, Layer, OffScreen, Pixel, Point, PointerId, Rect, Screen,
  Shape, Tie, UnknownPointer,
}
import ../model { PlainPointer, PlainScreen, PlainShape, Rounding }
import ./spy { Bus, Recorder, Run, Spy, traffic }

with Bus = Recorder {}

// The indexes of the pixels that a call should read and write, in order. Neighbors in a row have to
// share a run, though a write may stop at the edge of one of the `parts`, and a read at the edge of
// one of the `read_parts`. The display's own copy lands on those that are `copied`.
data Cost {
  reads: List<Int> = [],
  writes: List<Int> = [],
  parts: List<List<Int>> = [],
  read_parts: List<List<Int>> = [],
  copied: List<Int> = [],
  most_copies: Int = 0,
}

// Checks all that has crossed the bus since the last check.
fn expect_cost(cost: Cost, width: Size) {
  calls = traffic()
  expect_runs(calls.reads, cost.reads, cost.read_parts, width)
  expect_runs(calls.writes, cost.writes, cost.parts, width)
  landed_on = calls.copies.flat_map(((source, corner)) => List.filled_by(source.height, row => {
    Run { x: corner.x, y: corner.y + row, count: source.width }
  }))

  expect indexes_of(landed_on, width) == cost.copied
  expect calls.copies.size <= cost.most_copies
}

fn expect_runs(runs: [Run], pixels: [Int], parts: [List<Int>], width: Size) {
  expect indexes_of(runs, width) == pixels
  for run in runs {
    start = run.y * width + run.x
    if runs.any(left => left.y == run.y and left.x + left.count == run.x) {
      expect parts.any(part => part.has(start - 1) != part.has(start))
    }
  }
}

fn indexes_of(runs: [Run], width: Size) -> List<Int> {
  runs.flat_map(run => List.filled_by(run.count, i => run.y * width + run.x + i)).sorted()
}

type PointerCall =
  | add
  | remove
  | nudge
  | jump
  | hide
  | show
  | set_shape
  | raise
  | add_tied
  | tie
  | untie

type DrawingCall = fill | draw_bitmap | edit_rect | copy_rect | scroll
type Call = pointer(PointerCall) | drawing(DrawingCall)

data GaveUp {}

// A plain pointer's key is the index of its id in `ids`.
type Trial<copiers> {
  screen: Screen<Spy<copiers>>,
  plain: PlainScreen,
  ids: List<PointerId> = [],
  rng: Rng,
}

fn Trial.new(width: Size, height: Size, rounding: Rounding, seed: u64) -> Trial<copiers> {
  var rng = random.new(seed)
  picture = List.filled_by(width * height, _ => rounding.apply(any_color(edit rng)))
  screen = Screen.new(Spy<copiers> { width, height, rounding, pixels: picture })
  Trial { screen, plain: PlainScreen { width, height, rounding, picture }, rng }
}

// Half of the colors are black or white, so that a pointer often matches what's beneath it.
fn any_color(edit rng: Rng) -> Pixel {
  match rng.below(4) {
    0 => 0
    1 => 0xff_ffff
    else => u32.wrap(rng.next())
  }
}

fn any_ink(edit rng: Rng, is_crisp: Bool) -> Ink {
  match rng.below(if is_crisp { 3 } else { 4 }) {
    0 => :clear
    1 => :invert
    2 => :solid(any_color(edit rng))
    else => :translucent(any_color(edit rng), u8.wrap(rng.next()))
  }
}

// Returns a number from a little below 0 to a little above `limit`, or now and then an extreme one.
fn any_number(edit rng: Rng, limit: Size) -> Int {
  match rng.below(40) {
    0 => Int.min_value() + rng.below(3)
    1 => Int.max_value() - rng.below(3)
    else => rng.below(limit + 5) - 2
  }
}

fn Trial.any_point(edit self) -> Point {
  Point { x: any_number(edit @rng, @plain.width), y: any_number(edit @rng, @plain.height) }
}

fn Trial.any_rect(edit self) -> Rect {
  if @rng.below(4) == 0 { return @screen.rect() }
  corner = @any_point()
  size = @any_point()
  Rect { x: corner.x, y: corner.y, width: size.x, height: size.y }
}

fn Trial.any_shape(edit self, largest: Size? = none) -> PlainShape {
  width = @rng.below((largest else @plain.width + 2) + 1)
  height = @rng.below((largest else @plain.height + 2) + 1)
  is_crisp = @rng.below(2) == 0  // A shape with no translucent ink is painted by other code.
  rows = List.filled_by(height, _ => List.filled_by(width, _ => any_ink(edit @rng, is_crisp)))
  hotspot_x = any_number(edit @rng, width)
  PlainShape { rows, width, hotspot_x, hotspot_y: any_number(edit @rng, height) }
}

fn real_shape(shape: PlainShape) -> Shape {
  hotspot = Point { x: shape.hotspot_x, y: shape.hotspot_y }
  Shape.new(shape.width, shape.rows.size, hotspot, (x, y) => shape.rows[y][x])
}

// Most offsets are small, so that a group's members overlap and stay on the screen.
fn Trial.any_offset(edit self) -> Point {
  Point { x: any_number(edit @rng, 0), y: any_number(edit @rng, 0) }
}

// Returns its key.
fn Trial.add_pointer(edit self, carrier: Int? = none, largest: Size? = none) -> Int {
  shape = @any_shape(largest)
  point = if carrier is none { @any_point() } else { @any_offset() }
  is_drag_image = @rng.below(2) == 0
  @plain.pointers.push(PlainPointer {
    key: @ids.size,
    shape,
    carrier,
    x: point.x,
    y: point.y,
    is_drag_image,
  })

  layer: Layer = if is_drag_image { :drag_image } else { :pointer }
  @ids.push(match carrier {
    some(key) => @screen.add_tied(real_shape(shape), @ids[key], point, layer)
    none => @screen.add(real_shape(shape), point, layer)
  })

  @ids.size - 1
}

fn PlainPointer.anchor(edit self, carrier: Int?, point: Point) {
  @carrier = carrier
  @x = point.x
  @y = point.y
}

fn Trial.move_pointer(edit self, index: Size, to: Point) {
  @plain.pointers[index].anchor(none, to)
  @screen.move(@ids[@plain.pointers[index].key], to)
}

// The carrier may be any that was ever added, and is usually one that's still there.
fn Trial.tie_pointer(edit self, index: Size) {
  key = @plain.pointers[index].key
  keys = @plain.pointers.map(pointer => pointer.key)
  carrier = if @rng.below(8) == 0 { @rng.below(@ids.size) } else { keys[@rng.below(keys.size)] }
  offset = @any_offset()
  if not keys.has(carrier) {
    expect @screen.tie(@ids[key], @ids[carrier], offset) fails UnknownPointer {}
  } else if @plain.group(key).has(carrier) {
    expect @screen.tie(@ids[key], @ids[carrier], offset) fails CircularTie {}
  } else {
    @screen.tie(@ids[key], @ids[carrier], offset)
    @plain.pointers[index].anchor(carrier, offset)
  }
}

// Returns the key of the pointer that it changed.
fn Trial.change_pointer(edit self, call: PointerCall) -> Int {
  if @plain.pointers.is_empty() { return @add_pointer() }
  index = @rng.below(@plain.pointers.size)
  key = @plain.pointers[index].key
  id = @ids[key]
  position = @plain.position(key)
  group = @plain.group(key)
  match call {
    :add => return @add_pointer()
    :add_tied => return @add_pointer(key)
    :tie => @tie_pointer(index)
    :untie => {
      @screen.untie(id)
      @plain.pointers[index].anchor(none, position)
    }
    :remove => {
      @screen.remove(id)
      @plain.pointers.retain(pointer => not group.has(pointer.key))
    }
    :nudge => {
      x = position.x +% (@rng.below(5) - 2)
      y = position.y +% (@rng.below(5) - 2)
      @move_pointer(index, Point { x, y })
    }
    :jump => @move_pointer(index, @any_point())
    :hide => {
      @screen.hide(id)
      @plain.pointers[index].is_visible = false
    }
    :show => {
      @screen.show(id)
      @plain.pointers[index].is_visible = true
    }
    :set_shape => {
      shape = @any_shape()
      @screen.set_shape(id, real_shape(shape))
      @plain.pointers[index].shape = shape
    }
    :raise => {
      @screen.raise(id)
      @plain.pointers = @plain.pointers.filter(pointer => not group.has(pointer.key))
        + @plain.pointers.filter(pointer => group.has(pointer.key))
    }
  }

  key
}

// Drawing writes the pixels that the plain version drew, and reads only those that it needs.
fn Trial.draw(edit self, call: DrawingCall) -> Cost {
  rect = @any_rect()
  corner = Point { x: rect.x, y: rect.y }
  color = any_color(edit @rng)
  match call {
    :fill => {
      @screen.fill_rect(rect, color)
      Cost { writes: @plain.draw(rect, (_, _, _) => color) }
    }
    :draw_bitmap => {
      width = @rng.below(@plain.width + 3)
      height = @rng.below(@plain.height + 3)
      pixels = List.filled_by(width * height, _ => any_color(edit @rng))
      @screen.draw_bitmap(Bitmap.from_pixels(width, height, pixels), corner)
      drawn = @plain.draw(
        Rect { ..rect, width, height },
        (x, y, _) => pixels[(y - rect.y) * width + x - rect.x],
      )
      Cost { writes: drawn }
    }
    :edit_rect => {
      // Most edits end before they reach this row.
      failing_row = rect.y.clamp(0, @plain.height) + @rng.below(2 * @plain.height + 1)
      var has_failed = false
      @screen.edit_rect(rect, (start, edit row) => {
        for i in 0..row.size { row[i] ^= u32((start.x + i) * 100 + start.y) }
        if start.y == failing_row { fail GaveUp {} }
      }) catch _ {
        has_failed = true
      }

      inside = @plain.draw(rect, (x, y, pixel) => {
        if y < failing_row { pixel ^ u32(x * 100 + y) } else { pixel }
      })

      width = @plain.width
      expect has_failed == inside.any(at => at / width == failing_row)
      Cost {
        reads: inside.filter(at => at / width <= failing_row),
        writes: inside.filter(at => at / width < failing_row),
      }
    }
    :copy_rect => {
      to = @any_point()
      @screen.copy_rect(rect, to)
      drawn = @plain.copy_rect(rect, to.x, to.y)
      @cost_of_moving(drawn, drawn, i128(to.x) - rect.x, i128(to.y) - rect.y)
    }
    :scroll => {
      dx = any_number(edit @rng, 0)
      dy = any_number(edit @rng, 0)
      @screen.scroll_rect(rect, dx, dy, color)
      drawn = @plain.scroll_rect(rect, dx, dy, color)
      moved = @plain.shifted(drawn, dx, dy).filter(at => drawn.has(at))
      @cost_of_moving(drawn, moved, dx, dy)
    }
  }
}

// Of the pixels that are drawn, those that are `moved` come from dx to the left and dy above. A
// display's own copy gets each one that has no pointer over it at either end.
fn Trial.cost_of_moving(self, drawn: [Int], moved: [Int], dx: i128, dy: i128) -> Cost {
  if copiers == 0 {
    return Cost { reads: @plain.shifted(moved, -dx, -dy), writes: drawn, parts: [moved] }
  }

  beneath = @plain.pointers.map(pointer => @plain.covered_by(pointer.key))
  holes = (beneath + beneath.map(part => @plain.shifted(part, dx, dy))).filter(
    part => part.any(at => moved.has(at))
  )
  copied = moved.filter(at => not holes.any(hole => hole.has(at)))
  Cost {
    reads: @plain.shifted(moved.filter(at => not copied.has(at)), -dx, -dy),
    writes: drawn.filter(at => not copied.has(at)),
    parts: holes + [moved],
    read_parts: holes.map(hole => @plain.shifted(hole, -dx, -dy)),
    copied,
    // The holes' edges cut the rows into bands, and the holes cut each band into stretches.
    most_copies: (2 * holes.size + 1) * (holes.size + 1),
  }
}

// A change to a pointer writes only the pixels that change, so no other pointer is redrawn. It
// reads only the pixels that the pointer newly covers. A group reads only those that no pointer
// covered before.
fn Trial.call(edit self, call: Call) -> Cost {
  match call {
    :drawing(drawing) => @draw(drawing)
    :pointer(change) => {
      before = copy @plain
      shown_before = copy @screen.framebuffer().pixels
      key = @change_pointer(change)
      writes = differences(shown_before, @screen.framebuffer().pixels)
      group = before.group(key)
      if group.size > 1 and change != :set_shape {
        return group_cost(before, @plain, group, writes)
      }

      was_covered = before.covered_by(key)
      covered = @plain.covered_by(key)
      Cost { reads: covered.filter(at => not was_covered.has(at)), writes, parts: [covered] }
    }
  }
}

fn group_cost(before: PlainScreen, after: PlainScreen, group: [Int], writes: [Int]) -> Cost {
  was_saved = before.pointers.flat_map(pointer => before.covered_by(pointer.key))
  covered = group.map(key => after.covered_by(key))
  var reads = covered.flat_map(part => part).filter(at => not was_saved.has(at)).sorted()
  reads.dedup()
  parts = covered + group.map(key => before.covered_by(key))
  expect writes.all(at => parts.any(part => part.has(at)))
  Cost { reads, writes, parts, read_parts: covered }
}

// Asks about each pointer that was ever added.
fn Trial.check_answers(self) {
  for key, id in @ids {
    if @plain.pointers.first_where(pointer => pointer.key == key) is some(pointer) {
      offset = Point { x: pointer.x, y: pointer.y }
      expect @screen.position(id) == @plain.position(key)
      expect @screen.is_visible(id) == pointer.is_visible
      expect @screen.tie_of(id) == pointer.carrier.map(each => Tie { carrier: @ids[each], offset })
    } else {
      expect @screen.position(id) fails UnknownPointer {}
    }
  }
}

fn Trial.check_read(self, rect: Rect) {
  match @plain.pixels_in(rect) {
    some(pixels) => {
      expect @screen.read_rect(rect).pixels == pixels
      expect_cost(Cost { reads: @plain.indexes_in(rect) }, @plain.width)
    }
    none => {
      expect @screen.read_rect(rect) fails OffScreen { .. }
      expect_cost(Cost {}, @plain.width)
    }
  }
}

fn run_trial(width: Size, height: Size, rounding: Rounding, seed: u64, calls: [Call]) {
  check_calls(Trial<0>.new(width, height, rounding, seed), seed, calls)
  check_calls(Trial<1>.new(width, height, rounding, seed), seed, calls)
}

fn check_calls<copiers>(take trial: Trial<copiers>, seed: u64, calls: [Call]) {
  width = trial.plain.width
  for call in calls {
    cost = trial.call(call)
    expect trial.screen.framebuffer().pixels == trial.plain.display()
    expect_cost(cost, width)
    trial.check_answers()
    trial.check_read(trial.screen.rect())
    rect = trial.any_rect()
    trial.check_read(rect)
  }

  // Half of the trials hide each pointer, and the rest leave that to `close`.
  if seed % 2 == 0 {
    for pointer in trial.plain.pointers { trial.screen.hide(trial.ids[pointer.key]) }
    expect trial.screen.framebuffer().pixels == trial.plain.picture
    _ = traffic()
  }

  before = copy trial.screen.framebuffer().pixels
  closed = (take trial.screen).close()
  expect closed.pixels == trial.plain.picture
  parts = trial.plain.pointers.map(pointer => trial.plain.covered_by(pointer.key))
  expect_cost(Cost { writes: differences(before, closed.pixels), parts }, width)
}

fn differences(a: [Pixel], b: [Pixel]) -> List<Int> {
  List.filled_by(a.size, at => at).filter(at => a[at] != b[at])
}

fn any_calls(seed: u64, count: Size) -> List<Call> {
  var rng = random.stream(seed, 1)
  kinds = PointerCall.all.map(call => Call.pointer(call))
    + DrawingCall.all.map(call => Call.drawing(call))
  List.filled_by(count, _ => kinds[rng.below(kinds.size)])
}

type Side = Int where 0 <= it <= 9

test "any calls on a small screen" (width: Side, height: Side, seed: u64, calls: List<Call>) {
  for rounding in Rounding.all { run_trial(width, height, rounding, seed, calls) }
}

test "a long session with many pointers on top of each other" {
  seed = u64(each(0..8))
  run_trial(
    10,
    8,
    each(Rounding.all),
    seed,
    List.filled(8, Call.pointer(:add)) + any_calls(seed, 400),
  )
}

test "a session that starts with deep groups, and has only calls on pointers" {
  seed = u64(each(0..16))
  start = List.filled(3, Call.pointer(:add)) + List.filled(15, Call.pointer(:add_tied))
  calls = any_calls(seed, 300).filter(call => call is :pointer(_))
  run_trial(10, 8, each(Rounding.all_bits, Rounding.masked), seed, start + calls)
}

test "copies and scrolls among many small pointers" {
  seed = u64(each(0..24))
  var trial = Trial<1>.new(24, 16, :masked, seed)
  for _ in 0..=seed { _ = trial.add_pointer(largest: 4) }
  _ = traffic()
  kinds = [
    Call.drawing(:copy_rect),
    Call.drawing(:scroll),
    Call.drawing(:draw_bitmap),
    Call.pointer(:jump),
  ]
  check_calls(trial, seed, List.filled_by(80, i => kinds[i % kinds.size]))
}

test "rows that are wider than the processor's vectors" {
  seed = u64(each(0..8))
  run_trial(
    150,
    3,
    each(Rounding.all),
    seed,
    List.filled(4, Call.pointer(:add)) + any_calls(seed, 100),
  )
}
