# softcursor

Floats pointers and drag images over a framebuffer that has no hardware cursor. They may overlap,
invert the screen or be translucent. You fill, copy and read through a `Screen`, and it behaves as
if they weren't there.

Add it to a program with `stet add PATH_TO_THIS_FOLDER local/softcursor`.

```stet
import local/softcursor { Bitmap, Point, Rect, Screen, Shape }

fn main() {
  var screen = Screen.new(Bitmap.filled(640, 480, 0x33_6699))

  // # is black, o is white, x inverts, and a dot is clear.
  arrow = screen.add(Shape.from_art("#\n##\n#o#\n####"), Point { x: 10, y: 10 })
  screen.move(arrow, Point { x: 12, y: 11 })

  window = Rect { x: 0, y: 0, width: 100, height: 100 }
  screen.fill_rect(window, 0xff_ffff)
  screen.scroll_rect(window, 0, -8, 0xff_ffff)

  // The display has the arrow, and what you read doesn't. This prints "000000 ffffff".
  shown = screen.framebuffer().run(12, 11, 1)[0]
  beneath = screen.read_rect(Rect { x: 12, y: 11, width: 1, height: 1 }).pixels[0]
  Console.print("{shown.hex(6)} {beneath.hex(6)}")
}
```

demo/main.stet ties a folder to the arrow, drags it across a scrolling window, and saves four
snapshots in demo.bmp. Build and run it with
`stet build demo/main.stet -o tmp/demo && tmp/demo`.

## The calls

| Pointers | |
|-|-|
| `add(shape, position)` | Shows a pointer and returns its id. With a third argument of `:drag_image`, it stays beneath all pointers. |
| `move`, `set_shape`, `raise`, `hide`, `show`, `remove` | Change one, by its id. All but `set_shape` also affect what it carries. They fail if it has been removed, or if the id is from a Screen with another number. |
| `position(id)`, `is_visible(id)` | Say where it is on the screen, and whether it's set to be shown. They fail in the same way. |
| `tie(id, carrier, offset)` | Ties one to another, in place of any old tie, and moves it to the carrier's position plus the offset. It fails with `CircularTie` if the carrier is in its own group, or with `UnknownPointer`. |
| `add_tied(shape, carrier, offset)` | Adds one that's already tied, and returns its id. A fourth argument gives its layer, as for `add`. |
| `untie(id)` | Frees it from its carrier, if it has one. It stays where it is, and keeps what it carries. |
| `tie_of(id)` | Returns a `Tie` with its `carrier` and `offset`, or none. |
| `close()` | Takes them all off, and gives the framebuffer back. `Screen.run` does this for you. |

| The picture | |
|-|-|
| `fill_rect(rect, color)`, `draw_bitmap(picture, corner)` | Draw beneath the pointers. |
| `edit_rect(rect, (start, edit row) => …)` | Lets you change each row in place, as for smooth text. |
| `copy_rect(source, corner)` | Copies pixels. The two places may overlap. |
| `scroll_rect(rect, dx, dy, background)` | Slides a rectangle's contents, and fills the gap. |
| `read_rect(rect)` | Returns a `Bitmap` with no pointers in it. It fails if part of `rect` is off the screen. |

Drawing is clipped to the screen, and a pointer may be partly or wholly off it. A shape comes from
text (`Shape.from_art`), from a picture and an opacity (`Shape.from_bitmap`), or from a function
that gives each pixel's `Ink` (`Shape.new`). Pixels are `0xRRGGBB` in a u32.

**If you have several Screens, give each its own number,** as in `Screen.new(display, number: 2)`.
An id from a Screen with a different number is unknown: a call that's given it fails with
`UnknownPointer`, and changes nothing. Without a number, a Screen's is 0. Screens with the same
number can't be told apart, so one of them may take another's id for a pointer of its own.

**Your own display** takes the place of the `Bitmap` if it meets the trait `Framebuffer`, which has
`width`, `height`, `read_run` and `write_run`. The demo has one. The Screen owns it, since drawing
that went around the Screen would make the saved patches stale.

## Having it closed for you

**A Screen that's just dropped leaves its pointers on the display, and so does a panic.** The next
Screen takes them for the picture, and what was beneath them is lost. A failure that passes up
before your `close` is enough to do that. So on a real display, use `Screen.run`, which lends your
code a Screen, and closes it whether that code returns or fails.

```stet
import local/softcursor { Bitmap, Point, Rect, Screen, Shape }

fn main() {
  (color, display) = Screen.run(Bitmap.filled(4, 1, 0), (edit screen) => {
    _ = screen.add(Shape.from_art("o"), Point { x: 1, y: 0 })
    screen.fill_rect(Rect { x: 1, y: 0, width: 2, height: 1 }, 7)

    // If this read failed, the dot would still be taken off.
    screen.read_rect(Rect { x: 1, y: 0, width: 1, height: 1 }).pixels[0]
  })

  Console.print("{color} {display.pixels}")  // This prints "7 [0, 7, 7, 0]".
}
```

You get your result and the display back, or else your failure, unchanged. What you drew stays
drawn. To give the Screen a number, write `Screen.run(display, number: 2, (edit screen) => …)`. It
can't close the Screen after a panic.

## Dragging with ties

Any pointer or drag image can be tied to another, its *carrier*. A carrier may carry many, and may
itself be carried, to any depth. A *group* is one of them with all that it carries, directly or not.

```stet
import local/softcursor { Bitmap, Point, Rect, Screen, Shape }

fn main() {
  var screen = Screen.new(Bitmap.filled(640, 480, 0x33_6699))
  home = Rect { x: 20, y: 20, width: 48, height: 48 }
  screen.fill_rect(home, 0xf2_b632)
  arrow = screen.add(Shape.from_art("#\n##\n#o#\n####"), Point { x: 40, y: 40 })

  // Pick up. The arrow carries a ghost of the icon, and the ghost carries a badge.
  icon = screen.read_rect(home)
  grip = Point { x: -20, y: -20 }
  ghost = screen.add_tied(Shape.from_bitmap(icon, 170), arrow, grip, :drag_image)
  _ = screen.add_tied(Shape.from_art("oo\noo"), ghost, Point { x: 44, y: 0 }, :drag_image)

  // Drag. Each call moves all three.
  for step in 1..=20 { screen.move(arrow, Point { x: 40 + 12 * step, y: 40 + 5 * step }) }

  // Drop.
  corner = screen.position(ghost)
  if corner.x >= 200 {
    screen.fill_rect(home, 0x33_6699)
    screen.draw_bitmap(icon, corner)
  } else {
    // A refused drop slides home. Moving the ghost unties it, and the badge comes along.
    for left in reverse 0..10 {
      x = home.x + (corner.x - home.x) * left / 10
      screen.move(ghost, Point { x, y: home.y + (corner.y - home.y) * left / 10 })
    }
  }

  screen.remove(ghost)  // The badge goes too, and the arrow stays.
}
```

- `move` moves the group. It also unties the one that you move, even if its position doesn't change.
- One is drawn only while it, its carrier, that one's carrier and so on are all set to be shown.
  `hide` and `show` change only its own setting, and hidden ones still follow their carriers. So
  tying or untying may make a group vanish or appear.
- `raise` brings each member to the top of its own layer, and they keep their order among
  themselves. Tying changes neither layer nor order.
- `remove` removes the group, and all of its ids become unknown.
- Where a coordinate plus an offset doesn't fit in an Int, the nearest Int is used, and what that
  one carries goes on from there. The offset is kept, so the group comes back in shape.
- The new calls fail for an unknown id in either place, and a call that fails changes nothing.

## A display with fewer bits

A display that says nothing has to give back all 32 bits that were written, top byte included. One
that keeps fewer says how it rounds, with `rounded_color`: for any 32-bit value, what it gives back
once that's written. This needn't be a mask. It may be gray, or black and white, and may change the
top byte. Here is a 16-bit display, which keeps 5, 6 and 5 bits.

```stet
import local/softcursor { Framebuffer, Pixel }

type Panel { words: List<u16> }

fn pack(color: Pixel) -> u16 {
  u16(((color >> 8) & 0xf800) | ((color >> 5) & 0x07e0) | ((color >> 3) & 0x001f))
}

fn unpack(word: u32) -> Pixel {
  ((word & 0xf800) << 8) | ((word & 0x07e0) << 5) | ((word & 0x001f) << 3)
}

Panel is Framebuffer {
  fn width(self) -> Size { 320 }

  fn height(self) -> Size { 240 }

  fn read_run(self, x: Size, y: Size, edit pixels: [Pixel]) {
    for i in 0..pixels.size { pixels[i] = unpack(@words[y * 320 + x + i]) }
  }

  fn write_run(edit self, x: Size, y: Size, pixels: [Pixel]) {
    for i, pixel in pixels { @words[y * 320 + x + i] = pack(pixel) }
  }

  fn rounded_color(self, color: Pixel) -> Pixel { unpack(pack(color)) }
}
```

- Whatever you draw is rounded beneath a pointer just as it is beside it, so reads, copies, scrolls
  and edits get the rounded picture. On this Panel, a fill with `0x171717` reads back as `0x101410`.
- Pointers are painted on that picture in full color, and the result is rounded once, after the
  topmost. A pointer that's too faint to change the rounded color writes nothing.
- `write_run` still does its own rounding, since it may be given any color.

**The rounding has to depend on the value alone, never change, and leave alone any value that the
display gives back.** That rules out dithering. Every promise about colors rests on this, and on
`rounded_color` matching what the display really does. Nothing checks either as your program runs.

## A display with its own copy

If your display can move a rectangle within its own memory, set `offers_own_copy` and give it
`own_copy`. You call `copy_rect` and `scroll_rect` as before, and nothing else uses it. It works
whether or not the display rounds. A display that offers no copy, such as a `Bitmap`, is read and
written a row at a time.

```stet
import local/softcursor { Framebuffer, Pixel, Point, Rect }

type Card { memory: List<Pixel> }

Card is Framebuffer {
  fn width(self) -> Size { 640 }

  fn height(self) -> Size { 480 }

  fn read_run(self, x: Size, y: Size, edit pixels: [Pixel]) {
    for i in 0..pixels.size { pixels[i] = @memory[y * 640 + x + i] }
  }

  fn write_run(edit self, x: Size, y: Size, pixels: [Pixel]) {
    for i, pixel in pixels { @memory[y * 640 + x + i] = pixel }
  }

  offers_own_copy = true  // Without this line, own_copy is never called.

  // Real hardware gets one command here. The two places may overlap, so a copy downward starts at
  // the bottom.
  fn own_copy(edit self, source: Rect, corner: Point) {
    for step in 0..source.height {
      row = if corner.y > source.y { source.height - 1 - step } else { step }
      from = (source.y + row) * 640 + source.x
      @memory.copy_items(from, (corner.y + row) * 640 + corner.x, source.width)
    }
  }
}
```

- The package clips first. Each copy that you're given has at least one pixel, and its source and
  destination are both wholly on the screen. If nothing is left, you get no call.
- With no pointer in the way, a copy or a scroll is one command, and nothing is read. Only a
  scroll's gap is written.
- Your copy goes around each drawn pointer's rectangle, at both ends, so no pointer is smeared or
  flickers. Just the pixels that it leaves out are read and written. To scroll 640 by 480 up by 16
  past a 32 by 32 arrow takes 4 commands, 1,536 reads, and 1,536 writes besides the gap's 10,240.
- The offer is a constant, so a type of display makes it always or never.
- If you make the offer and leave out `own_copy`, each copy is made with your reads and writes.
- A `Bitmap` has `own_copy`, so a display that keeps its pixels in one can pass its copy on to that.
  As with `read_run`, you have to import `Framebuffer` to call it.

**The package takes your copy on trust.** Afterward the destination has to hold exactly what the
source held before, even where they overlap, and nothing else may have changed. That includes the
top byte, and it has to be so by the time of the next read, write or copy, so wait for hardware that
works in the background. Nothing checks this as your program runs.

## A display that wraps another

**A wrapper has to pass on rounding.** If it leaves out `rounded_color`, it still builds, but colors
beneath a pointer differ from those beside it. This one passes on everything, the copy included.

```stet
import local/softcursor { Framebuffer, Pixel, Point, Rect }

type Wrapper<F: Framebuffer> { inner: F }

Wrapper<F: Framebuffer> is Framebuffer {
  fn width(self) -> Size { @inner.width() }

  fn height(self) -> Size { @inner.height() }

  fn read_run(self, x: Size, y: Size, edit pixels: [Pixel]) { @inner.read_run(x, y, edit pixels) }

  fn write_run(edit self, x: Size, y: Size, pixels: [Pixel]) { @inner.write_run(x, y, pixels) }

  fn rounded_color(self, color: Pixel) -> Pixel { @inner.rounded_color(color) }

  offers_own_copy = F.offers_own_copy

  fn own_copy(edit self, source: Rect, corner: Point) { @inner.own_copy(source, corner) }
}
```

## Limits

- A Screen's number is 0 unless you give one, so a new Screen may take an old one's id for its own.
- A display has to keep its size while a Screen has it. To change the size, close the Screen and
  make a new one with another number.
- A display can't report a failed write. Either it retries, or you redraw that part.
- The display's copy doesn't go through clear ink, so a large shape that's mostly clear keeps it
  from all of that rectangle. Make a crosshair or an outline from thin, tied shapes.
- A read fetches even covered pixels from the display, and then puts the saved ones in their place.
- Thousands of overlapping images may be slow in calls other than `close`.

## How it works

Each pointer saves the clean picture beneath its rectangle, never another pointer's pixels, so
overlapping pointers come and go in any order.

- A move works out the old look and the new one from those patches, and writes only the pixels that
  differ. It reads only what it newly covers. A plain 100 by 100 image that steps one pixel across a
  plain background costs 200 writes.
- A call on a group does that once for all its members, and stays inside their old and new
  rectangles. It reads only what no pointer covered before. Each member that's on the screen is
  compared with every pointer, so 10,000 of them on the screen take over a second.
- Drawing lifts a pointer only where it's in the way, and only in a working row in memory. The row
  reaches the display with the pointer already back on it, so nothing flickers.
- For a display with its own copy, a copy is cut into rectangles around the pointers, in an order in
  which none lands on the source of a later one. Each pointer is compared with every piece, so a
  full-screen scroll takes 20 µs with 8 pointers on the screen, 80 ms with 1,000 and 3 s with
  10,000, besides the display's own time.
- A read puts the patches' pixels in place of the covered ones, and writes nothing.
- Closing goes down the rows that pointers cover, and paints each pointer once. With 1,000 lines
  that cross and a full-screen image, it takes 11 ms, where removing each in turn takes 230 ms.
- A pointer has two patches, which its moves use in turn. It frees one that's over twice the size
  of what it now covers, so it has none while it's hidden or off the screen.

These times are from bench/main.stet, for 1920 by 1080 pixels in memory, on one core of a Xeon.

| Call | Time |
|-|-:|
| Move a 32 by 32 arrow | 4 µs |
| Move a 256 by 256 image, solid or translucent | 64 or 137 µs |
| Move the arrow while it carries four translucent 48 by 48 images | 50 µs |
| Fill 8 by 16 pixels, with 8 pointers shown | 0.1 µs |
| Fill or scroll the whole screen, with 8 pointers shown | 0.5 or 0.6 ms |
| The same on bare memory, with no Screen | 0.5 ms |

## What's proved, and what's tested

"The picture" below is what the screen would hold if no pointer had ever been shown. On a display
that rounds, it has only rounded colors.

All of this assumes that your display keeps its size while a Screen has it, and that nothing else
draws on it.

**Proved for a `Bitmap`, and for a display that proves what it holds** (see below):
- After every call, the display shows the picture with each drawn pointer on top, in order, and
  then rounded once. A shape's hotspot lands on its position, whichever edges it hangs off.
- Hiding every pointer, or closing the screen, leaves exactly the picture. After any series of
  fills, draws, copies and scrolls, that's what a screen with no pointers holds (proofs/session_laws.stet).
- `Screen.run` leaves exactly the picture too, when it closes its Screen. The compiler checks that
  it does that whether your code returns or fails.
- A read returns the picture. Each row that `edit_rect` gives your closure is the picture too, and
  starts where the closure is told that it does.
- A fill, a draw, a copy or a scroll changes the picture just as the tables above say, even where a
  copy overlaps its source. Each color is rounded, whether or not a pointer is over it.
- The `own_copy` of a Bitmap, or of a display that leaves it out, makes the copy that it's asked
  for, overlap included. On a Bitmap, one that fits never panics.
- Only drawing changes the picture. Any other call writes just the pixels whose rounded color it
  changes, once each, even if it changes a whole group. So nothing flickers, and no pointer is
  redrawn without need.

To prove what your own display holds, give it a `spec fn` that returns its pixels as a `Bitmap`.
`stet prove` then checks its reads, its writes, its rounding and any `own_copy` against that.
- If it keeps all 32 bits, add `known_pixels`, as the demo does.
- If it rounds, add `known_rounded_pixels`, as `Masked` does in slow/rounding_as_a_user.sh.
- `Blitter` in slow/own_copy_as_a_user.sh shows how to prove a copy.

If you leave that function out, as on real hardware or the Panel above, or if it returns none, then
`stet prove` passes without checking what your display holds. It's up to you to see that it gives
back what it says.

**Proved for every display:**
- Each run that's read or written is inside the framebuffer, and isn't empty.
- Each copy that the display is given has at least one pixel. Its source and destination are wholly
  on the screen, and touch no drawn pointer's rectangle. A display that offers no copy is given
  none.
- Drawing writes each pixel that it covers once, and no other. A pixel that the display's own copy
  lands on counts as written, so it isn't sent as well. An edit that fails may write fewer.
- A group never comes apart. After every call, whatever is tied has a carrier that's still there,
  and is at that one's position plus its offset, or the nearest that an Int can hold. It's drawn
  just when it's set to be shown and its carrier is drawn. Nothing carries itself.
- Each call on a pointer changes just that one's position, tie, shape or setting, and the rest of
  its group follows. `remove` removes just the group. `raise` puts its members at the top of their
  layers, and keeps both their order and that of the others. Drag images stay beneath pointers.
- A call on a pointer fails just when an id is unknown, or when `tie` is given a carrier in the
  pointer's own group. It then changes nothing, on the Screen or on its display.
- A pointer's patches have at most four pixels for each one of its present shape, and none while it
  isn't drawn. That goes for a group's members too.
- `position`, `is_visible` and `tie_of` give the true answers.
- A Screen never gives out an id twice, and refuses every id from a Screen with another number. A
  new Screen with the same number does give out the same ids, even after the old one is closed.
- A read fails just when its rectangle isn't empty and part of it is off the screen.
- Clear ink changes nothing, inverting ink flips the color, solid ink replaces it, and translucent
  ink mixes each channel to the nearest level. None changes the top byte, though rounding then may.
- `Shape.from_bitmap` puts each ink where you asked. For `Shape.new`, that's proved with the
  package's own closures, and only tested with others.
- No index or sum in the package can fail. A Screen on a `Bitmap` can't crash, unless it runs out of
  memory, runs out of ids after 2^63 of them, or calls a closure of yours that panics.

**Checked as it runs.** Each of these mistakes is a panic:
- Making a Bitmap or a Shape of a negative size, or with more pixels than an Int can count, as a
  read of so large a display would.
- Asking a Bitmap yourself for a run or a copy that isn't wholly inside it. So is asking for such a
  copy of a display that has no `own_copy`.

**Only tested:**
- The rules about colors, for a display that doesn't say what it holds. The tests use one that keeps
  all 32 bits, and five that round: two kinds of 5-6-5, one with no top byte, a gray one, and a
  black and white one.
- Which pixels a call reads, and that neighbors in a row share one call of the display. A run may be
  split only at the edge of a pointer's rectangle, or of a scroll's gap. With a display's own copy,
  that edge may be at either end of the copy.
- That a display's own copy gets every pixel that no pointer's rectangle is in the way of, in few
  commands, and that those pixels aren't read. That only copies and scrolls use it.
- That a call on a group reads and writes only inside its members' old and new rectangles, and that
  a group may be deep. The tests have a chain of 1,000.
- That your display gets no extra calls. The proofs cover the reads, writes and copies that go
  through display.stet, and trust it to pass each one on just once. They don't count the writes with
  which a missing `own_copy` is made.
- That `edit_rect` draws what its closure left, rounded, passes on its failure, and keeps just the
  rows above.
- That `Screen.run` uses your number, passes on your result or your failure, and can still write
  once its task is out of time.
- Reading a shape from text with `Shape.from_art`, and that `Bitmap.from_pixels` and `Bitmap.pixel`
  keep each pixel in its place.
- That closing takes at most twice as long as removing each pointer, in 21 scenes (test/closing.sh).
- That the memory which a patch gives up is really freed. Fifty pointers that were once full-screen
  take under 100 MB in all, with the screen, once they're tiny or hidden (test/memory.sh).
- That a shape, a rectangle or a screen with no pixels is cheap, however long its other side is.

tests/against_model.tests makes many random calls, and compares the colors, the reads, the writes
and the runs of each with a plain version that repaints the whole screen. It does so on displays
with their own copy and without. The times above are measured by hand, and the package hasn't been
run on a real display.

Your program's first `stet prove` or release proves about 80 of the package's claims again for your
display, which can take most of a minute. Your release works under `must only panic explicitly`, and
not under `must not panic`, which refuses the panics above. test/as_a_user.sh builds a new program
that makes every call, and releases a small one. The scripts in slow/ release the first one, and
others with displays that round or copy.
