# softcursor

This Stet package floats pointers and drag images over a framebuffer that has no hardware cursor.
They may overlap, invert the screen or be translucent. You fill, copy and read through a `Screen`,
which behaves as if they weren't there, and writes only the pixels that it has to.

Add it to a program with `stet add PATH_TO_THIS_FOLDER local/softcursor`. Then give `Screen.run` a
display, which here is a `Bitmap` in memory, and the code that uses it.

```stet
import local/softcursor { Bitmap, Point, Rect, Screen, Shape }

fn main() {
  (seen, display) = Screen.run(Bitmap.filled(640, 480, 0x33_6699), (edit screen) => {
    // # is black, o is white, x inverts, and a dot is clear.
    arrow = screen.add(Shape.from_art("#\n##\n#o#\n####"), Point { x: 10, y: 10 })
    screen.move(arrow, Point { x: 0, y: 0 })
    screen.fill_rect(Rect { x: 0, y: 0, width: 100, height: 100 }, 0xff_ffff)

    // The display has the arrow's black tip, and what you read has the white beneath it.
    beneath = screen.read_rect(Rect { x: 0, y: 0, width: 1, height: 1 })
    "{screen.framebuffer().pixels[0].hex(6)} {beneath.pixels[0].hex(6)}"
  })

  // By now the arrow is gone. This prints "000000 ffffff ffffff".
  Console.print("{seen} {display.pixels[0].hex(6)}")
}
```

`Screen.run` takes the pointers off whether your code returns or fails, even in a task that's
canceled or out of time. What you drew stays drawn. You get back your result and the display, or
else just your failure, unchanged.

You can also make a Screen with `Screen.new(display)`, and call `close()` to get the display back.
**A Screen that's dropped unclosed leaves its pointers on the display,** as when a failure passes up
before your `close`. So does a panic, even in `Screen.run`. The next Screen takes them for the
picture, and what was beneath them is lost.

## The calls

| For pointers | What it does |
|-|-|
| `add(shape, position)` | Shows a pointer and returns its id. With a last argument of `:drag_image`, it stays beneath all pointers. |
| `move`, `set_shape`, `raise`, `hide`, `show`, `remove` | Change one, by its id. All but `set_shape` also affect what it carries. |
| `position(id)`, `is_visible(id)` | Say where it is on the screen, and whether it's set to be visible. |
| `tie(id, carrier, offset)` | Ties one to another, in place of any old tie, and moves it to the carrier's position plus the offset. |
| `add_tied(shape, carrier, offset)` | Adds one that's already tied, and returns its id. It takes `:drag_image` too. |
| `untie(id)` | Frees it from its carrier, if it has one. It stays where it is, and keeps what it carries. |
| `tie_of(id)` | Returns a `Tie` with its `carrier` and `offset`, or none. |

| For the picture | What it does |
|-|-|
| `fill_rect(rect, color)`, `draw_bitmap(picture, corner)` | Draw beneath the pointers. |
| `edit_rect(rect, (start, edit row) => …)` | Lets you change each row in place, as for smooth text. If your closure fails, just the rows above stay drawn. |
| `copy_rect(source, corner)` | Copies pixels. The two places may overlap. |
| `scroll_rect(rect, dx, dy, background)` | Slides a rectangle's contents, and fills the gap. |
| `read_rect(rect)` | Returns a `Bitmap` with no pointers in it. It fails with `OffScreen` if part of `rect` is off the screen. |

Drawing is clipped to the screen, and a pointer may be partly or wholly off it. A shape comes from
text (`Shape.from_art`), from a picture and an opacity (`Shape.from_bitmap`), or from a function
that gives each pixel's `Ink` (`Shape.new`). Pixels are `0xRRGGBB` in a u32.

A call fails with `UnknownPointer` if any id that it's given has been removed, or is from a Screen
with another number. **So give each Screen its own number,** as in
`Screen.run(display, number: 2, …)` or `Screen.new(display, number: 2)`. Without one, its number is
0. Screens with the same number give out the same ids, even after one of them is closed, so each may
take the other's id for a pointer of its own.

### Dragging with ties

Any pointer or drag image can be tied to another, its *carrier*. A carrier may carry many, and may
itself be carried, to any depth. A *group* is one of them with all that it carries, directly or not.

```stet
import local/softcursor { Bitmap, Point, Rect, Screen, Shape }

fn main() {
  _ = Screen.run(Bitmap.filled(640, 480, 0x33_6699), (edit screen) => {
    arrow = screen.add(Shape.from_art("#\n##\n#o#\n####"), Point { x: 40, y: 40 })

    // The arrow picks up a ghost of an icon, and each move then takes both.
    icon = screen.read_rect(Rect { x: 20, y: 20, width: 48, height: 48 })
    grip = Point { x: -20, y: -20 }
    ghost = screen.add_tied(Shape.from_bitmap(icon, 170), arrow, grip, :drag_image)
    for step in 1..=20 { screen.move(arrow, Point { x: 40 + 12 * step, y: 40 + 5 * step }) }

    // The icon is dropped where the ghost is, and the arrow stays.
    corner = screen.position(ghost)
    screen.draw_bitmap(icon, corner)
    screen.remove(ghost)
    Console.print("{corner.x} {corner.y}")  // This prints "260 120".
  })
}
```

- `move` moves the group. It also unties the one that you move, even if its position doesn't change.
- One is drawn only while it, its carrier, that one's carrier and so on are all set to be visible.
  Only `hide` and `show` change that setting, and just for the one that you name. So tying or
  untying may make a group vanish or appear. Hidden ones still follow their carriers.
- `raise` brings each member to the top of its own layer, and they keep their order among
  themselves. Tying changes neither layer nor order.
- `remove` removes the group, and all of its ids become unknown.
- `tie` fails with `CircularTie` if the carrier is in the pointer's own group.
- Where a coordinate plus an offset doesn't fit in an Int, the nearest Int is used, and what that
  one carries goes on from there. The offset is kept, so the group comes back in shape.

The demo drags a folder across a scrolling window, and saves four snapshots in demo.bmp. Run it with
`stet build demo/main.stet -o tmp/demo && tmp/demo`.

## Writing a display

Your own display takes the place of the `Bitmap` if it meets the trait `Framebuffer`. It needs only
the first four methods below. This one also keeps just 16 bits of each color, and can copy within
its own memory.

```stet
import local/softcursor { Framebuffer, Pixel, Point, Rect }

type Panel { words: List<u16> }

fn pack(color: Pixel) -> u16 {
  u16(((color >> 8) & 0xf800) | ((color >> 5) & 0x07e0) | ((color >> 3) & 0x001f))
}

fn unpack(word: u32) -> Pixel {
  ((word & 0xf800) << 8) | ((word & 0x07e0) << 5) | ((word & 0x001f) << 3)
}

Panel is Framebuffer {
  fn width(self) -> Size { 320 }

  fn height(self) -> Size { 240 }

  fn read_run(self, x: Size, y: Size, edit pixels: [Pixel]) {
    for i in 0..pixels.size { pixels[i] = unpack(@words[y * 320 + x + i]) }
  }

  fn write_run(edit self, x: Size, y: Size, pixels: [Pixel]) {
    for i, pixel in pixels { @words[y * 320 + x + i] = pack(pixel) }
  }

  // Leave this out if your display gives back all 32 bits, top byte included.
  fn rounded_color(self, color: Pixel) -> Pixel { unpack(pack(color)) }

  // Leave out the rest if it has no copy of its own. Without this line, own_copy is never called.
  offers_own_copy = true

  // Real hardware gets one command here. A copy downward starts at the bottom, in case of overlap.
  fn own_copy(edit self, source: Rect, corner: Point) {
    for step in 0..source.height {
      row = if corner.y > source.y { source.height - 1 - step } else { step }
      from = (source.y + row) * 320 + source.x
      @words.copy_items(from, (corner.y + row) * 320 + corner.x, source.width)
    }
  }
}
```

**The package takes your display on trust,** and checks none of these rules as your program runs.
- Nothing else may draw on it while a Screen has it, or the saved pixels would go stale.
- It has to keep its size. To change that, close the Screen and make a new one with another number.
- It can't report a failed write. Either it retries, or you redraw that part.
- For any 32-bit value, `rounded_color` has to return just what the display gives back once that's
  written. This needn't be a mask: it may be gray, or black and white, and may change the top byte.
  But it has to depend on the value alone, never change, and leave alone any value that the display
  gives back. That rules out dithering. `write_run` may be given any color, so it rounds too.
- After `own_copy`, the destination has to hold exactly what the source held before, top byte
  included, even where they overlap. Nothing else may have changed. That has to be so by the next
  read, write or copy, so wait for hardware that works in the background.

**If it rounds,** what you draw is rounded beneath a pointer just as it is beside it. On this Panel,
a fill with `0x171717` reads back as `0x101410`.

**If it offers a copy,** `copy_rect` and `scroll_rect` use it, and nothing else does. Any other
display, such as a `Bitmap`, is read and written a row at a time.
- With no pointer in the way, a copy or a scroll is one command, which is clipped first. Nothing is
  read, and only a scroll's gap is written. If nothing is left to copy, you get no call.
- Your copy goes around each drawn pointer's rectangle, at both ends, and just the pixels that it
  leaves out are read and written. To scroll 640 by 480 up by 16 past a 32 by 32 arrow takes 4
  commands, 1,536 reads, and 1,536 writes besides the gap's 10,240.
- It goes around clear ink too, so make a crosshair or an outline from thin, tied shapes.
- The offer is a constant, so a type of display makes it always or never. If you make it and leave
  out `own_copy`, each copy is made with your reads and writes.
- If you keep your pixels in a `Bitmap`, you can pass the copy on to its `own_copy`. As with
  `read_run`, you have to import `Framebuffer` to call that.

**If it wraps another display,** it has to pass on rounding. It still builds if it doesn't, but
colors beneath a pointer then differ from those beside it. This one passes on everything.

```stet
import local/softcursor { Framebuffer, Pixel, Point, Rect }

type Wrapper<F: Framebuffer> { inner: F }

Wrapper<F: Framebuffer> is Framebuffer {
  fn width(self) -> Size { @inner.width() }

  fn height(self) -> Size { @inner.height() }

  fn read_run(self, x: Size, y: Size, edit pixels: [Pixel]) { @inner.read_run(x, y, edit pixels) }

  fn write_run(edit self, x: Size, y: Size, pixels: [Pixel]) { @inner.write_run(x, y, pixels) }

  fn rounded_color(self, color: Pixel) -> Pixel { @inner.rounded_color(color) }

  offers_own_copy = F.offers_own_copy

  fn own_copy(edit self, source: Rect, corner: Point) { @inner.own_copy(source, corner) }
}
```

**To prove what it holds,** give it a `spec fn` that returns its pixels as a `Bitmap`. That's
`known_pixels` if it keeps all 32 bits, as in the demo, or `known_rounded_pixels` if it rounds, as
in slow/rounding_as_a_user.sh. `stet prove` then checks its reads, writes, rounding and any copy,
and slow/own_copy_as_a_user.sh shows how to prove a copy. If you leave that function out, as on real
hardware, or it returns none, `stet prove` passes without checking what your display holds.

## What it costs

Each pointer saves the picture beneath its rectangle in a *patch*. Drawing lifts a pointer only in a
working row in memory, and a move compares the old look with the new one there. So a plain 100 by
100 image that steps one pixel across a plain background costs 200 writes.

A pointer's move reads only what it newly covers, and a group's reads only what no pointer covered
before. `read_rect` writes nothing, but it fetches even the covered pixels from the display, and
then puts the saved ones in their place.

These times were measured by hand with bench/, for 1920 by 1080 in memory, on one core of a Xeon.

| Call | Time |
|-|-:|
| Move a 32 by 32 arrow, alone or with four translucent 48 by 48 images | 4 or 50 µs |
| Move a 256 by 256 image, solid or translucent | 64 or 137 µs |
| Fill 8 by 16 pixels, with 8 pointers shown | 0.1 µs |
| Fill or scroll the whole screen, with 8 pointers shown (bare memory takes 0.5 ms) | 0.5 or 0.6 ms |
| Scroll it by a display's own copy, past 8, 1,000 or 10,000 pointers, besides the display's time | 20 µs, 80 ms or 3 s |
| Close with 1,000 crossing lines and a full-screen image (removing each takes 230 ms) | 11 ms |

Thousands of overlapping images may be slow in calls other than `close`. A call on a group with
10,000 members on the screen takes over a second.

Your program's first `stet prove` or release proves about 80 of the package's claims again for your
display, which can take most of a minute.

## What's proved, and what's only tested

*The picture* is what the screen would hold if no pointer had ever been shown, in the colors that
the display rounds to. All of this assumes that your display keeps its size, and that nothing else
draws on it. The package hasn't been run on a real display.

**These are proved for a `Bitmap`, and for a display that proves what it holds.**
- After every call, the display shows the picture with each drawn pointer on top, in order. They're
  painted in full color, and rounded once, after the topmost. A shape's hotspot lands on its
  position, whichever edges it hangs off.
- Hiding every pointer, or closing the Screen, leaves exactly the picture. After any series of
  fills, draws, copies and scrolls, that's what a screen with no pointers holds. The compiler checks
  that `Screen.run` closes its Screen whether your code returns or fails.
- A read returns the picture. Each row that `edit_rect` gives your closure is the picture too, and
  starts where the closure is told that it does.
- A fill, a draw, a copy or a scroll changes the picture just as the table of calls says, even where
  a copy overlaps its source. Each color is rounded, whether or not a pointer is over it.
- Only drawing changes the picture. Any other call writes just the pixels whose rounded color it
  changes, once each, even if it changes a whole group. So nothing flickers, no pointer is redrawn
  without need, and one that's too faint to show writes nothing.
- The `own_copy` of a Bitmap, or of a display that leaves it out, makes the copy that it's asked
  for, overlap included. On a Bitmap, one that fits never panics.

**These are proved for every display.**
- Each run that's read or written is inside the framebuffer, and isn't empty.
- Each copy that the display is given has at least one pixel. Its source and destination are wholly
  on the screen, and touch no drawn pointer's rectangle. A display that offers no copy gets none.
- Drawing writes each pixel that it covers once, and no other. A pixel that the display's own copy
  lands on counts as written, so it isn't sent as well. An edit that fails may write fewer.
- A group never comes apart. After every call, whatever is tied has a carrier that's still there,
  and is placed and drawn as "Dragging with ties" says. Nothing carries itself.
- Each call on a pointer changes just that one's position, tie, shape or setting, and the rest of
  its group follows. `remove` removes just the group. `raise` puts its members at the top of their
  layers, and keeps both their order and that of the others. Drag images stay beneath pointers.
- A call on a pointer fails just when an id is unknown or a tie would be circular. It then changes
  nothing, on the Screen or on its display. A Screen never gives out an id twice, and every id from
  a Screen with another number is unknown.
- `position`, `is_visible` and `tie_of` give the true answers.
- A pointer's patches have at most four pixels for each one of its present shape, and none while it
  isn't drawn. That goes for a group's members too.
- A read fails just when its rectangle isn't empty and part of it is off the screen.
- Clear ink changes nothing, inverting ink flips the color, solid ink replaces it, and translucent
  ink mixes each channel to the nearest level. None changes the top byte, though rounding then may.
- `Shape.from_bitmap` puts each ink where you asked. For `Shape.new`, that's proved with the
  package's own closures, and only tested with others.
- No index or sum in the package can fail. A Screen on a `Bitmap` can't crash, unless it runs out of
  memory, runs out of ids after 2^63 of them, or calls a closure of yours that panics.

**These mistakes are checked as it runs,** and each is a panic. So your release works under
`must only panic explicitly`, and not under `must not panic`.
- You make a Bitmap or a Shape of a negative size, or with more pixels than an Int can count, as a
  read of so large a display would.
- You ask a Bitmap yourself for a run or a copy that isn't wholly inside it, or ask for such a copy
  of a display that has no `own_copy`.

**These are only tested,** mostly by making many random calls and comparing each with a plain
version that repaints the whole screen (tests/against_model.tests).
- The rules about colors hold on a display that doesn't say what it holds. The tests use one that
  keeps all 32 bits and five that round, each with its own copy and without.
- A call reads just the pixels that this page says, and neighbors in a row share one call of the
  display. A write, or a read for a group, may be split only at the old or new edge of a pointer's
  rectangle, or at that of a scroll's gap. With a display's own copy, a copy's runs may also be
  split wherever its source or its destination crosses the edge of a pointer's rectangle.
- Only copies and scrolls use a display's own copy. It gets every pixel that no pointer's rectangle
  is in the way of, in few commands, and those pixels aren't read.
- A call on a group reads and writes only inside its members' old and new rectangles, and a group
  may be deep. The tests have a chain of 1,000.
- Your display gets no extra calls. The proofs trust display.stet to pass each read, write and copy
  on just once, and don't count the writes with which a missing `own_copy` is made.
- `edit_rect` draws what its closure left, rounded, passes on its failure, and keeps just the rows
  above.
- `Screen.run` uses your number, passes on your result or your failure, and can still write once its
  task is out of time.
- `Shape.from_art` reads its text rightly, and `Bitmap.from_pixels` and `Bitmap.pixel` keep each
  pixel in its place.
- Closing takes at most twice as long as removing each pointer, in 21 scenes (test/closing.sh).
- The memory that a patch gives up is really freed. Fifty pointers that were once full-screen take
  under 100 MB in all, with the screen, once they're tiny or hidden (test/memory.sh).
- A shape, a rectangle or a screen with no pixels is cheap, however long its other side is.
- A program that adds the package builds and releases (test/as_a_user.sh and slow/), and the
  examples on this page run as shown (test/readme.sh).

To change the package, begin with the comment at the top of softcursor.stet, and then NOTES.md.
