# Reviews

## 2027-01-07, at 0d0df06

**No bug found.**

### Tried
All of it was from programs that add the package as a user would.
- Two million random calls of every kind, against a separately written model. After each, the
  display, the picture, the answers about pointers and each pixel's count of writes were compared.
  The screens were 1 to 200 wide, with four roundings, with their own copy and without. Some
  positions, hotspots, offsets and sizes were at the limits of an Int.
- The README's four examples, in a release. So too a display that rounds, copies and uses a port,
  under `must only panic explicitly`. A driver module under `must not panic` releases and gives the
  same answers before the last ticket and after it.
- Art that's empty, or has blank lines, CR LF, a tab or a letter that isn't ASCII.
- A translucent image over all of a 7680 by 4320 screen (0.5 s), a chain of 50,000 ties (5 s), and
  three million rounds of add, move, fill and remove (memory stays flat).
- Up to 10,000 images that are spread out, piled up or under a full-screen one, and 600 lines that
  cross.
- Six slips put into a scratch copy, three of them in the use of a display's own copy. The proofs
  refused each.

### For the owner to decide
None of these breaks a rule that the package states, but each could hurt a user. The worst is first.

1. **An old id can remove a new pointer.** Add `a`, close the Screen, make a new one on the same
   display, add `b`, and call `remove(a)`. It succeeds and removes `b`, since both Screens have the
   default number. A program that reopens its Screen to change the display's mode would meet this.
   Should the number have no default?
2. **A wrapper that leaves out `rounded_color` gives wrong colors, with no warning.** Put the
   `Wrapper` of test/as_a_user.sh around a display that rounds by AND with 0xf8fcf8, and fill with
   0x171717. It reads back as 0x171717 beneath a pointer, and 0x101410 beside it. The release
   passes, even though the wrapper has `known_pixels`.
3. **A display that offers a copy and lacks one passes a release, and panics on its first scroll.**
   That's so even if it has `known_pixels`. One whose `own_copy` calls that of a `Bitmap` inside it
   builds, and panics too. The message is then "the display offers its own copy, but has no
   `own_copy`", though it has one.
4. **A large, mostly clear pointer turns off the display's copy.** Under a full-screen crosshair
   that's one Shape, scrolling 640 by 480 up by 16 gives the display no copy, and sends it all
   307,200 pixels. Under a 32 by 32 arrow it sends 11,776. Should the copy go through clear ink?
5. **The display's size is read once.** If it shrinks from 8 wide to 4, it's still given runs of 8.
   Only a comment on the trait said that the size mustn't change.
6. **Thousands of images can take far longer than the README's times.** The spec says "several", so
   this isn't counted as a bug. On 1920 by 1080:
   - Adding translucent 48 by 48 images at one place takes 0.7 s for 1,000, and 106 s for 10,000.
     With their carrier hidden until the end, the 10,000 take 1.4 s.
   - With 10,000 of 8 by 8 and then a full-screen one, all in one group, a move takes 14 s. A scroll
     on a display with its own copy takes 11 s.
   - Past 600 lines that cross, a diagonal scroll is 283,323 copies, each of under 16 pixels. A copy
     is handed over however small it is, which may cost more than sending its pixels.

## 2027-01-07, second review, at f2a23eb

**No bug found.** This one looked where the first didn't, and the six points above still stand.

### Tried
All of it was from programs that add the package as a user would.
- 400,000 random calls, with every read, write and copy that the display got checked by a new model:
  which pixels are read, where runs are split, and that the display's copy gets just the pixels that
  no pointer is in the way of. They included edits that fail partway, and `close`.
- One Screen inside another. For a quarter of those calls, the display was a window on a second
  Screen, which had a moving pointer of its own and did the window's copies. That program releases.
- Half of the calls again as JavaScript, as Wasm, without AVX-512, and with `--dev` and `--min`. The
  display got the same calls each time. It builds for ARM and RISC-V, but wasn't run there.
- The other half on the package from before the last ticket. A display with no copy gets the very
  same calls in the same order, and the benchmark's times are the same within noise.
- Releases that give `Shape.new` a closure that counts, draws random numbers, uses a port, loops or
  indexes a list. So too a wrapper in a wrapper that passes on rounding, the copy and what it holds.
- Ids as a Map's keys, the demo's picture, and `show`, `raise` and `close` with up to 4,000 images.

### For the owner to decide
None of these breaks a rule that the package states, but each could hurt a user. The worst is first.

1. **A Screen that's dropped without `close` leaves its pointers in the picture.** On a black 4 by 1
   display behind a port, add a white dot at (1, 0), and let a failed `read_rect` leave the function
   before its `close`. It builds with no warning. The next Screen reads 0, 0xffffff, 0, 0, and what
   was beneath the dot is lost. Should a Screen have to be closed, or README.md warn of this?
2. **A display can't report a failed write.** A `write_run` that `fails` doesn't build, so it has to
   panic or keep the failure to itself. If it loses the write for a `hide`, `close` leaves the dot
   on the display, since the Screen believes that it's gone. Should a display be able to fail?
3. **A pointer keeps the memory of its largest shape until it's removed.** On 1920 by 1080, add a
   full-screen image, move it, give it a 1 by 1 shape and hide it. Doing that 50 times takes 809 MB,
   or 31 MB if each is removed instead.
4. **A read crosses the bus even for pixels that are saved.** Reading 4 by 2 wholly beneath a pointer
   reads all 8 pixels from the display. The answer is right, but README.md's "A read takes the
   covered pixels from the patches" could be taken to mean that none is read.
5. **`close` is slow too with thousands of images,** as in point 6 above. With 1,000 lines that cross
   and a full-screen image it takes 5 s, and with 4,000 it takes 27 s. With 100 it takes 60 ms.
