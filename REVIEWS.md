# Reviews

## 2027-01-07, at 0d0df06

**No bug found.**

### Tried
All of it was from programs that add the package as a user would.
- Two million random calls of every kind, against a separately written model. After each, the
  display, the picture, the answers about pointers and each pixel's count of writes were compared.
  The screens were 1 to 200 wide, with four roundings, with their own copy and without. Some
  positions, hotspots, offsets and sizes were at the limits of an Int.
- The README's four examples, in a release. So too a display that rounds, copies and uses a port,
  under `must only panic explicitly`. A driver module under `must not panic` releases and gives the
  same answers before the last ticket and after it.
- Art that's empty, or has blank lines, CR LF, a tab or a letter that isn't ASCII.
- A translucent image over all of a 7680 by 4320 screen (0.5 s), a chain of 50,000 ties (5 s), and
  three million rounds of add, move, fill and remove (memory stays flat).
- Up to 10,000 images that are spread out, piled up or under a full-screen one, and 600 lines that
  cross.
- Six slips put into a scratch copy, three of them in the use of a display's own copy. The proofs
  refused each.

### For the owner to decide
None of these breaks a rule that the package states, but each could hurt a user. The worst is first.

1. **An old id can remove a new pointer.** Add `a`, close the Screen, make a new one on the same
   display, add `b`, and call `remove(a)`. It succeeds and removes `b`, since both Screens have the
   default number. A program that reopens its Screen to change the display's mode would meet this.
   Should the number have no default?
2. **A wrapper that leaves out `rounded_color` gives wrong colors, with no warning.** Put the
   `Wrapper` of test/as_a_user.sh around a display that rounds by AND with 0xf8fcf8, and fill with
   0x171717. It reads back as 0x171717 beneath a pointer, and 0x101410 beside it. The release
   passes, even though the wrapper has `known_pixels`.
3. **A display that offers a copy and lacks one passes a release, and panics on its first scroll.**
   That's so even if it has `known_pixels`. One whose `own_copy` calls that of a `Bitmap` inside it
   builds, and panics too. The message is then "the display offers its own copy, but has no
   `own_copy`", though it has one.
4. **A large, mostly clear pointer turns off the display's copy.** Under a full-screen crosshair
   that's one Shape, scrolling 640 by 480 up by 16 gives the display no copy, and sends it all
   307,200 pixels. Under a 32 by 32 arrow it sends 11,776. Should the copy go through clear ink?
5. **The display's size is read once.** If it shrinks from 8 wide to 4, it's still given runs of 8.
   Only a comment on the trait said that the size mustn't change.
6. **Thousands of images can take far longer than the README's times.** The spec says "several", so
   this isn't counted as a bug. On 1920 by 1080:
   - Adding translucent 48 by 48 images at one place takes 0.7 s for 1,000, and 106 s for 10,000.
     With their carrier hidden until the end, the 10,000 take 1.4 s.
   - With 10,000 of 8 by 8 and then a full-screen one, all in one group, a move takes 14 s. A scroll
     on a display with its own copy takes 11 s.
   - Past 600 lines that cross, a diagonal scroll is 283,323 copies, each of under 16 pixels. A copy
     is handed over however small it is, which may cost more than sending its pixels.
