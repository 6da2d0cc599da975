# Notes

## Rules that must always hold
The rules about colors rest on the display giving back what was written, rounded just as it says,
on any copy of its own doing just what it's asked, and on nothing else drawing on it.

1. When I hide every pointer or close the Screen, the display holds exactly the picture that I'd
   have had if none had been shown. So it does when a Screen is closed for me, even if my code
   failed.
2. When I read, copy, scroll or edit the screen, I get exactly what I'd have had if no pointer had
   been shown. So what I draw is rounded beneath a pointer just as it is beside it.
3. After every call, the display shows my picture with each drawn pointer on top, in order. They're
   painted in full color, and the result is rounded once, after the topmost.
4. A pointer is redrawn only when it changes or something touches its rectangle. A call that doesn't
   draw writes just the pixels whose rounded color changes, even if it changes a whole group.
5. Nothing flickers: a call writes a pixel at most once, and with its final color. A pixel that the
   display's own copy lands on counts as written.
6. No position or rectangle, however wild, reaches outside the framebuffer or crashes my program.
   My display is given a copy only if it offers one, and each has at least one pixel and is wholly
   on the screen at both ends.
7. A call on a pointer that fails changes nothing, and one that's given an id from a Screen with
   another number always fails.
8. A group never comes apart, and nothing carries itself, directly or not. After every call,
   whatever is tied is at its carrier's position plus its offset, or the nearest that a position can
   hold. One is drawn just while it, its carrier, that one's carrier and so on are all set to be
   visible.
9. A call on a group reads and writes nothing outside its members' old and new rectangles.
10. Besides its shape, a pointer's memory stays in proportion to its present shape, and is next to
    none while it isn't drawn. That goes for a group's members too.
11. Closing takes no more than twice as long as removing the pointers one by one.

## Other rules
- An inverting pointer inverts all that is beneath it, other pointers included. So two of them
  cancel where they overlap.
- No call lends out the bare framebuffer for drawing.
- Within a layer, the pointer that was added or raised last is on top. Hiding and showing keep its
  place, and they don't nest: one `show` undoes any number of `hide`s.
- The top byte of an ink's color is ignored, and translucent ink has no gamma correction.
- A Screen's number may be any Int. Ids from Screens with different numbers are never equal.
- A rectangle whose width or height is zero or less is empty. Reading one gives a bitmap of 0 by 0.
- Where a copy's source is off the screen, its destination is left alone. A scroll fills such pixels
  with the background.
- Drawing writes a pixel even if it already has the right color. So a copy onto the same place, or a
  scroll by nothing, goes to the display like any other.
- If an id is unknown, `tie` fails with `UnknownPointer`, even when it's given the same id twice.
- One that's added already tied is set to be visible, and goes to the top of its own layer.
- An offset is from the carrier's position to its own, so from hotspot to hotspot. Each coordinate
  is limited by itself.
- A Bitmap's copy of no pixels does nothing, wherever it is.
- The size of a Bitmap or a Shape has no limit but memory, so check any that comes from outside.
