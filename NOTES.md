# Notes

## Open questions
None.

## Rules that must always hold
The rules about colors rest on the display giving back what was written, rounded just as it says,
on any copy of its own doing just what it's asked, and on nothing else drawing on it.

1. When I hide every pointer, I get exactly the picture that I'd have had if none had been shown.
2. When I read, copy, scroll or edit the screen, I get exactly what I'd have had if no pointer had
   been shown. So what I draw is rounded beneath a pointer just as it is beside it.
3. After every call, the display shows my picture with each drawn pointer on top, in order. One is
   drawn while it, its carrier, that one's carrier and so on are all set to be shown.
   They're painted in full color, and the result is rounded once, after the topmost.
4. A pointer is redrawn only when it changes or something touches its rectangle.
5. A small movement is cheap: a call that doesn't draw writes just the pixels whose rounded color
   changes, even if it changes a whole group.
6. Nothing flickers: a call writes a pixel at most once, and with its final color. A pixel that the
   display's own copy lands on counts as written.
7. No position or rectangle, however wild, reaches outside the framebuffer or crashes my program.
8. An id from a Screen with another number never changes anything.
9. A group never comes apart. After every call, whatever is tied is at its carrier's position plus
   its offset, or the nearest that a position can hold, and isn't drawn while its carrier is hidden.
10. Nothing carries itself, directly or not, and a call on a pointer that fails changes nothing.
11. A call on a group reads and writes nothing outside its members' old and new rectangles.
12. Every copy that my display is given has at least one pixel, and its source and destination are
    both wholly on the screen.
13. A display that offers no copy is given none. A copy or a scroll reads each pixel that it moves
    from that display and writes it back, a row at a time.
14. When a Screen is closed for me, the display holds exactly the picture that I'd have had if no
    pointer had been shown, even if my code failed.
15. Besides its shape, a pointer's memory stays in proportion to its present shape, and is next to
    none while it isn't drawn. That goes for a group's members too.
16. Closing takes no more than twice as long as removing the pointers one by one.

## Other rules
- `Screen.run` closes its Screen as a cleanup, so a display that waits can still write in a task
  that's canceled or out of time. If my code fails, the display isn't given back.
- An inverting pointer inverts all that is beneath it, other pointers included. So two of them
  cancel where they overlap.
- No call lends out the bare framebuffer for drawing. A pointer is lifted only in a working row, and
  never on the display.
- Within a layer, the pointer that was added or raised last is on top. Hiding and showing keep its
  place, and they don't nest: one `show` undoes any number of `hide`s.
- A pointer never changes a pixel's top byte, though the display's rounding may. The top byte of an
  ink's color is ignored.
- A Screen's number may be any Int. Ids from Screens with different numbers are never equal.
- A translucent pixel is mixed channel by channel to the nearest level, with no gamma correction.
- A rectangle whose width or height is zero or less is empty. Reading one gives a bitmap of 0 by 0.
- Where a copy's source is off the screen, its destination is left alone. A scroll fills such pixels
  with the background.
- Drawing writes every pixel that it covers, even one that already has the right color.
- Neighbors in a row are read or written in one call of the display. A write, or a read for a group,
  may be split only at the old or new edge of a pointer's rectangle, or at that of a scroll's gap.
  On a display with its own copy, a copy's runs may also be split wherever its source or its
  destination crosses the edge of a pointer's rectangle.
- Only copies and scrolls use a display's own copy. It gets each pixel whose source and destination
  are both outside every drawn pointer's rectangle, and those are neither read nor sent. The rest
  are read and written, even under clear ink. With no pointer in the way, it gets one command.
- A copy onto the same place, or a scroll by nothing, goes to the display like any other.
- If an id is unknown, `tie` fails with `UnknownPointer`, even when it's given the same id twice.
- One that's added already tied is set to be shown, and goes to the top of its own layer. It isn't
  drawn until its carrier is.
- Untying or moving one keeps its own setting, so it appears if only its carrier was hiding it.
- An offset is from the carrier's position to its own, so from hotspot to hotspot. Each coordinate
  is limited by itself.
- Making a Bitmap or a Shape of a negative size is a panic, and so is asking a Bitmap yourself for a
  run or a copy that isn't wholly inside it. A copy of no pixels does nothing, wherever it is. Sizes
  have no limit but memory, so check any that come from outside.
