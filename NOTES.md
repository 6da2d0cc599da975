# Notes

## Open questions
- SPEC.md doesn't say what the framebuffer is. Here it's anything that can read and write a run of
  32-bit pixels in a row, and that gives back exactly the 32 bits that were written. A display that
  keeps fewer, such as one with 5, 6 and 5 bits, isn't supported, and there an edit beneath a
  pointer can leave a lasting mark. Should it be supported? It would have to say how it rounds.
- An id means something only to the Screen that made it, but each Screen counts from 0. So with two
  displays, a mixed-up id moves or removes the wrong pointer, and doesn't fail. Should it fail? Each
  Screen would need a name from its caller, or the package would need a port for random numbers.
- SPEC.md doesn't say what two inverting pointers do where they overlap. Here each inverts all that
  is beneath it, other pointers included, so the two cancel out.
- SPEC.md speaks of lifting a pointer when drawing gets in the way. Here that happens in a working
  row and never on the display, so there's no call that lends out the bare framebuffer for drawing.

## Rules that must always hold
They rest on the display giving back exactly what was written, and on nothing else drawing on it.

1. When I hide every pointer, I get exactly the picture that I'd have had if none had been shown.
2. When I read, copy or scroll the screen, I never pick up a pointer's pixels.
3. After every call, the display shows my picture with each visible pointer on top, in order.
4. A pointer is redrawn only when it changes or something touches its rectangle.
5. A small movement is cheap: only the pixels whose color changes are written.
6. Nothing flickers: a call writes a pixel at most once, and with its final color.
7. No position or rectangle, however wild, reaches outside the framebuffer or crashes my program.

## Other rules
- Within a layer, the pointer that was added or raised last is on top. Hiding and showing keep its
  place, and they don't nest: one `show` undoes any number of `hide`s.
- A pointer never changes a pixel's top byte, and the top byte of an ink's color is ignored.
- A translucent pixel is mixed channel by channel to the nearest level, with no gamma correction.
- A rectangle whose width or height is zero or less is empty. Reading one gives a bitmap of 0 by 0.
- Where a copy's source is off the screen, its destination is left alone. A scroll fills such pixels
  with the background.
- Drawing writes every pixel that it covers, even one that already has the right color.
- Neighbors in a row are read or written in one call of the display. A write may be split only at
  the edge of a pointer's rectangle, or of a scroll's gap.
- Making a Bitmap or a Shape of a negative size is a panic, and so is asking a Bitmap yourself for a
  run that's outside it. Sizes have no limit but memory, so check any that come from outside.
