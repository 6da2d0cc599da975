# Notes

## Open questions
- SPEC.md doesn't say what the framebuffer is. Here it's anything that can read and write a run of
  32-bit pixels in a row. A display with another pixel format has to convert in those two calls.
- SPEC.md doesn't say what two inverting pointers do where they overlap. Here each inverts all that
  is beneath it, other pointers included, so the two cancel out.

## Rules that must always hold
1. When I hide every pointer, I get exactly the picture that I'd have had if none had been shown.
2. When I read, copy or scroll the screen, I never pick up a pointer's pixels.
3. After every call, the display shows my picture with each visible pointer on top, in order.
4. A pointer is redrawn only when it changes or something touches its rectangle.
5. A small movement is cheap: only the pixels whose color changes are written.
6. Nothing flickers: a call writes a pixel at most once, and with its final color.
7. No position or size, however wild, reaches outside the framebuffer or crashes my program.
