// Small scenes with pointers that carry others. A screen is one row of 8 pixels, which is written
// with a dot for black, and w, r, g and b for white, red, green and blue.
import softcursor {
  Bitmap, CircularTie, Framebuffer, Pixel, Point, PointerId, Screen, Shape, Tie, UnknownPointer,
}
import ./helpers { at, dot }
import ./spy { Bus, Recorder, Spy, black_screen, written }

with Bus = Recorder {}

const white: Pixel = 0xff_ffff
const red: Pixel = 0xff_0000
const green: Pixel = 0x00_ff00
const blue: Pixel = 0x00_00ff

fn shown(screen: Screen<Spy<0>>) -> Text {
  letters = Map.of_pairs([(u32(0), "."), (white, "w"), (red, "r"), (green, "g"), (blue, "b")])
  screen.framebuffer().pixels.map(pixel => letters[pixel]).join("")
}

// Returns the x of each pixel that `act` writes, in order, and as often as it's written.
fn writes<E>(edit screen: Screen<Spy<0>>, act: fn(edit Screen<Spy<0>>) fails E) -> List<Int>
    fails E {
  _ = written()
  act(edit screen)
  written().sorted()
}

// A white pointer at 0 carries a red drag image at 1, which carries a green one at 2.
fn chain(edit screen: Screen<Spy<0>>) -> (PointerId, PointerId, PointerId) {
  a = screen.add(dot(white), at(0))
  b = screen.add_tied(dot(red), a, at(1), :drag_image)
  c = screen.add_tied(dot(green), b, at(1), :drag_image)
  expect shown(screen) == "wrg....."
  (a, b, c)
}

test "an image that's added already tied follows its carrier until it's untied" {
  var screen = black_screen(8, 1)
  a = screen.add(dot(white), at(1))
  b = screen.add_tied(dot(red), a, at(1), :drag_image)
  expect written() == [1, 2]
  expect writes(edit screen, (edit s) => s.move(a, at(4))) == [1, 2, 4, 5]
  expect screen.position(b) == at(5) and screen.tie_of(b) == Tie { carrier: a, offset: at(1) }
  expect writes(edit screen, (edit s) => s.untie(b)) == []
  screen.move(a, at(0))
  expect screen.position(b) == at(5) and screen.tie_of(b) is none and shown(screen) == "w....r.."
}

test "a member that steps onto another's place writes nothing there" {
  var screen = black_screen(8, 1)
  a = screen.add(dot(white), at(1))
  _ = screen.add_tied(dot(white), a, at(1))
  expect writes(edit screen, (edit s) => s.move(a, at(2))) == [1, 3]
}

test "two inverting pointers that cancel move without a write" {
  var screen = black_screen(8, 1)
  first = screen.add(Shape.from_art("x"), at(1))
  _ = screen.add_tied(Shape.from_art("x"), first, at(0))
  expect writes(edit screen, (edit s) => s.move(first, at(5))) == []
}

test "one that's added to a hidden carrier is set to be shown, and isn't drawn yet" {
  var screen = black_screen(8, 1)
  a = screen.add(dot(white), at(1))
  screen.hide(a)
  b = screen.add_tied(dot(red), a, at(1))
  expect written() == [1, 1] and screen.is_visible(b)
  screen.show(a)
  expect shown(screen) == ".wr....."
}

test "a group is drawn only while its carrier is, and follows it while it's hidden" {
  var screen = black_screen(8, 1)
  (a, b, c) = chain(edit screen)
  screen.hide(c)
  screen.hide(a)
  expect shown(screen) == "........" and screen.is_visible(b)
  expect writes(edit screen, (edit s) => s.move(a, at(3))) == []
  expect writes(edit screen, (edit s) => s.show(a)) == [3, 4]
  expect shown(screen) == "...wr..." and screen.position(c) == at(5)
  screen.hide(a)
  screen.untie(b)
  expect shown(screen) == "....r..."
}

test "moving a tied one unties it, even to where it already is" {
  var screen = black_screen(8, 1)
  (a, b, c) = chain(edit screen)
  expect writes(edit screen, (edit s) => s.move(b, at(1))) == []
  expect screen.tie_of(b) is none and screen.tie_of(c) == Tie { carrier: b, offset: at(1) }
  screen.move(a, at(7))
  expect shown(screen) == ".rg....w"
  expect writes(edit screen, (edit s) => s.tie(b, a, at(-3))) == [1, 2, 4, 5]
  expect shown(screen) == "....rg.w"
}

test "a tie to its own group or to an unknown id fails, and changes nothing" {
  var screen = black_screen(8, 1), other = Screen.new(Bitmap.filled(8, 1, 0), number: 1)
  (a, b, c) = chain(edit screen)
  removed = screen.add(dot(white), at(7))
  screen.remove(removed)
  unknown = each(removed, other.add(dot(white), at(7)))
  expect writes(edit screen, (edit s) => {
    expect s.tie(a, c, at(1)) fails CircularTie {}
    expect s.tie(a, a, at(1)) fails CircularTie {}
    expect s.tie(b, c, at(1)) fails CircularTie {}
    expect s.tie(b, unknown, at(2)) fails UnknownPointer {}
    expect s.tie(unknown, b, at(2)) fails UnknownPointer {}
    expect s.tie(unknown, unknown, at(2)) fails UnknownPointer {}
    expect s.add_tied(dot(red), unknown, at(2)) fails UnknownPointer {}
    expect s.untie(unknown) fails UnknownPointer {}
    expect s.tie_of(unknown) fails UnknownPointer {}
  }) == []

  expect screen.tie_of(a) is none and screen.tie_of(b) == Tie { carrier: a, offset: at(1) }
}

test "tying to a hidden carrier hides a group, and tying it again brings it back" {
  var screen = black_screen(8, 1)
  (a, b, _) = chain(edit screen)
  hidden = screen.add(dot(blue), at(5))
  screen.hide(hidden)
  expect writes(edit screen, (edit s) => s.tie(b, hidden, at(1))) == [1, 2]
  screen.move(a, at(2))
  screen.show(b)
  expect shown(screen) == "..w....." and screen.position(b) == at(6)
  expect writes(edit screen, (edit s) => s.tie(b, a, at(1))) == [3, 4]
}

test "a new shape changes just that one, and keeps its ties" {
  var screen = black_screen(8, 1)
  (a, b, _) = chain(edit screen)
  expect writes(edit screen, (edit s) => s.set_shape(b, Shape.from_art("o", at(-4)))) == [1, 5]
  screen.move(a, at(1))
  expect shown(screen) == ".w.g..w."
}

test "removing one removes its group, and leaves its carrier" {
  var screen = black_screen(8, 1)
  (a, b, c) = chain(edit screen)
  expect writes(edit screen, (edit s) => s.remove(b)) == [1, 2]
  expect screen.position(each(b, c)) fails UnknownPointer {}
  expect screen.position(a) == at(0) and shown(screen) == "w......."
}

test "a group comes back in shape from the largest position" {
  most = Int.max_value()
  var screen = black_screen(8, 1)
  a = screen.add(dot(white), at(0))
  b = screen.add_tied(dot(red), a, at(5), :drag_image)
  c = screen.add_tied(dot(green), b, at(-3), :drag_image)
  screen.move(a, at(most))
  expect screen.position(b) == at(most) and screen.position(c) == at(most - 3)
  expect shown(screen) == "........"
  screen.move(a, at(0))
  expect shown(screen) == "w.g..r.."
}

test "a chain of a thousand moves as one" {
  var screen = black_screen(8, 1)
  a = screen.add(dot(white), at(0))
  var last = a
  for _ in 0..1000 { last = screen.add_tied(dot(red), last, at(1), :drag_image) }
  expect writes(edit screen, (edit s) => s.move(a, at(-996))) == [0, 5, 6, 7]
  expect shown(screen) == "rrrrr..."
}

test "a group is mixed in full color, and leaves a display that rounds in one write" {
  var screen = black_screen(8, 1, :masked)
  first = screen.add(dot(white, 2), at(0))
  _ = screen.add_tied(dot(white, 2), first, at(0))
  expect screen.framebuffer().pixels[0] == 0x00_0400
  screen.fill_rect(screen.rect(), 0x17_1717)
  expect screen.read_rect(screen.rect()) == Bitmap.filled(8, 1, 0x10_1410)
  expect screen.framebuffer().pixels[0] == 0x10_1810
  expect writes(edit screen, (edit s) => s.hide(first)) == [0]
  expect screen.framebuffer().pixels[0] == 0x10_1410
}

test "raising a carrier raises its group, which keeps its order" {
  var screen = black_screen(8, 1)
  a = screen.add(dot(white), at(0))
  b = screen.add_tied(dot(red), a, at(2), :drag_image)
  _ = screen.add_tied(dot(green), a, at(2), :drag_image)
  _ = screen.add(dot(blue), at(2), :drag_image)
  expect shown(screen) == "w.b....."
  expect writes(edit screen, (edit s) => s.raise(a)) == [2]
  expect shown(screen) == "w.g....."
  screen.raise(b)
  expect shown(screen) == "w.r....."
}

test "each member is raised just within its own layer" {
  var screen = black_screen(8, 1)
  image = screen.add(dot(red), at(0), :drag_image)
  _ = screen.add_tied(dot(green), image, at(1))
  _ = screen.add(Shape.from_art("oo"), at(0))
  expect writes(edit screen, (edit s) => s.raise(image)) == [1]
  expect shown(screen) == "wg......"
}
