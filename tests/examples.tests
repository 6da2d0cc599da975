// Small scenes, through the package's public names. A picture is written as rows between slashes,
// where # is black, o is white, a digit is that pixel value, and - is an inverted 1.
import softcursor { Bitmap, Ink, OffScreen, Point, Rect, Screen, Shape, UnknownPointer }
import ./helpers { at, rect }

fn screen_of(rows: Str) -> Screen<Bitmap> {
  digits = rows.bytes.filter_map(symbol => symbol.to_digit(10)).map(digit => u32(digit))
  height = rows.count("/") + 1
  Screen.new(Bitmap.from_pixels(digits.size / height, height, digits))
}

fn text_of(bitmap: Bitmap) -> Text {
  var text = ""
  for at, pixel in bitmap.pixels {
    if at > 0 and at % bitmap.width == 0 { text.add("/") }
    text.add(match pixel {
      0 => "#"
      0xff_ffff => "o"
      0xff_fffe => "-"
      else => "{pixel}"
    })
  }

  text
}

fn shown(screen: Screen<Bitmap>) -> Text { text_of(screen.framebuffer()) }

test "a pointer leaves no trail" {
  var screen = screen_of("1234/5678/1234")
  pointer = screen.add(Shape.from_art("#\n#o"), at(0, 0))
  expect shown(screen) == "#234/#o78/1234"
  screen.move(pointer, at(1, 1))
  expect shown(screen) == "1234/5#78/1#o4"
  screen.remove(pointer)
  expect shown(screen) == "1234/5678/1234"
}

test "the hotspot is at the position, and the rest may hang off the screen" {
  var screen = screen_of("123/456")
  pointer = screen.add(Shape.from_art("###\n#o#\n###", at(1, 1)), at(0, 0))
  expect shown(screen) == "o#3/##6"
  screen.move(pointer, at(3, 2))
  expect shown(screen) == "123/45#"
}

test "the lower of two pointers can leave first" {
  var screen = screen_of("1234")
  lower = screen.add(Shape.from_art("###"), at(0, 0))
  upper = screen.add(Shape.from_art("ooo"), at(1, 0))
  screen.hide(lower)
  expect shown(screen) == "1ooo"
  screen.show(lower)
  expect shown(screen) == "#ooo"
  screen.hide(upper)
  expect shown(screen) == "###4"
  expect text_of(screen.close()) == "1234"
}

test "an inverting pointer inverts the pointers beneath it too" {
  var screen = screen_of("1111")
  _ = screen.add(Shape.from_art("#x"), at(0, 0))
  _ = screen.add(Shape.from_art("xxx"), at(0, 0))
  expect shown(screen) == "o1-1"
}

test "a hidden pointer can be moved, and stays hidden" {
  var screen = screen_of("123")
  pointer = screen.add(Shape.from_art("#"), at(0, 0))
  screen.hide(pointer)
  screen.move(pointer, at(2, 0))
  expect shown(screen) == "123"
  expect screen.position(pointer) == at(2, 0) and not screen.is_visible(pointer)
  screen.show(pointer)
  expect shown(screen) == "12#"
}

test "a removed pointer's id doesn't reach the next pointer" {
  var screen = screen_of("123")
  removed = screen.add(Shape.from_art("#"), at(0, 0))
  screen.remove(removed)
  _ = screen.add(Shape.from_art("o"), at(1, 0))
  expect screen.move(removed, at(2, 0)) fails UnknownPointer {}
  expect screen.remove(removed) fails UnknownPointer {}
  expect shown(screen) == "1o3"
}

test "an id from a screen with another number is unknown" {
  var left = Screen.new(Bitmap.filled(2, 1, 0), 1), right = Screen.new(Bitmap.filled(2, 1, 0), 2)
  on_left = left.add(Shape.from_art("o"), at(0, 0))
  on_right = right.add(Shape.from_art("o"), at(0, 0))
  expect right.remove(on_left) fails UnknownPointer {}
  expect right.position(on_left) fails UnknownPointer {}
  expect right.is_visible(on_left) fails UnknownPointer {}
  expect shown(left) == "o#" and shown(right) == "o#"
  left.move(on_left, at(1, 0))
  right.remove(on_right)
  expect shown(left) == "#o" and shown(right) == "##"
}

test "a screen with no number and screen 1 refuse each other's ids" {
  var left = screen_of("12"), right = Screen.new(Bitmap.filled(2, 1, 3), number: 1)
  on_left = left.add(Shape.from_art("#"), at(0, 0))
  on_right = right.add(Shape.from_art("o"), at(0, 0))
  expect right.remove(on_left) fails UnknownPointer {}
  expect left.remove(on_right) fails UnknownPointer {}
  expect shown(left) == "#2" and shown(right) == "o3" and on_left != on_right
}

// This shows a limit that README.md gives.
test "a screen with no number can't be told from screen 0" {
  var left = screen_of("12")
  var right = each(screen_of("34"), Screen.new(Bitmap.from_pixels(2, 1, [3, 4]), 0))
  on_left = left.add(Shape.from_art("#"), at(0, 0))
  _ = right.add(Shape.from_art("o"), at(0, 0))
  right.remove(on_left)
  expect shown(left) == "#2" and shown(right) == "34"
}

test "a read sees through the pointers" {
  var screen = screen_of("1234/5678")
  _ = screen.add(Shape.from_art("##\n##"), at(1, 0))
  _ = screen.add(Shape.from_art("xx"), at(2, 1))
  expect text_of(screen.read_rect(screen.rect())) == "1234/5678"
  expect text_of(screen.read_rect(rect(2, 1, 2, 1))) == "78"
}

test "a read doesn't make up pixels that the screen lacks" {
  screen = screen_of("12/34")
  expect screen.read_rect(rect(1, 1, 2, 1)) fails OffScreen { .. }
  expect screen.read_rect(rect(0, -1, 1, 2)) fails OffScreen { .. }
  expect screen.read_rect(rect(1, 1, Int.max_value(), Int.max_value())) fails OffScreen { .. }
  expect screen.read_rect(rect(9, 9, 0, 5)) == Bitmap.filled(0, 0, 0)
}

test "drawing goes beneath the pointers" {
  var screen = screen_of("2222/2222")
  pointer = screen.add(Shape.from_art("#x\n#"), at(1, 0))
  screen.fill_rect(rect(-5, 0, 8, 1), 1)
  screen.draw_bitmap(Bitmap.from_pixels(3, 2, [3, 4, 5, 6, 7, 8]), at(-1, 1))
  expect shown(screen) == "1#-2/4#22"
  screen.hide(pointer)
  expect shown(screen) == "1112/4522"
}

test "an edit sees the picture and not the pointers" {
  var screen = screen_of("123/456")
  _ = screen.add(Shape.from_art("#"), at(1, 1))
  screen.edit_rect(rect(1, -1, 9, 9), (start, edit row) => {
    for edit pixel in row { pixel += u32(start.x + start.y) }
  })

  expect shown(screen) == "134/4#8"
  expect text_of(screen.close()) == "134/478"
}

test "a copy takes the picture and leaves the pointer" {
  var screen = screen_of("1234/5678")
  _ = screen.add(Shape.from_art("#"), at(0, 0))
  screen.copy_rect(rect(0, 0, 3, 2), at(1, 0))
  expect shown(screen) == "#123/5567"
}

test "a copy from off the screen leaves its destination alone" {
  var screen = screen_of("1234")
  screen.copy_rect(rect(-1, 0, 2, 1), at(2, 0))
  expect shown(screen) == "1231"
}

test "the picture scrolls beneath a pointer that stays put" {
  var screen = screen_of("12/34/56/78")
  _ = screen.add(Shape.from_art("#"), at(0, 1))
  screen.scroll_rect(screen.rect(), 0, -1, 9)
  expect shown(screen) == "34/#6/78/99"
  screen.scroll_rect(rect(0, 1, 2, 3), 1, 1, 1)
  expect shown(screen) == "34/#1/15/17"
}

test "a drag image stays beneath the pointers, even when it's raised" {
  var screen = screen_of("1111")
  _ = screen.add(Shape.from_art("o"), at(1, 0))
  first = screen.add(Shape.from_bitmap(Bitmap.filled(3, 1, 7)), at(0, 0), :drag_image)
  _ = screen.add(Shape.from_bitmap(Bitmap.filled(3, 1, 8)), at(1, 0), :drag_image)
  expect shown(screen) == "7o88"
  screen.raise(first)
  expect shown(screen) == "7o78"
}

test "a new shape keeps the pointer's position" {
  var screen = screen_of("1234")
  pointer = screen.add(Shape.from_art("##"), at(2, 0))
  screen.set_shape(pointer, Shape.from_art("oo", at(1, 0)))
  expect shown(screen) == "1oo4"
}

data OutOfInk {}

test "an edit that fails keeps just the rows that it finished" {
  var screen = screen_of("12/34/56")
  _ = screen.add(Shape.from_art("#\n#\n#"), at(0, 0))
  expect screen.edit_rect(screen.rect(), (start, edit row) => {
    row.fill(9)
    if start.y == 1 { fail OutOfInk {} }
  }) fails OutOfInk {}

  expect shown(screen) == "#9/#4/#6"
  expect text_of(screen.close()) == "99/34/56"
}

test "no ink changes a pixel's top byte" {
  backdrop = Bitmap.filled(3, 1, 0xab12_3456)
  inks: List<Ink> = [:invert, :solid(0x77ff_0000), :translucent(0x77ff_0000, 128)]
  var screen = Screen.new(backdrop)
  _ = screen.add(Shape.new(3, 1, at(0, 0), (x, _) => inks[x]), at(0, 0))
  expect screen.framebuffer().pixels == [0xabed_cba9, 0xabff_0000, 0xab89_1a2b]
  expect screen.close() == backdrop
}

// Returns the text of the failure that `call` ends with.
fn complaint<E: Shown>(call: fn() fails E) -> Text {
  call() catch problem { return "{problem}" }
  "no failure"
}

test "each failure says what went wrong" {
  var screen = screen_of("12")
  pointer = screen.add(Shape.from_art("#"), at(0, 0))
  expect complaint(() => screen.tie(pointer, pointer, at(0, 0)))
    == "a pointer can't be tied to itself, or to anything that it carries"
  screen.remove(pointer)
  expect complaint(() => screen.hide(pointer)) == "the screen has no such pointer"
  expect complaint(() => { _ = screen.read_rect(rect(-1, 0, 2, 1)) })
    == "the 2 by 1 pixels at (-1, 0) aren't all on the screen"
  expect complaint(() => { _ = Bitmap.from_pixels(2, 2, [1, 2, 3]) })
    == "3 pixels don't make a picture of 2 by 2"
  expect complaint(() => { _ = Shape.from_art("##\n#o?") })
    == "line 2, column 3 of the art isn't one of # o x . or a space"
}
