// The look of a pointer or a drag image.
import ./framebuffer { Bitmap, Pixel }
import ./geometry { Point }
import ./ink { Ink, PackedInk, is_translucent, paint_crisp_run, paint_run, painted }

// The hotspot is the pixel of the shape that sits at a pointer's position, such as an arrow's tip.
// Copies of a Shape share their pixels, so it's cheap to give one to many pointers.
pub type Shape { pub readonly hotspot: Point, inks: Frozen<Bitmap>, is_crisp: Bool }
  claim if @is_crisp {
    every ink in @inks.pixels { not is_translucent(ink) }
  }

// The line and the column count from 1.
pub data UnknownSymbol { line: Int, column: Int }

UnknownSymbol is Shown {
  fn text(self) -> Text {
    "line {@line}, column {@column} of the art isn't one of # o x . or a space"
  }
}

const top_left = Point { x: 0, y: 0 }

// Makes a shape by asking for the ink at each x and y.
pub fn Shape.new(
  width: Size,
  height: Size,
  hotspot: Point,
  ink_at: fn(Size, Size) -> Ink,
) -> Shape {
  claim result.width() == width and result.height() == height and result.hotspot == hotspot
  claim every y in 0..height {
    every x in 0..width { result.ink_at(x, y) == ink_at(x, y).pack() }
  }

  var inks = Bitmap.filled(width, height, 0)
  for y in 0..height {
    if width == 0 { break }  // Empty rows take no memory, so there may be any number of them.
    edit row = inks.run(0, y, width)
    for x in 0..width { row[x] = ink_at(x, y).pack() }
  }

  is_crisp = not inks.pixels.any(is_translucent)
  Shape { hotspot, inks: Frozen.of(inks), is_crisp }
}

// Makes a shape from lines of text, in which # is black, o is white and x inverts. A dot or a space
// is clear, as is the rest of a short line.
pub fn Shape.from_art(art: Str, hotspot: Point = top_left) -> Shape fails UnknownSymbol {
  var rows = List<List<Ink>>(), width = 0
  for y, line in art.lines() {
    var row = List<Ink>()
    for x, symbol in line.bytes {
      row.push(ink_for(symbol) else fail UnknownSymbol { line: y + 1, column: x + 1 })
    }

    width = max(width, row.size)
    rows.push(row)
  }

  Shape.new(width, rows.size, hotspot, (x, y) => if x < rows[y].size { rows[y][x] } else { :clear })
}

table ink_for(symbol: u8) -> Ink? {
  '#'        => :solid(0x00_0000)
  'o'        => :solid(0xff_ffff)
  'x'        => :invert
  '.' or ' ' => :clear
  else       => none
}

// Makes a drag image from a picture. An opacity of 255 hides what's beneath.
pub fn Shape.from_bitmap(picture: Bitmap, opacity: u8 = 255, hotspot: Point = top_left) -> Shape {
  claim result.width() == picture.width and result.height() == picture.height
  claim result.hotspot == hotspot
  claim every y in 0..picture.height {
    every x in 0..picture.width {
      result.ink_at(x, y) == Ink.translucent(picture.at(x, y), opacity).pack()
    }
  }

  Shape.new(picture.width, picture.height, hotspot, (x, y) => {
    :translucent(picture.pixels[y * picture.width + x], opacity)
  })
}

pub fn Shape.width(self) -> Size { @inks.width }

pub fn Shape.height(self) -> Size { @inks.height }

internal spec fn Shape.ink_at(self, x: Int, y: Int) -> PackedInk { @inks.at(x, y) }

// Paints pixels with the shape's inks from (x, y) rightward.
internal fn Shape.paint(self, x: Size, y: Size, edit pixels: [Pixel]) {
  require x + pixels.size <= @width(), y < @height()
  claim every i in 0..pixels.size { pixels[i] == painted((old pixels)[i], @ink_at(x + i, y)) }

  inks = @inks.run(x, y, pixels.size)
  if @is_crisp { paint_crisp_run(edit pixels, inks) } else { paint_run(edit pixels, inks) }
}
