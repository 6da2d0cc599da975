// Short ways to write the values that many tests need.
import softcursor { Bitmap, Pixel, Point, Rect, Shape }

pub fn at(x: Int, y: Int = 0) -> Point { Point { x, y } }

pub fn rect(x: Int, y: Int, width: Int, height: Int) -> Rect { Rect { x, y, width, height } }

// Its pixels count up from 1.
pub fn numbered(width: Size, height: Size) -> Bitmap {
  Bitmap.from_pixels(width, height, List.filled_by(width * height, i => u32(i + 1)))
}

pub fn dot(color: Pixel, opacity: u8 = 255) -> Shape {
  Shape.from_bitmap(Bitmap.filled(1, 1, color), opacity)
}

// It's solid, and one pixel high.
pub fn bar(width: Size, color: Pixel) -> Shape { Shape.from_bitmap(Bitmap.filled(width, 1, color)) }
