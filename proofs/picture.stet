// What the screen would hold if no pointer had ever been shown. It exists only in proofs.
import ../framebuffer { Bitmap, Pixel }
import ../geometry { Transfer }

// It's what the framebuffer held at first, with each run that the application has drawn since, in
// the colors that the display rounds it to, and each copy that the display has made by itself.
pub spec type Picture = first(Bitmap?) | drawn(Picture, Stroke) | copied(Picture, Transfer)
pub spec data Stroke { x: Int, y: Int, pixels: List<Pixel> }

pub spec fn Picture.at(self, x: Int, y: Int) -> Pixel {
  match self {
    :first(bitmap) => if bitmap is some(known) { known.at(x, y) } else { 0 }
    :drawn(before, stroke) => {
      if y == stroke.y and stroke.pixels.get(x - stroke.x) is some(pixel) {
        pixel
      } else {
        before.at(x, y)
      }
    }
    :copied(before, transfer) => {
      if transfer.to.has(x, y) {
        before.at(x - transfer.dx(), y - transfer.dy())
      } else {
        before.at(x, y)
      }
    }
  }
}
