// Fifty pointers that were once full-screen have to take little memory once they're tiny or hidden.
import softcursor { Bitmap, Point, Screen, Shape }
import unix { Process }

const peak_limit = 100_000_000

type Ending = shrunk | hidden | carrier_hidden | tied_to_hidden

fn retire_fifty(ending: Ending) {
  var screen = Screen.new(Bitmap.filled(1920, 1080, 0))
  large = Shape.from_bitmap(Bitmap.filled(1920, 1080, 0x80_8080))
  dot = Shape.from_art("o")
  corner = Point { x: 0, y: 0 }
  for _ in 0..50 {
    image = screen.add(large, corner)
    screen.move(image, Point { x: 1, y: 0 })
    match ending {
      :shrunk => screen.set_shape(image, dot)
      :hidden => screen.hide(image)
      :carrier_hidden => {
        carrier = screen.add(dot, corner)
        screen.tie(image, carrier, corner)
        screen.hide(carrier)
      }
      :tied_to_hidden => {
        carrier = screen.add(dot, corner)
        screen.hide(carrier)
        screen.tie(image, carrier, corner)
      }
    }
  }
}

fn main() -> u8 {
  for ending in Ending.all {
    retire_fifty(ending)
    :ok(_, _, peak) = Process.resource_usage() else panic("the peak is unknown")
    Console.print("{ending.name}: the peak so far is {peak / 1_000_000} MB")
    if peak >= peak_limit { return 1 }
  }

  0
}
