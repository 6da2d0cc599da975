// Runs code with a Screen that has to be closed afterward, on a display whose pixels outlast it.
import softcursor {
  Bitmap, Framebuffer, OffScreen, Pixel, Point, Rect, Screen, Shape, UnknownPointer,
}
import tasks
import ./helpers { at, numbered, rect }

// A write waits, so it does nothing once its task is out of time.
port Wire {
  fetch(x: Size, y: Size, count: Size) -> List<Pixel>
  send(x: Size, y: Size, pixels: [Pixel]) within 5s -> sent
}

// It's 4 pixels wide, and lists the x and the size of each write.
shared type Glass { memory: Bitmap = Bitmap.filled(4, 1, 0), writes: List<(Int, Int)> = [] }

fn Glass.shown(self) -> List<Pixel> { @memory.pixels }

fn Glass.take_writes(edit self) -> List<(Int, Int)> { @writes.take() }

Glass is Wire {
  fn fetch(self, x: Size, y: Size, count: Size) -> List<Pixel> { copy @memory.run(x, y, count) }

  fn send(edit self, x: Size, y: Size, pixels: [Pixel]) -> Wire.send {
    @writes.push((x, pixels.size))
    @memory.write_run(x, y, pixels)
    :sent
  }
}

with Wire = Glass {}

type Hardware { rows: Size = 1 }

Hardware is Framebuffer {
  fn width(self) -> Size { 4 }

  fn height(self) -> Size { @rows }

  fn read_run(self, x: Size, y: Size, edit pixels: [Pixel]) {
    pixels.copy_from(Wire.fetch(x, y, pixels.size))
  }

  fn write_run(edit self, x: Size, y: Size, pixels: [Pixel]) { _ = Wire.send(x, y, pixels) }
}

data GaveUp { code: Int }

test "a read that fails leaves no pointer for the next Screen" {
  expect Screen.run(Hardware {}, (edit screen) => {
    _ = screen.add(Shape.from_art("o"), at(1))
    screen.read_rect(rect(0, 0, 5, 1))
  }) fails OffScreen { rect: Rect { x: 0, y: 0, width: 5, height: 1 } }

  expect Wire.shown() == [0, 0, 0, 0]
  expect Screen.new(Hardware {}).read_rect(rect(0, 0, 4, 1)).pixels == [0, 0, 0, 0]
}

test "what was drawn before a failure stays, and the pointers come off in one write" {
  expect Screen.run(Hardware {}, (edit screen) => {
    _ = screen.add(Shape.from_art("o"), at(1))
    _ = screen.add(Shape.from_art("x"), at(1))
    screen.fill_rect(rect(1, 0, 2, 1), 7)
    _ = Wire.take_writes()
    fail GaveUp { code: 42 }
  }) fails GaveUp { code: 42 }

  expect Wire.shown() == [0, 7, 7, 0]
  expect Wire.take_writes() == [(1, 1)]
}

test "an edit that fails passes its failure up, and leaves just the rows that it finished"
    with Wire = Glass { memory: numbered(4, 3) } {
  expect Screen.run(Hardware { rows: 3 }, (edit screen) => {
    _ = screen.add(Shape.from_art("#\n#\n#"), at(1, 0))
    screen.edit_rect(screen.rect(), (start, edit row) => {
      row.fill(0)
      if start.y == 1 { fail GaveUp { code: 7 } }
    })
  }) fails GaveUp { code: 7 }

  expect Wire.shown() == [0, 0, 0, 0, 5, 6, 7, 8, 9, 10, 11, 12]
}

type Column = Int where -1 <= it <= 4
type Step = add(Column) | add_group(Column) | fill(Column, Pixel) | scroll(Column)
type Ending = returns | gives_up | bad_read | failed_edit | out_of_time

// The drawing is done on both Screens, and only the busy one gets the pointers.
fn take_step(edit busy: Screen<Hardware>, edit quiet: Screen<Bitmap>, step: Step) {
  match step {
    :add(x) => _ = busy.add(Shape.from_art("xo"), at(x))
    :add_group(x) => {
      carrier = busy.add(Shape.from_art("#"), at(x))
      _ = busy.add_tied(
        Shape.from_bitmap(Bitmap.filled(2, 1, 0xff), 99),
        carrier,
        at(1),
        :drag_image,
      )
    }
    :fill(x, color) => {
      busy.fill_rect(rect(x, 0, 2, 1), color)
      quiet.fill_rect(rect(x, 0, 2, 1), color)
    }
    :scroll(dx) => {
      busy.scroll_rect(busy.rect(), dx, 0, 9)
      quiet.scroll_rect(quiet.rect(), dx, 0, 9)
    }
  }
}

test "however the work ends, the display is left as if it had never had a pointer" (
  steps: List<Step>,
) {
  ending = each(Ending.all)
  var quiet = Screen.new(Bitmap.filled(4, 1, 0)), has_failed = false
  _ = tasks.within(1m, () => Screen.run(Hardware {}, (edit busy) => {
    for step in steps { take_step(edit busy, edit quiet, step) }
    match ending {
      :returns => {}
      :gives_up => fail GaveUp { code: 1 }
      :bad_read => _ = busy.read_rect(rect(0, 0, 5, 1))
      :failed_edit => busy.edit_rect(busy.rect(), (_, edit _row) => fail GaveUp { code: 2 })
      :out_of_time => {
        _ = tasks.sleep(1h)
        fail NoAnswer {}
      }
    }
  })) catch _ {
    has_failed = true
  }

  expect has_failed == (ending != :returns)
  expect Wire.shown() == quiet.framebuffer().pixels
}

test "it may have a number, and gives back the result and the display" {
  var other = Screen.new(Bitmap.filled(4, 1, 0), 1)
  foreign = other.add(Shape.from_art("o"), at(0))
  (answer, display) = Screen.run(Bitmap.filled(4, 1, 0), number: 2, (edit screen) => {
    _ = screen.add(Shape.from_art("o"), at(1))
    expect screen.remove(foreign) fails UnknownPointer {}
    5
  })

  expect answer == 5 and display.pixels == [0, 0, 0, 0]
}

test "its number is the one that's given, or else 0" {
  (number, is_given) = each((0, false), (0, true), (7, true))
  var twin = Screen.new(Bitmap.filled(1, 1, 0), number)
  dot = Shape.from_art("o")
  (id, _) = if is_given {
    Screen.run(Hardware {}, number, (edit screen) => screen.add(dot, at(0)))
  } else {
    Screen.run(Hardware {}, (edit screen) => screen.add(dot, at(0)))
  }

  expect id == twin.add(dot, at(0))
}
