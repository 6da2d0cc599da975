#!/bin/sh
# Keeps the code in README.md true.
. test/support/common.sh

# The wrapper that's tested is the one that's shown, word for word.
wrapper=$(readme_display Wrapper)
case $(cat tests/readme_wrapper.tests) in
  *"$wrapper"*) ;;
  *) echo "tests/readme_wrapper.tests doesn't have the wrapper in README.md"; exit 1 ;;
esac

# A program in a subfolder sees what a user would, by another name. This saves adding the package.
mkdir -p tmp/readme
run_program() {
  sed 's|^import local/softcursor|import softcursor|' >tmp/readme/main.stet
  stet run tmp/readme/main.stet
}

# Each whole program prints what its comment says.
for text in "By now the arrow is gone" "add_tied"; do
  example=$(readme_example "$text")
  expected=$(printf '%s\n' "$example" | sed -n 's/.*This prints "\(.*\)"\.$/\1/p')
  printed=$(printf '%s\n' "$example" | run_program)
  test "$printed" = "$expected"
done

# The 16-bit display rounds as the text says, and its copy may overlap in either direction.
printed=$(run_program <<END
import softcursor { Framebuffer, Pixel, Point, Rect, Screen }

$(readme_display Panel)

fn main() {
  var screen = Screen.new(Panel { words: List.filled(320 * 240, 0) })
  screen.fill_rect(Rect { x: 0, y: 0, width: 1, height: 1 }, 0x17_1717)
  for dy in [1, 2, -1] { screen.scroll_rect(screen.rect(), 0, dy, 0) }
  column = screen.read_rect(Rect { x: 0, y: 0, width: 1, height: 4 })
  Console.print(column.pixels.map(pixel => pixel.hex(6)).join(" "))
}
END
)
test "$printed" = "000000 000000 101410 000000"
