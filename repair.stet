// Brings the framebuffer up to date after a pointer has changed.
import masks
import ./framebuffer { Framebuffer, Pixel }
import ./geometry { Area }
import ./patch { Patch }
import ./sprite { Sprite }

const block_size = 64  // This many pixels are compared at once.

// The sprites near the change, from the bottom up, as they were and as they are now.
pub data Change { before: List<Sprite>, after: List<Sprite> }

// Holds two rows of working space, each a whole number of blocks.
pub type Repairer { shown: List<Pixel>, wanted: List<Pixel> }

pub fn Repairer.new(screen_width: Size) -> Repairer {
  size = screen_width.round_up(block_size)
  Repairer { shown: List.filled(size, 0), wanted: List.filled(size, 0) }
}

// Writes the pixels of an area that the change makes different. `clean` has to cover the area.
//
// What the display shows now is painted again and not read back, since reading video memory is far
// slower than painting.
pub fn Repairer.repair(
  edit self,
  edit frame: any Framebuffer,
  area: Area,
  clean: Patch,
  change: Change,
) {
  if area.is_empty() { return }
  for y in area.top..area.bottom {
    edit shown = @shown[..area.width()]
    edit wanted = @wanted[..area.width()]
    picture = clean.run(area.left, y, area.width())
    shown.copy_from(picture)
    wanted.copy_from(picture)
    for sprite in change.before { sprite.paint(area.left, y, edit shown) }
    for sprite in change.after { sprite.paint(area.left, y, edit wanted) }
    @write_differences(edit frame, area.left, y, area.width())
  }
}

// Writes each run of the first `count` wanted pixels that differs from what's shown.
fn Repairer.write_differences(self, edit frame: any Framebuffer, x: Size, y: Size, count: Size) {
  var run_start: Size? = none
  for at in 0..count by block_size {
    var differs = differences(@shown[at..at + block_size], @wanted[at..at + block_size])
    if count - at < block_size { differs &= (u64(1) << (count - at)) - 1 }

    // A bit of this is set wherever a run starts or ends.
    var edges = differs ^ ((differs <<% 1) | u64(Int(run_start is not none)))
    while edges != 0 {
      edge = at + masks.first_set_bit(edges)
      edges = masks.clear_first_set_bit(edges)
      if run_start.take() is some(start) {
        frame.write_run(x + start, y, @wanted[start..edge])
      } else {
        run_start = edge
      }
    }
  }

  if run_start is some(start) { frame.write_run(x + start, y, @wanted[start..count]) }
}

simd fn differences(a: [Pixel], b: [Pixel]) -> u64 {
  require a.size == block_size, b.size == block_size

  masks.bitmask_x64(k => a[k] != b[k])
}
