// Brings the framebuffer up to date after a pointer has changed.
import ./framebuffer { Framebuffer, Pixel }
import ./geometry { Area }
import ./patch { Patch }
import ./sprite { Sprite }

// The sprites near the change, from the bottom up, as they were and as they are now.
pub data Change { before: List<Sprite>, after: List<Sprite> }

// Holds two rows of working space.
pub type Repairer { shown: List<Pixel>, wanted: List<Pixel> }

pub fn Repairer.new(screen_width: Size) -> Repairer {
  Repairer { shown: List.filled(screen_width, 0), wanted: List.filled(screen_width, 0) }
}

// Writes the pixels of an area that the change makes different. `clean` has to cover the area.
//
// What the display shows now is painted again and not read back, since reading video memory is far
// slower than painting.
pub fn Repairer.repair(
  edit self,
  edit frame: any Framebuffer,
  area: Area,
  clean: Patch,
  change: Change,
) {
  if area.is_empty() { return }
  edit shown = @shown[..area.width()]
  edit wanted = @wanted[..area.width()]
  for y in area.top..area.bottom {
    picture = clean.run(area.left, y, area.width())
    shown.copy_from(picture)
    wanted.copy_from(picture)
    for sprite in change.before { sprite.paint(area.left, y, edit shown) }
    for sprite in change.after { sprite.paint(area.left, y, edit wanted) }
    write_differences(edit frame, area.left, y, shown, wanted)
  }
}

fn write_differences(
  edit frame: any Framebuffer,
  x: Size,
  y: Size,
  shown: [Pixel],
  wanted: [Pixel],
) {
  require shown.size == wanted.size

  var at = 0
  while at < wanted.size {
    start = at
    while at < wanted.size and shown[at] != wanted[at] { at += 1 }
    if at > start { frame.write_run(x + start, y, wanted[start..at]) }
    at += 1
  }
}
