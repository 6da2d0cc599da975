// A framebuffer with pointers floating over it. This file has the type and its rules. The calls are
// in screen/, where they look up their ids and clip their rectangles. They reach the display and
// the saved patches only through a Surface.
part screen/pointers, screen/placing, screen/drawing, screen/copying, screen/closing
part proofs/screen_terms, proofs/screen_laws

import ./copy_plan { any_has, nothing_lands_early, pieces_of_copy }
import ./failures { CircularTie, OffScreen, UnknownPointer }
import ./framebuffer { Bitmap, Framebuffer, Pixel }
import ./geometry { Area, Point, Rect, Transfer, plan_copy }
import ./group_placement { has_undrawn_carrier, place_group, placement_of }
import ./proofs/group_rules {
  holds_together, is_given, links_are_kept, new_serials_are_free, one_more_holds, removal_holds,
  reordering_holds, reshaping_holds, retying_leaves_the_rest,
}
import ./proofs/pointer_stack {
  Floating, alone_is_one_item, drag_images_are_lowest, filters_agree, floating,
  insertion_keeps_order, one_more_in_stack, is_in_order, is_raised, lift_raises, restack_raises,
  only_one_changes, outside, same_stack, stack_of,
}
import ./shape { Shape }
import ./sprite { Sprite, area_has_no_more_pixels, misses_change_nothing, stacked }
import ./surface { Layer, Surface, labels_of, others }
import ./ties { Link, Placement, Ties, groups_follow_ties, is_in_group, nearest_int }

// Names a pointer or a drag image on the Screen that made it. A Screen gives its pointers the
// serials 0, 1, 2 and so on, and never reuses one.
pub type PointerId { screen_number: Int, serial: Int }

pub PointerId is Equal

// A tied pointer is at its carrier's position plus the offset.
pub data Tie { carrier: PointerId, offset: Point }

// It's unique because a copy would go on drawing to the same display with its own stale patches.
pub unique type Screen<F: Framebuffer> {
  surface: Surface<F>,
  ties: Ties,
  bounds: Area,
  internal readonly number: Int,
  ids_issued: Int = 0,
  row: List<Pixel> = [],  // This is working space for drawing.
}
  claim @bounds == @surface.display.bounds
  claim every sprite in @surface.sprites() { sprite.is_placed_on(@bounds) }
  claim is_in_order(@surface.pointers, @ids_issued)
  // A group never comes apart.
  claim holds_together(@surface.labels(), @surface.sprites(), @ties)
  claim every pub method { @number == old @number }
  // An id is never used again, even after its pointer is removed.
  claim every pub method { @ids_issued >= old @ids_issued }
  // Only drawing changes the picture. Any other call writes just the pixels that it makes look
  // different, once each.
  claim every pub method except [fill_rect, draw_bitmap, edit_rect, copy_rect, scroll_rect] {
    @surface.is_repaired_from((old self).surface)
  }

// Whatever the framebuffer holds becomes the application's picture. If you have several Screens,
// give each its own `number`, and they'll refuse each other's ids.
pub fn Screen.new(take frame: F, number: Int = 0) -> Screen<F> {
  claim result.stack().is_empty()
  claim result.number == number
  claim if frame.known_rounded_pixels() is some(known) {
    result.is_exact() and every x: Int, y: Int {
      result.has(x, y) == (0 <= x < known.width and 0 <= y < known.height)
        and result.picture_at(x, y) == known.at(x, y)
    }
  }

  surface = Surface.new(frame)
  bounds = surface.display.bounds
  Screen { surface, ties: Ties.new(), bounds, number }
}

// Returns the rectangle of the whole screen.
pub fn Screen.rect(self) -> Rect {
  claim every x: Int, y: Int { result.has(x, y) == @has(x, y) }

  Rect { x: 0, y: 0, width: @bounds.right, height: @bounds.bottom }
}

// Returns what the display shows, pointers and all.
pub fn Screen.framebuffer(self) -> read F { @surface.display.frame }

fn Screen.index_of(self, id: PointerId) -> Size {
  claim if @place_of(id) is some(at) { succeeds and result == at } else { fails }
  claim if succeeds { result < @surface.pointers.size }

  if id.screen_number != @number { fail UnknownPointer {} }
  @surface.pointers.find_where(pointer => pointer.serial == id.serial) else fail UnknownPointer {}
}
