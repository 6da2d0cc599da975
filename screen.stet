// A framebuffer with pointers floating over it. This module takes the application's calls, looks up
// their ids and clips their rectangles, and leaves the pixels to a Surface.
part screen/drawing, screen/copying
part proofs/screen_terms, proofs/screen_laws

import ./group_placement { has_hidden_carrier, place, placement_of }
import ./failures { CircularTie, OffScreen, UnknownPointer }
import ./framebuffer { Bitmap, Framebuffer, Pixel }
import ./geometry { Area, Point, Rect, Transfer, plan_copy }
import ./copy_plan { any_has, nothing_lands_early, pieces_of_copy }
import ./shape { Shape }
import ./sprite { Sprite, area_has_no_more_pixels, misses_change_nothing, stacked }
import ./proofs/pointer_stack {
  Floating, alone_is_one_item, drag_images_are_lowest, filters_agree, floating,
  insertion_keeps_order, one_more_in_stack, is_in_order, is_raised, lift_raises, restack_raises,
  only_one_changes, outside, same_stack, stack_of,
}
import ./surface { Layer, Surface, others }
import ./ties { Link, Placement, Ties, groups_follow_ties, is_in_group, nearest_int }
import ./proofs/group_rules {
  holds_together, is_given, links_are_kept, new_numbers_are_free, one_more_holds, removal_holds,
  reordering_holds, reshaping_holds, retying_leaves_the_rest,
}

// Names a pointer or a drag image on the Screen that made it. A Screen never reuses one.
pub type PointerId { screen_number: Int, number: Int }

pub PointerId is Equal

// A tied pointer is at its carrier's position plus the offset.
pub data Tie { carrier: PointerId, offset: Point }

// It's unique because a copy would go on drawing to the same display with its own stale patches.
pub unique type Screen<F: Framebuffer> {
  surface: Surface<F>,
  ties: Ties,
  bounds: Area,
  internal readonly number: Int,
  ids_issued: Int = 0,
  row: List<Pixel> = [],  // This is working space for drawing.
}
  claim @bounds == @surface.display.bounds
  claim every sprite in @surface.sprites() { sprite.is_placed_on(@bounds) }
  claim is_in_order(@surface.pointers, @ids_issued)
  // A group never comes apart.
  claim holds_together(@surface.labels(), @surface.sprites(), @ties)
  claim every pub method { @number == old @number }
  // An id is never used again, even after its pointer is removed.
  claim every pub method { @ids_issued >= old @ids_issued }
  // Only drawing changes the picture. Any other call writes just the pixels that it makes look
  // different, once each.
  claim every pub method except [fill_rect, draw_bitmap, edit_rect, copy_rect, scroll_rect] {
    @surface.is_repaired_from((old self).surface)
  }

// Whatever the framebuffer holds becomes the application's picture. If you have several Screens,
// give each its own `number`, and they'll refuse each other's ids.
pub fn Screen.new(take frame: F, number: Int = 0) -> Screen<F> {
  claim result.stack().is_empty()
  claim result.number == number
  claim if frame.known_rounded_pixels() is some(known) {
    result.is_exact() and every x: Int, y: Int {
      result.has(x, y) == (0 <= x < known.width and 0 <= y < known.height)
        and result.picture_at(x, y) == known.at(x, y)
    }
  }

  surface = Surface.new(frame)
  bounds = surface.display.bounds
  Screen { surface, ties: Ties.new(), bounds, number }
}

// Returns the rectangle of the whole screen.
pub fn Screen.rect(self) -> Rect {
  claim every x: Int, y: Int { result.has(x, y) == @has(x, y) }

  Rect { x: 0, y: 0, width: @bounds.right, height: @bounds.bottom }
}

// Returns what the display shows, pointers and all.
pub fn Screen.framebuffer(self) -> read F { @surface.display.frame }

// Takes every pointer off, and gives the framebuffer back.
pub fn Screen.close(take self) -> F {
  claim if @is_exact() { @is_picture_on(result) }

  display = @surface.close()

  // It writes just the pixels that change, once each. This can't be one of the claims, since the
  // count of writes ends with the Display.
  prove display.has_just_changes_since((old self).surface.display)
  display.into_frame()
}

// Lends `work` a new Screen, and closes it whether `work` returns or fails. Returns the result and
// the framebuffer, or passes the failure on.
pub fn Screen.run<F: Framebuffer, R: Any, E>(
  take frame: F,
  number: Int = 0,
  work: fn(edit Screen<F>) -> R fails E,
) -> (R, F) fails E {
  var loan = Loan { screen: Screen.new(frame, number) }
  answer = work(edit loan.screen) catch problem {
    _ = loan.close()
    fail problem
  }

  (answer, loan.close())
}

// A Screen that the compiler won't let go unclosed, on any path that returns or fails.
unique type Loan<F: Framebuffer> { screen: Screen<F> } must finish

// It runs as a cleanup, or a display that waits couldn't write once the task is canceled or late.
fn Loan.close(take self) -> F {
  claim if @screen.is_exact() { @screen.is_picture_on(result) }

  Loan { screen } = take self
  var open: Screen<F>? = screen  // A closure can't take what it captures, but it can empty this.
  as_cleanup(() => (open.take() else panic("the cleanup ran twice")).close())
}

// Shows a new pointer or drag image at the top of its layer, with its hotspot at `position`.
pub fn Screen.add(
  edit self,
  take shape: Shape,
  position: Point,
  layer: Layer = :pointer,
) -> PointerId {
  claim result.screen_number == @number
  claim result.number == old @ids_issued and @ids_issued == result.number + 1
  claim @has_on_top(
    Floating { number: result.number, layer, shape, anchor: :at(position), is_visible: true },
    (old self).stack(),
  )

  @insert(shape, layer, Placement { position, is_drawn: true }, none)
}

// Adds a new pointer or drag image that's already tied, so that it never appears anywhere else.
pub fn Screen.add_tied(
  edit self,
  take shape: Shape,
  carrier: PointerId,
  offset: Point,
  layer: Layer = :pointer,
) -> PointerId fails UnknownPointer {
  claim if (old self).place_of(carrier) is none {
    fails and identical(self, old self)
  } else {
    succeeds
  }

  claim if succeeds {
    result.screen_number == @number
      and result.number == old @ids_issued
      and @ids_issued == result.number + 1
  }

  claim if succeeds {
    @has_on_top(
      Floating {
        number: result.number,
        layer,
        shape,
        anchor: :tied(carrier.number, offset),
        is_visible: true,
      },
      (old self).stack(),
    )
  }

  from = placement_of(@surface.pointers[@index_of(carrier)].sprite)
  link = Link { number: @ids_issued, carrier: carrier.number, offset, is_shown: true }
  @insert(shape, layer, link.follow(from), link)
}

// Gives the next id to a new pointer, at the top of its layer.
fn Screen.insert(
  edit self,
  take shape: Shape,
  layer: Layer,
  to: Placement,
  link: Link?,
) -> PointerId {
  spec start = old self
  proved require if link is some(tie) {
    tie.number == @ids_issued and is_given(@surface.labels(), @surface.sprites(), link, to)
  }

  claim @surface.is_repaired_from(start.surface)
  claim result.screen_number == @number
  claim result.number == start.ids_issued and @ids_issued == result.number + 1
  claim @has_on_top(floating(result.number, layer, shape, to, link), start.stack())

  number = @ids_issued
  proof new_numbers_are_free(@surface.labels(), @surface.sprites(), @ties, number)
  index = @end_of(layer)
  @ids_issued = number.checked_add(1) else ids_ran_out()
  @surface.insert(index, number, layer, Sprite.new(shape, to.position, to.is_drawn, @bounds))
  if link is some(tie) { @ties.add(tie) }
  prove @surface.labels().without(index) == start.surface.labels()
    and @surface.sprites().without(index) == start.surface.sprites()
  proof {
    insertion_keeps_order(start.surface.pointers, @surface.pointers, index, number)
    one_more_holds(@surface.labels(), @surface.sprites(), @ties, start.ties, index)
    one_more_in_stack(start.surface.pointers, start.ties, @surface.pointers, @ties, index)
  }

  PointerId { screen_number: @number, number }
}

internal fn ids_ran_out() -> never { panic("the screen has used all of its ids") }

// Removes a pointer and all that it carries. Its own carrier stays.
pub fn Screen.remove(edit self, id: PointerId) fails UnknownPointer {
  spec before = (old self).stack()
  claim match (old self).place_of(id) {
    some(_) => succeeds and @stack() == outside(before, old @ties, id.number)
    none => fails and identical(self, old self)
  }

  claim @place_of(id) is none

  index = @index_of(id)
  proof groups_follow_ties(@ties, id.number)
  if @ties.is_carrier(id.number) { return @remove_group(id) }
  @remove_alone(index)
  proof alone_is_one_item((old self).surface.pointers, old @ties, index)
}

fn Screen.remove_alone(edit self, index: Size) {
  require index < @surface.pointers.size
  proved require not @ties.is_carrier(@surface.pointers[index].number)
  spec start = old self
  claim @surface.is_repaired_from(start.surface)
  claim @stack() == start.stack().without(index)

  @ties.untie(@surface.pointers[index].number)
  @surface.remove(index)
  proof {
    one_more_holds(start.surface.labels(), start.surface.sprites(), start.ties, @ties, index)
    one_more_in_stack(@surface.pointers, @ties, start.surface.pointers, start.ties, index)
  }
}

fn Screen.remove_group(edit self, root: PointerId) {
  spec start = old self
  claim @surface.is_repaired_from(start.surface)
  claim @stack() == outside(start.stack(), start.ties, root.number)

  group = @ties.group(root.number)
  spec rest = others(start.surface.pointers, group)
  prove is_in_order(rest, @ids_issued)
  @surface.remove_all(group)
  @ties.untie_all(group)
  prove every i, pointer in @surface.pointers {
    @surface.labels()[i] == (rest[i].number, rest[i].layer) and pointer.sprite == rest[i].sprite
  }

  proof {
    removal_holds(start.surface.pointers, start.ties, @ties, root.number, group)
    filters_agree(start.surface.pointers, start.ties, root.number, group)
    same_stack(@surface.pointers, @ties, rest, start.ties)
  }
}

// Ties a pointer to a carrier, in place of any that it had, and moves it to the carrier's position
// plus `offset`. From then on it follows the carrier, and is drawn only while the carrier is.
pub fn Screen.tie(edit self, id: PointerId, carrier: PointerId, offset: Point)
    fails UnknownPointer | CircularTie {
  spec before = (old self).stack()
  claim if (old self).place_of(id) is some(at) and (old self).place_of(carrier) is not none {
    if (old self).is_in_group(id, carrier.number) {
      fails CircularTie
    } else {
      succeeds
        and @stack() == before.with_item_at(at, Floating {
          ..before[at],
          anchor: :tied(carrier.number, offset),
        })
    }
  } else {
    fails UnknownPointer
  }

  claim if succeeds { @has_kept_others(old self, id) } else { identical(self, old self) }

  index = @index_of(id)
  from = placement_of(@surface.pointers[@index_of(carrier)].sprite)
  link = Link { number: id.number, carrier: carrier.number, offset, is_shown: @setting(index) }
  if not @ties.tie(link) { fail CircularTie {} }
  to = link.follow(from)
  proof retying_leaves_the_rest(
    @surface.labels(),
    @surface.sprites(),
    old @ties,
    @ties,
    id.number,
    to,
  )
  place(edit @surface, @ties, index, to)
  proof only_one_changes(
    (old self).surface.pointers,
    (old self).ties,
    @surface.pointers,
    @ties,
    index,
  )
}

// Frees a pointer from its carrier, if it has one. It stays where it is, and keeps what it carries.
pub fn Screen.untie(edit self, id: PointerId) fails UnknownPointer {
  spec before = (old self).stack()
  claim match (old self).place_of(id) {
    some(at) => succeeds
      and (old self).position_at(at) is some(position)
      and @stack() == before.with_item_at(at, Floating { ..before[at], anchor: :at(position) })
      and @has_kept_others(old self, id)
    none => fails and identical(self, old self)
  }

  @move(id, @position(id))
}

// Returns a pointer's carrier and offset, or none if it isn't tied.
pub fn Screen.tie_of(self, id: PointerId) -> Tie? fails UnknownPointer {
  claim if @place_of(id) is some(at) {
    succeeds and match result {
      some(tie) => tie.carrier.screen_number == @number
        and @stack()[at].anchor == :tied(tie.carrier.number, tie.offset)
      none => @stack()[at].anchor is :at(_)
    }
  } else {
    fails
  }

  _ = @index_of(id)
  link = try @ties.link_of(id.number)
  Tie { carrier: PointerId { screen_number: @number, number: link.carrier }, offset: link.offset }
}

// Puts a pointer's hotspot at `position`, which may be off the screen, and takes along all that it
// carries. This unties it from its own carrier. A hidden one stays hidden.
pub fn Screen.move(edit self, id: PointerId, position: Point) fails UnknownPointer {
  spec before = (old self).stack()
  claim match (old self).place_of(id) {
    some(at) => succeeds
      and @stack() == before.with_item_at(at, Floating { ..before[at], anchor: :at(position) })
      and @has_kept_others(old self, id)
    none => fails and identical(self, old self)
  }

  index = @index_of(id)
  is_drawn = @setting(index)
  @ties.untie(id.number)
  to = Placement { position, is_drawn }
  proof retying_leaves_the_rest(
    @surface.labels(),
    @surface.sprites(),
    old @ties,
    @ties,
    id.number,
    to,
  )
  place(edit @surface, @ties, index, to)
  proof only_one_changes(
    (old self).surface.pointers,
    (old self).ties,
    @surface.pointers,
    @ties,
    index,
  )
}

// Changes just this pointer's look. The new shape's hotspot goes where the old one's was.
pub fn Screen.set_shape(edit self, id: PointerId, take shape: Shape) fails UnknownPointer {
  spec before = (old self).stack()
  claim match (old self).place_of(id) {
    some(at) => succeeds and @stack() == before.with_item_at(at, Floating { ..before[at], shape })
    none => fails and identical(self, old self)
  }

  index = @index_of(id)
  sprite = @surface.pointers[index].sprite
  reshaped = Sprite.new(shape, sprite.position, sprite.is_visible, @bounds)
  @surface.replace_sprite(index, reshaped)
  proof reshaping_holds(@surface.labels(), (old self).surface.sprites(), @surface.sprites(), @ties)
}

// Brings a pointer, and each one that it carries, to the top of its own layer. They keep their
// order among themselves.
pub fn Screen.raise(edit self, id: PointerId) fails UnknownPointer {
  spec before = (old self).stack()
  claim match (old self).place_of(id) {
    some(at) => succeeds
      and if @ties.is_carrier(id.number) {
        is_raised(before, @ties, id.number, @stack())
      } else {
        @has_on_top(before[at], before.without(at))
      }
    none => fails and identical(self, old self)
  }

  claim @ties == old @ties and is_permutation(@surface.pointers, old @surface.pointers)

  index = @index_of(id)
  if @ties.is_carrier(id.number) { return @raise_group(id) }
  @raise_alone(index)
}

fn Screen.raise_alone(edit self, index: Size) {
  require index < @surface.pointers.size
  spec start = old self
  spec before = start.stack()
  claim @surface.is_repaired_from(start.surface)
  claim @has_on_top(before[index], before.without(index))
  claim is_permutation(@surface.pointers, start.surface.pointers)

  top = @end_of(@surface.pointers[index].layer) - 1
  if index < top { @surface.restack(index, top) }
  proof {
    restack_raises(start.surface.pointers, @surface.pointers, @ties, index, top, @ids_issued)
    reordering_holds(start.surface.pointers, @surface.pointers, @ties)
  }

  prove @stack()[top] == before[index] and @stack().without(top) == before.without(index)
}

fn Screen.raise_group(edit self, root: PointerId) {
  spec start = old self
  claim @surface.is_repaired_from(start.surface)
  claim is_raised(start.stack(), @ties, root.number, @stack())
  claim is_permutation(@surface.pointers, start.surface.pointers)

  group = @ties.group(root.number)
  @surface.raise_all(group, @end_of(:drag_image))
  proof {
    lift_raises(start.surface.pointers, @surface.pointers, @ties, root.number, group, @ids_issued)
    reordering_holds(start.surface.pointers, @surface.pointers, @ties)
  }
}

pub fn Screen.hide(edit self, id: PointerId) fails UnknownPointer {
  spec before = (old self).stack()
  claim match (old self).place_of(id) {
    some(at) => succeeds
      and @stack() == before.with_item_at(at, Floating { ..before[at], is_visible: false })
      and @has_kept_others(old self, id)
    none => fails and identical(self, old self)
  }

  @set_visible(id, false)
}

pub fn Screen.show(edit self, id: PointerId) fails UnknownPointer {
  spec before = (old self).stack()
  claim match (old self).place_of(id) {
    some(at) => succeeds
      and @stack() == before.with_item_at(at, Floating { ..before[at], is_visible: true })
      and @has_kept_others(old self, id)
    none => fails and identical(self, old self)
  }

  @set_visible(id, true)
}

fn Screen.set_visible(edit self, id: PointerId, is_visible: Bool) {
  claim @surface.is_repaired_from((old self).surface)
  spec before = (old self).stack()
  claim match (old self).place_of(id) {
    some(at) => succeeds
      and @stack() == before.with_item_at(at, Floating { ..before[at], is_visible })
      and @has_kept_others(old self, id)
    none => fails and identical(self, old self)
  }

  index = @index_of(id)
  position = @surface.pointers[index].sprite.position
  is_drawn = is_visible and not has_hidden_carrier(@surface.pointers, @ties, id.number)
  proof links_are_kept(@surface.labels(), @surface.sprites(), @ties, id.number)
  @ties.set_shown(id.number, is_visible)
  to = Placement { position, is_drawn }
  proof retying_leaves_the_rest(
    @surface.labels(),
    @surface.sprites(),
    old @ties,
    @ties,
    id.number,
    to,
  )
  place(edit @surface, @ties, index, to)
  proof only_one_changes(
    (old self).surface.pointers,
    (old self).ties,
    @surface.pointers,
    @ties,
    index,
  )
}

// Returns where a pointer is on the screen, whether or not it's tied.
pub fn Screen.position(self, id: PointerId) -> Point fails UnknownPointer {
  claim if @place_of(id) is some(at) {
    succeeds
      and result == @position_at(at)
      and (@stack()[at].anchor is :tied(_, _) or @stack()[at].anchor == :at(result))
  } else {
    fails
  }

  @surface.pointers[@index_of(id)].sprite.position
}

// Returns a pointer's own setting. It's drawn only if its carrier is too.
pub fn Screen.is_visible(self, id: PointerId) -> Bool fails UnknownPointer {
  claim if @place_of(id) is some(at) {
    succeeds and result == @stack()[at].is_visible
  } else {
    fails
  }

  @setting(@index_of(id))
}

fn Screen.setting(self, index: Size) -> Bool {
  require index < @surface.pointers.size
  claim result == @stack()[index].is_visible

  pointer = @surface.pointers[index]
  @ties.link_of(pointer.number)?.is_shown else pointer.sprite.is_visible
}

fn Screen.index_of(self, id: PointerId) -> Size {
  claim if @place_of(id) is some(at) { succeeds and result == at } else { fails }
  claim if succeeds { result < @surface.pointers.size }

  if id.screen_number != @number { fail UnknownPointer {} }
  @surface.pointers.find_where(pointer => pointer.number == id.number) else fail UnknownPointer {}
}

// Returns the index just above a layer's top pointer.
fn Screen.end_of(self, layer: Layer) -> Size {
  claim result <= @surface.pointers.size
  claim every index, pointer in @surface.pointers {
    (index < result) == (layer == :pointer or pointer.layer == :drag_image)
  }

  proof drag_images_are_lowest(@surface.pointers, @ids_issued)
  match layer {
    :drag_image => @surface.pointers.count(pointer => pointer.layer == :drag_image)
    :pointer => @surface.pointers.size
  }
}
