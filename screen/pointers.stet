// The calls that add, remove, reshape and raise pointers.
part of screen

// Shows a new pointer or drag image at the top of its layer, with its hotspot at `position`.
pub fn Screen.add(
  edit self,
  take shape: Shape,
  position: Point,
  layer: Layer = :pointer,
) -> PointerId {
  claim result.screen_number == @number
  claim result.serial == old @ids_issued and @ids_issued == result.serial + 1
  claim @has_on_top(
    Floating { serial: result.serial, layer, shape, anchor: :at(position), is_visible: true },
    (old self).stack(),
  )

  @insert(shape, layer, Placement { position, is_drawn: true }, none)
}

// Adds a new pointer or drag image that's already tied, so that it never appears anywhere else.
pub fn Screen.add_tied(
  edit self,
  take shape: Shape,
  carrier: PointerId,
  offset: Point,
  layer: Layer = :pointer,
) -> PointerId fails UnknownPointer {
  claim if (old self).place_of(carrier) is none {
    fails and identical(self, old self)
  } else {
    succeeds
  }

  claim if succeeds {
    result.screen_number == @number
      and result.serial == old @ids_issued
      and @ids_issued == result.serial + 1
  }

  claim if succeeds {
    @has_on_top(
      Floating {
        serial: result.serial,
        layer,
        shape,
        anchor: :tied(carrier.serial, offset),
        is_visible: true,
      },
      (old self).stack(),
    )
  }

  from = placement_of(@surface.pointers[@index_of(carrier)].sprite)
  link = Link { serial: @ids_issued, carrier: carrier.serial, offset, is_visible: true }
  @insert(shape, layer, link.follow(from), link)
}

// Gives the next id to a new pointer, at the top of its layer.
fn Screen.insert(
  edit self,
  take shape: Shape,
  layer: Layer,
  to: Placement,
  link: Link?,
) -> PointerId {
  spec start = old self
  proved require if link is some(tie) {
    tie.serial == @ids_issued and is_given(@surface.labels(), @surface.sprites(), link, to)
  }

  claim @surface.is_repaired_from(start.surface)
  claim result.screen_number == @number
  claim result.serial == start.ids_issued and @ids_issued == result.serial + 1
  claim @has_on_top(floating(result.serial, layer, shape, to, link), start.stack())

  serial = @ids_issued
  proof new_serials_are_free(@surface.labels(), @surface.sprites(), @ties, serial)
  index = @end_of(layer)
  @ids_issued = serial.checked_add(1) else ids_ran_out()
  @surface.insert(index, serial, layer, Sprite.new(shape, to.position, to.is_drawn, @bounds))
  if link is some(tie) { @ties.add(tie) }
  prove @surface.labels().without(index) == start.surface.labels()
    and @surface.sprites().without(index) == start.surface.sprites()
  proof {
    insertion_keeps_order(start.surface.pointers, @surface.pointers, index, serial)
    one_more_holds(@surface.labels(), @surface.sprites(), @ties, start.ties, index)
    one_more_in_stack(start.surface.pointers, start.ties, @surface.pointers, @ties, index)
  }

  PointerId { screen_number: @number, serial }
}

internal fn ids_ran_out() -> never { panic("the screen has used all of its ids") }

// Removes a pointer and all that it carries. Its own carrier stays.
pub fn Screen.remove(edit self, id: PointerId) fails UnknownPointer {
  spec before = (old self).stack()
  claim match (old self).place_of(id) {
    some(_) => succeeds and @stack() == outside(before, old @ties, id.serial)
    none => fails and identical(self, old self)
  }

  claim @place_of(id) is none

  index = @index_of(id)
  proof groups_follow_ties(@ties, id.serial)
  if @ties.is_carrier(id.serial) { return @remove_group(id) }
  @remove_one(index)
  proof alone_is_one_item((old self).surface.pointers, old @ties, index)
}

fn Screen.remove_one(edit self, index: Size) {
  require index < @surface.pointers.size
  proved require not @ties.is_carrier(@surface.pointers[index].serial)
  spec start = old self
  claim @surface.is_repaired_from(start.surface)
  claim @stack() == start.stack().without(index)

  @ties.untie(@surface.pointers[index].serial)
  @surface.remove_one(index)
  proof {
    one_more_holds(start.surface.labels(), start.surface.sprites(), start.ties, @ties, index)
    one_more_in_stack(@surface.pointers, @ties, start.surface.pointers, start.ties, index)
  }
}

fn Screen.remove_group(edit self, root: PointerId) {
  spec start = old self
  claim @surface.is_repaired_from(start.surface)
  claim @stack() == outside(start.stack(), start.ties, root.serial)

  group = @ties.group(root.serial)
  spec rest = others(start.surface.pointers, group)
  prove is_in_order(rest, @ids_issued)
  @surface.remove_group(group)
  @ties.untie_all(group)
  prove every i, pointer in @surface.pointers {
    @surface.labels()[i] == labels_of(rest)[i] and pointer.sprite == rest[i].sprite
  }

  proof {
    removal_holds(start.surface.pointers, start.ties, @ties, root.serial, group)
    filters_agree(start.surface.pointers, start.ties, root.serial, group)
    same_stack(@surface.pointers, @ties, rest, start.ties)
  }
}

// Changes just this pointer's look. The new shape's hotspot goes where the old one's was.
pub fn Screen.set_shape(edit self, id: PointerId, take shape: Shape) fails UnknownPointer {
  spec before = (old self).stack()
  claim match (old self).place_of(id) {
    some(at) => succeeds and @stack() == before.with_item_at(at, Floating { ..before[at], shape })
    none => fails and identical(self, old self)
  }

  index = @index_of(id)
  sprite = @surface.pointers[index].sprite
  reshaped = Sprite.new(shape, sprite.position, sprite.is_drawn, @bounds)
  @surface.replace_one(index, reshaped)
  proof reshaping_holds(@surface.labels(), (old self).surface.sprites(), @surface.sprites(), @ties)
}

// Brings a pointer, and each one that it carries, to the top of its own layer. They keep their
// order among themselves.
pub fn Screen.raise(edit self, id: PointerId) fails UnknownPointer {
  spec before = (old self).stack()
  claim match (old self).place_of(id) {
    some(at) => succeeds
      and if @ties.is_carrier(id.serial) {
        is_raised(before, @ties, id.serial, @stack())
      } else {
        @has_on_top(before[at], before.without(at))
      }
    none => fails and identical(self, old self)
  }

  claim @ties == old @ties and is_permutation(@surface.pointers, old @surface.pointers)

  index = @index_of(id)
  if @ties.is_carrier(id.serial) { return @raise_group(id) }
  @raise_one(index)
}

fn Screen.raise_one(edit self, index: Size) {
  require index < @surface.pointers.size
  spec start = old self
  spec before = start.stack()
  claim @surface.is_repaired_from(start.surface)
  claim @has_on_top(before[index], before.without(index))
  claim is_permutation(@surface.pointers, start.surface.pointers)

  top = @end_of(@surface.pointers[index].layer) - 1
  if index < top { @surface.restack(index, top) }
  proof {
    restack_raises(start.surface.pointers, @surface.pointers, @ties, index, top, @ids_issued)
    reordering_holds(start.surface.pointers, @surface.pointers, @ties)
  }

  prove @stack()[top] == before[index] and @stack().without(top) == before.without(index)
}

fn Screen.raise_group(edit self, root: PointerId) {
  spec start = old self
  claim @surface.is_repaired_from(start.surface)
  claim is_raised(start.stack(), @ties, root.serial, @stack())
  claim is_permutation(@surface.pointers, start.surface.pointers)

  group = @ties.group(root.serial)
  @surface.raise_group(group, @end_of(:drag_image))
  proof {
    lift_raises(start.surface.pointers, @surface.pointers, @ties, root.serial, group, @ids_issued)
    reordering_holds(start.surface.pointers, @surface.pointers, @ties)
  }
}

// Returns the index just above a layer's top pointer.
fn Screen.end_of(self, layer: Layer) -> Size {
  claim result <= @surface.pointers.size
  claim every index, pointer in @surface.pointers {
    (index < result) == (layer == :pointer or pointer.layer == :drag_image)
  }

  proof drag_images_are_lowest(@surface.pointers, @ids_issued)
  match layer {
    :drag_image => @surface.pointers.count(pointer => pointer.layer == :drag_image)
    :pointer => @surface.pointers.size
  }
}
