// The calls that move, tie, hide and show pointers, and those that ask about that.
part of screen

// Puts a pointer's hotspot at `position`, which may be off the screen, and takes along all that it
// carries. This unties it from its own carrier. A hidden one stays hidden.
pub fn Screen.move(edit self, id: PointerId, position: Point) fails UnknownPointer {
  spec before = (old self).stack()
  claim match (old self).place_of(id) {
    some(at) => succeeds
      and @stack() == before.with_item_at(at, Floating { ..before[at], anchor: :at(position) })
      and @has_kept_others(old self, id)
    none => fails and identical(self, old self)
  }

  index = @index_of(id)
  is_drawn = @is_visible_at(index)
  @ties.untie(id.serial)
  place_group(edit @surface, index, Placement { position, is_drawn }, @ties, proof_only(old @ties))
}

// Returns where a pointer is on the screen, whether or not it's tied.
pub fn Screen.position(self, id: PointerId) -> Point fails UnknownPointer {
  claim if @place_of(id) is some(at) {
    succeeds
      and result == @position_at(at)
      and (@stack()[at].anchor is :tied(_, _) or @stack()[at].anchor == :at(result))
  } else {
    fails
  }

  @surface.pointers[@index_of(id)].sprite.position
}

// Ties a pointer to a carrier, in place of any that it had, and moves it to the carrier's position
// plus `offset`. From then on it follows the carrier, and is drawn only while the carrier is.
pub fn Screen.tie(edit self, id: PointerId, carrier: PointerId, offset: Point)
    fails UnknownPointer | CircularTie {
  spec before = (old self).stack()
  claim if (old self).place_of(id) is some(at) and (old self).place_of(carrier) is not none {
    if (old self).is_in_group(id, carrier.serial) {
      fails CircularTie
    } else {
      succeeds
        and @stack() == before.with_item_at(at, Floating {
          ..before[at],
          anchor: :tied(carrier.serial, offset),
        })
    }
  } else {
    fails UnknownPointer
  }

  claim if succeeds { @has_kept_others(old self, id) } else { identical(self, old self) }

  index = @index_of(id)
  from = placement_of(@surface.pointers[@index_of(carrier)].sprite)
  link = Link {
    serial: id.serial,
    carrier: carrier.serial,
    offset,
    is_visible: @is_visible_at(index),
  }

  if not @ties.tie(link) { fail CircularTie {} }
  place_group(edit @surface, index, link.follow(from), @ties, proof_only(old @ties))
}

// Frees a pointer from its carrier, if it has one. It stays where it is, and keeps what it carries.
pub fn Screen.untie(edit self, id: PointerId) fails UnknownPointer {
  spec before = (old self).stack()
  claim match (old self).place_of(id) {
    some(at) => succeeds
      and (old self).position_at(at) is some(position)
      and @stack() == before.with_item_at(at, Floating { ..before[at], anchor: :at(position) })
      and @has_kept_others(old self, id)
    none => fails and identical(self, old self)
  }

  @move(id, @position(id))
}

// Returns a pointer's carrier and offset, or none if it isn't tied.
pub fn Screen.tie_of(self, id: PointerId) -> Tie? fails UnknownPointer {
  claim if @place_of(id) is some(at) {
    succeeds and match result {
      some(tie) => tie.carrier.screen_number == @number
        and @stack()[at].anchor == :tied(tie.carrier.serial, tie.offset)
      none => @stack()[at].anchor is :at(_)
    }
  } else {
    fails
  }

  _ = @index_of(id)
  link = try @ties.link_of(id.serial)
  Tie { carrier: PointerId { screen_number: @number, serial: link.carrier }, offset: link.offset }
}

pub fn Screen.hide(edit self, id: PointerId) fails UnknownPointer {
  spec before = (old self).stack()
  claim match (old self).place_of(id) {
    some(at) => succeeds
      and @stack() == before.with_item_at(at, Floating { ..before[at], is_visible: false })
      and @has_kept_others(old self, id)
    none => fails and identical(self, old self)
  }

  @set_visible(id, false)
}

pub fn Screen.show(edit self, id: PointerId) fails UnknownPointer {
  spec before = (old self).stack()
  claim match (old self).place_of(id) {
    some(at) => succeeds
      and @stack() == before.with_item_at(at, Floating { ..before[at], is_visible: true })
      and @has_kept_others(old self, id)
    none => fails and identical(self, old self)
  }

  @set_visible(id, true)
}

fn Screen.set_visible(edit self, id: PointerId, is_visible: Bool) {
  claim @surface.is_repaired_from((old self).surface)
  spec before = (old self).stack()
  claim match (old self).place_of(id) {
    some(at) => succeeds
      and @stack() == before.with_item_at(at, Floating { ..before[at], is_visible })
      and @has_kept_others(old self, id)
    none => fails and identical(self, old self)
  }

  index = @index_of(id)
  position = @surface.pointers[index].sprite.position
  is_drawn = is_visible and not has_undrawn_carrier(@surface.pointers, @ties, id.serial)
  proof links_are_kept(@surface.labels(), @surface.sprites(), @ties, id.serial)
  @ties.set_visible(id.serial, is_visible)
  place_group(edit @surface, index, Placement { position, is_drawn }, @ties, proof_only(old @ties))
}

// Returns a pointer's own setting. It's drawn only if its carrier is too.
pub fn Screen.is_visible(self, id: PointerId) -> Bool fails UnknownPointer {
  claim if @place_of(id) is some(at) {
    succeeds and result == @stack()[at].is_visible
  } else {
    fails
  }

  @is_visible_at(@index_of(id))
}

// One that isn't tied is drawn just while it's visible, so its sprite has the answer.
fn Screen.is_visible_at(self, index: Size) -> Bool {
  require index < @surface.pointers.size
  claim result == @stack()[index].is_visible

  pointer = @surface.pointers[index]
  @ties.link_of(pointer.serial)?.is_visible else pointer.sprite.is_drawn
}
