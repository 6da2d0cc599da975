// The pointers as the application sees them. A Screen's claims use this, and it exists only in
// proofs.
import ../geometry { Point }
import ../group_placement { placement_of }
import ../shape { Shape }
import ../surface {
  Layer, Pointer, has_drag_images, is_lifted, labels_of, members, others, sprites_of,
}
import ../ties {
  Link, Serial, Placement, Ties, alone_unless_carrier, groups_follow_ties, is_in_group,
}
import ./group_rules { are_distinct }

// All that the application has said about a pointer. `is_visible` is its own setting.
pub spec data Floating { serial: Int, layer: Layer, shape: Shape, anchor: Anchor, is_visible: Bool }

// A pointer has a position of its own, or else a carrier's serial and an offset.
pub spec type Anchor = at(Point) | tied(Int, Point)

pub spec fn stack_of(pointers: [Pointer], ties: Ties) -> [Floating] {
  pointers.map(pointer => entry_of(pointer, ties))
}

pub spec fn entry_of(pointer: Pointer, ties: Ties) -> Floating {
  sprite = pointer.sprite
  floating(
    pointer.serial,
    pointer.layer,
    sprite.shape,
    placement_of(sprite),
    ties.link_of(pointer.serial),
  )
}

pub spec fn floating(
  serial: Int,
  layer: Layer,
  shape: Shape,
  placement: Placement,
  link: Link?,
) -> Floating {
  match link {
    some(tie) => Floating {
      serial,
      layer,
      shape,
      anchor: :tied(tie.carrier, tie.offset),
      is_visible: tie.is_visible,
    }
    none => Floating {
      serial,
      layer,
      shape,
      anchor: :at(placement.position),
      is_visible: placement.is_drawn,
    }
  }
}

// No two pointers have the same id, and no drag image is above a pointer.
pub spec fn is_in_order(pointers: [Pointer], ids_issued: Int) -> Bool {
  every j, upper in pointers {
    upper.serial < ids_issued and every i in 0..j {
      spec lower = pointers[i]
      lower.serial != upper.serial and (lower.layer == :drag_image or upper.layer == :pointer)
    }
  }
}

// True if a group's members have gone to the top of their layers since `before`. They keep their
// order among themselves, and so do the others.
pub spec fn is_raised(before: [Floating], ties: Ties, root: Int, after: [Floating]) -> Bool {
  inside(after, ties, root) == inside(before, ties, root)
    and outside(after, ties, root) == outside(before, ties, root)
    and every j, upper in after {
      every i in 0..j {
        if after[i].layer == upper.layer and is_in_group(ties.links, root, after[i].serial) {
          is_in_group(ties.links, root, upper.serial)
        }
      }
    }
}

// The part of a stack that's in a group.
pub spec fn inside(stack: [Floating], ties: Ties, root: Int) -> [Floating] {
  stack.filter(each => is_in_group(ties.links, root, each.serial))
}

// The rest of it.
pub spec fn outside(stack: [Floating], ties: Ties, root: Int) -> [Floating] {
  stack.filter(each => not is_in_group(ties.links, root, each.serial))
}

pub proof fn drag_images_are_lowest(pointers: [Pointer], ids_issued: Int) {
  require is_in_order(pointers, ids_issued)
  claim has_drag_images(pointers, pointers.count(pointer => pointer.layer == :drag_image))

  if pointers.size > 0 {
    drag_images_are_lowest(pointers[..pointers.size - 1], ids_issued)
  }
}

pub proof fn insertion_keeps_order(
  before: [Pointer],
  after: [Pointer],
  index: Int,
  serial: Serial,
) {
  require 0 <= index < after.size, is_in_order(before, serial)
  require labels_of(after).without(index) == labels_of(before), after[index].serial == serial
  require every i, pointer in before {
    (i < index) == (after[index].layer == :pointer or pointer.layer == :drag_image)
  }

  claim is_in_order(after, serial + 1) and are_distinct(labels_of(after))
  claim every above in after[index + 1..] { above.layer != after[index].layer }

  prove every i in 0..after.size {
    i == index or labels_of(after)[i] == labels_of(before)[if i < index { i } else { i - 1 }]
  }
}

pub proof fn one_more_in_stack(
  fewer: [Pointer],
  fewer_ties: Ties,
  more: [Pointer],
  ties: Ties,
  index: Int,
) {
  require 0 <= index < more.size,
    are_distinct(labels_of(more)),
    fewer_ties.has_set(ties, more[index].serial, none)
  require labels_of(more).without(index) == labels_of(fewer),
    sprites_of(more).without(index) == sprites_of(fewer)
  claim stack_of(more, ties).without(index) == stack_of(fewer, fewer_ties)

  same_stack(fewer, fewer_ties, more.without(index), ties)
}

pub proof fn same_stack(a: [Pointer], a_ties: Ties, b: [Pointer], b_ties: Ties) {
  require labels_of(a) == labels_of(b), sprites_of(a) == sprites_of(b)
  require every pointer in b {
    a_ties.link_of(pointer.serial) == b_ties.link_of(pointer.serial)
  }

  claim stack_of(a, a_ties) == stack_of(b, b_ties)
}

// The stack doesn't show that a group has followed its root, since the rest of it is tied.
pub proof fn only_one_changes(
  before: [Pointer],
  old_ties: Ties,
  after: [Pointer],
  ties: Ties,
  index: Int,
) {
  require 0 <= index < before.size,
    labels_of(after) == labels_of(before),
    are_distinct(labels_of(before))

  spec root = before[index].serial

  require ties.has_set(old_ties, root, ties.link_of(root))
  require every i, sprite in sprites_of(after) {
    sprite.shape == sprites_of(before)[i].shape
      and (is_in_group(ties.links, root, labels_of(before)[i].serial)
        or sprite == sprites_of(before)[i])
  }

  claim stack_of(after, ties)
    == stack_of(before, old_ties).with_item_at(index, entry_of(after[index], ties))
  claim after[index].serial == root and after[index].layer == before[index].layer

  groups_follow_ties(ties, root)
}

// Leaving out the group of one that carries nothing leaves out just that one.
pub proof fn alone_is_one_item(pointers: [Pointer], ties: Ties, at: Int) {
  require 0 <= at < pointers.size, not ties.is_carrier(pointers[at].serial)
  require are_distinct(labels_of(pointers))

  spec stack = stack_of(pointers, ties)
  spec root = pointers[at].serial
  claim outside(stack, ties, root) == stack.without(at)

  alone_unless_carrier(ties, root)
  prove every i, each in stack {
    labels_of(pointers)[i].serial == each.serial
      and is_in_group(ties.links, root, each.serial) == (i == at)
  }
}

// It's the same to pick a group out of the stack as out of the pointers.
pub proof fn filters_agree(pointers: [Pointer], ties: Ties, root: Serial, group: Set<Int>) {
  require every serial: Int { group.has(serial) == is_in_group(ties.links, root, serial) }
  claim stack_of(members(pointers, group), ties) == inside(stack_of(pointers, ties), ties, root)
  claim stack_of(others(pointers, group), ties) == outside(stack_of(pointers, ties), ties, root)

  if pointers.size > 0 {
    filters_agree(pointers[..pointers.size - 1], ties, root, group)
  }
}

// Moving a pointer to the top of its layer, at `top`, keeps the pointers in order.
pub proof fn restack_raises(
  before: [Pointer],
  after: [Pointer],
  ties: Ties,
  index: Int,
  top: Int,
  ids_issued: Int,
) {
  require 0 <= index <= top < before.size,
    after.size == before.size,
    is_in_order(before, ids_issued)
  require after[top] == before[index], after.without(top) == before.without(index)
  require every i, pointer in before {
    (i <= top) == (before[index].layer == :pointer or pointer.layer == :drag_image)
  }

  claim is_in_order(after, ids_issued)
  claim stack_of(after, ties).without(top) == stack_of(before, ties).without(index)
  claim every above in stack_of(after, ties)[top + 1..] { above.layer != before[index].layer }
  claim every i in 0..after.size {
    after[i] == before[if i == top { index } else if index <= i < top { i + 1 } else { i }]
  }
}

pub proof fn lift_raises(
  before: [Pointer],
  after: [Pointer],
  ties: Ties,
  root: Serial,
  group: Set<Int>,
  ids_issued: Int,
) {
  require is_in_order(before, ids_issued), is_lifted(before, group, after)
  require every serial: Int { group.has(serial) == is_in_group(ties.links, root, serial) }
  claim is_in_order(after, ids_issued)
  claim is_raised(stack_of(before, ties), ties, root, stack_of(after, ties))

  permutation_distinct(after, before, pointer => pointer.serial)
  filters_agree(before, ties, root, group)
  filters_agree(after, ties, root, group)
}
