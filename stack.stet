// The pointers as the application sees them. A Screen's claims use this, and it exists only in
// proofs.
import ./carry { are_distinct }
import ./geometry { Point }
import ./shape { Shape }
import ./surface { Layer, Pointer, labels_of, members, others, sprites_of }
import ./ties { Link, Ties, alone_unless_carrier, groups_follow_ties, is_in_group }

// All that the application has said about a pointer. `is_visible` is its own setting.
pub spec data Floating { number: Int, layer: Layer, shape: Shape, anchor: Anchor, is_visible: Bool }

// A pointer has a position of its own, or else a carrier's number and an offset.
pub spec type Anchor = at(Point) | tied(Int, Point)

pub spec fn stack_of(pointers: [Pointer], ties: Ties) -> [Floating] {
  pointers.map(pointer => floating(pointer, ties.link_of(pointer.number)))
}

pub spec fn floating(pointer: Pointer, link: Link?) -> Floating {
  Floating {
    number: pointer.number,
    layer: pointer.layer,
    shape: pointer.sprite.shape,
    anchor: if link is some(tie) {
      :tied(tie.carrier, tie.offset)
    } else {
      :at(pointer.sprite.position)
    },
    is_visible: if link is some(tie) { tie.is_shown } else { pointer.sprite.is_visible },
  }
}

// No two pointers have the same id, and no drag image is above a pointer.
pub spec fn is_in_order(pointers: [Pointer], ids_issued: Int) -> Bool {
  every j, upper in pointers {
    upper.number < ids_issued and every i in 0..j {
      spec lower = pointers[i]
      lower.number != upper.number and (lower.layer == :drag_image or upper.layer == :pointer)
    }
  }
}

// True if a group's members have gone to the top of their layers since `before`. They keep their
// order among themselves, and so do the others.
pub spec fn is_raised(before: [Floating], ties: Ties, root: Int, after: [Floating]) -> Bool {
  inside(after, ties, root) == inside(before, ties, root)
    and outside(after, ties, root) == outside(before, ties, root)
    and every j, upper in after {
      every i in 0..j {
        if after[i].layer == upper.layer and is_in_group(ties.links, root, after[i].number) {
          is_in_group(ties.links, root, upper.number)
        }
      }
    }
}

// The part of a stack that's in a group.
pub spec fn inside(stack: [Floating], ties: Ties, root: Int) -> [Floating] {
  stack.filter(each => is_in_group(ties.links, root, each.number))
}

// The rest of it.
pub spec fn outside(stack: [Floating], ties: Ties, root: Int) -> [Floating] {
  stack.filter(each => not is_in_group(ties.links, root, each.number))
}

pub proof fn same_stack(a: [Pointer], a_ties: Ties, b: [Pointer], b_ties: Ties) {
  require labels_of(a) == labels_of(b), sprites_of(a) == sprites_of(b)
  require every pointer in b {
    a_ties.link_of(pointer.number) == b_ties.link_of(pointer.number)
  }

  claim stack_of(a, a_ties) == stack_of(b, b_ties)
}

// The stack doesn't show that a group has followed its root, since the rest of it is tied.
pub proof fn only_one_changes(
  before: [Pointer],
  old_ties: Ties,
  after: [Pointer],
  ties: Ties,
  index: Int,
) {
  require 0 <= index < before.size,
    labels_of(after) == labels_of(before),
    are_distinct(labels_of(before))

  spec root = before[index].number

  require ties.has_set(old_ties, root, ties.link_of(root))
  require every i, sprite in sprites_of(after) {
    sprite.shape == sprites_of(before)[i].shape
      and (is_in_group(ties.links, root, labels_of(before)[i].0) or sprite == sprites_of(before)[i])
  }

  claim stack_of(after, ties)
    == stack_of(before, old_ties).with_item_at(index, floating(after[index], ties.link_of(root)))
  claim after[index].number == root and after[index].layer == before[index].layer

  groups_follow_ties(ties, root)
  prove every i in 0..before.size {
    labels_of(after)[i] == labels_of(before)[i]
      and after[i].number == before[i].number
      and after[i].layer == before[i].layer
  }

  prove every i in 0..before.size {
    i == index or stack_of(after, ties)[i] == stack_of(before, old_ties)[i]
  }
}

// Leaving out the group of one that carries nothing leaves out just that one.
pub proof fn alone_is_one_item(pointers: [Pointer], ties: Ties, at: Int) {
  require 0 <= at < pointers.size, not ties.is_carrier(pointers[at].number)
  require are_distinct(labels_of(pointers))

  spec stack = stack_of(pointers, ties)
  spec root = pointers[at].number
  claim outside(stack, ties, root) == stack.without(at)

  alone_unless_carrier(ties, root)
  prove every i, each in stack {
    labels_of(pointers)[i].0 == each.number
      and is_in_group(ties.links, root, each.number) == (i == at)
  }

  outside_drops_one(stack, ties, root, at)
}

proof fn outside_drops_one(stack: [Floating], ties: Ties, root: Int, at: Int) {
  require 0 <= at < stack.size
  require every i, each in stack { is_in_group(ties.links, root, each.number) == (i == at) }
  claim outside(stack, ties, root) == stack.without(at)
}

// It's the same to pick a group out of the stack as out of the pointers.
pub proof fn filters_agree(pointers: [Pointer], ties: Ties, root: Int, group: Set<Int>) {
  require every number: Int { group.has(number) == is_in_group(ties.links, root, number) }
  claim stack_of(members(pointers, group), ties) == inside(stack_of(pointers, ties), ties, root)
  claim stack_of(others(pointers, group), ties) == outside(stack_of(pointers, ties), ties, root)

  if pointers.size > 0 {
    filters_agree(pointers[..pointers.size - 1], ties, root, group)
  }
}
