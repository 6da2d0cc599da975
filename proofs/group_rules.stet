// What it means for groups to hold together, and why each kind of change keeps them so. It exists
// only in proofs. None of it is generic, so a user's release doesn't prove it for each display.
import ../group_placement { placement_of }
import ../sprite { Sprite }
import ../surface { Label, Pointer, labels_of, others, sprites_of }
import ../ties { Link, Serial, Placement, Ties, groups_follow_ties, is_in_group }

// The placement of the pointer that has a serial, or none if no pointer has it.
pub spec fn placement_in(labels: [Label], sprites: [Sprite], serial: Int) -> Placement? {
  opaque
  at = try labels.find_where(label => label.serial == serial)
  placement_of(try sprites.get(at))
}

// True if the pointer isn't tied, or else it and its carrier are both there, and it has the
// placement that its carrier gives it.
spec fn follows_its_tie(labels: [Label], sprites: [Sprite], ties: Ties, serial: Int) -> Bool {
  link = ties.link_of(serial) else return true
  placement_in(labels, sprites, link.carrier) is some(carrier)
    and placement_in(labels, sprites, serial) == link.follow(carrier)
}

pub spec fn holds_together(labels: [Label], sprites: [Sprite], ties: Ties) -> Bool {
  opaque
  every serial: Int { follows_its_tie(labels, sprites, ties, serial) }
}

// True if only `root` may be out of place, and its tie, if it has one, gives it the placement `to`.
pub spec fn is_ready(
  labels: [Label],
  sprites: [Sprite],
  ties: Ties,
  root: Int,
  to: Placement,
) -> Bool {
  opaque
  (every serial: Int {
    serial == root or follows_its_tie(labels, sprites, ties, serial)
  })
    and if ties.link_of(root) is some(link) {
      placement_in(labels, sprites, link.carrier) is some(carrier) and to == link.follow(carrier)
    } else {
      true
    }
}

pub spec fn are_distinct(labels: [Label]) -> Bool {
  every j, upper in labels {
    every i in 0..j { labels[i].serial != upper.serial }
  }
}

pub proof fn serials_find_sprites(labels: [Label], sprites: [Sprite]) {
  require labels.size == sprites.size, are_distinct(labels)
  claim every i, label in labels {
    placement_in(labels, sprites, label.serial) == placement_of(sprites[i])
  }

  claim every serial: Int {
    placement_in(labels, sprites, serial) is none
      or any i in 0..labels.size { labels[i].serial == serial }
  }
}

// Both ends of a link are there, and the one that's tied has the placement that it gives.
pub proof fn links_are_kept(labels: [Label], sprites: [Sprite], ties: Ties, serial: Serial) {
  require labels.size == sprites.size, are_distinct(labels), holds_together(labels, sprites, ties)
  claim if ties.link_of(serial) is some(link) {
    any i in 0..labels.size {
      labels[i].serial == serial and any j in 0..labels.size {
        labels[j].serial == link.carrier
          and placement_of(sprites[i]) == link.follow(placement_of(sprites[j]))
      }
    }
  }
}

pub proof fn new_serials_are_free(labels: [Label], sprites: [Sprite], ties: Ties, serial: Serial) {
  require labels.size == sprites.size, are_distinct(labels), holds_together(labels, sprites, ties)
  require every label in labels { label.serial != serial }
  claim ties.link_of(serial) is none and not ties.is_carrier(serial)

  prove every link in ties.links { follows_its_tie(labels, sprites, ties, link.serial) }
}

// True if there's no link, or else its carrier is there and it gives the placement `to`.
pub spec fn is_given(labels: [Label], sprites: [Sprite], link: Link?, to: Placement) -> Bool {
  tie = link else return true
  any j in 0..min(labels.size, sprites.size) {
    labels[j].serial == tie.carrier and to == tie.follow(placement_of(sprites[j]))
  }
}

// When one pointer's link changes, only that pointer is out of place.
pub proof fn retying_leaves_the_rest(
  labels: [Label],
  sprites: [Sprite],
  before: Ties,
  ties: Ties,
  root: Serial,
  to: Placement,
) {
  require labels.size == sprites.size, are_distinct(labels), holds_together(labels, sprites, before)
  require ties.has_set(before, root, ties.link_of(root)),
    is_given(labels, sprites, ties.link_of(root), to)
  claim is_ready(labels, sprites, ties, root, to)
}

// One pointer may be placed by itself if it carries nothing, or stays as it is.
pub proof fn one_follows(
  labels: [Label],
  before: [Sprite],
  after: [Sprite],
  ties: Ties,
  index: Int,
) {
  require 0 <= index < labels.size,
    labels.size == before.size,
    after.size == before.size,
    are_distinct(labels)

  spec root = labels[index].serial
  spec to = placement_of(after[index])

  require is_ready(labels, before, ties, root, to),
    after == before.with_item_at(index, after[index])
  require to == placement_of(before[index]) or not ties.is_carrier(root)

  claim holds_together(labels, after, ties) and is_in_group(ties.links, root, root)

  // Only the root has moved.
  prove every serial: Int {
    placement_in(labels, after, serial)
      == if serial == root { to } else { placement_in(labels, before, serial) }
  }
}

pub proof fn group_follows(
  labels: [Label],
  before: [Sprite],
  after: [Sprite],
  ties: Ties,
  root: Serial,
  to: Placement,
  placements: Map<Int, Placement>,
) {
  require labels.size == before.size, after.size == before.size, are_distinct(labels)
  require is_ready(labels, before, ties, root, to), labels.any(label => label.serial == root)
  require ties.are_placements(placements, root, to)
  require every i, label in labels {
    placement_of(after[i]) == (placements.get(label.serial) else placement_of(before[i]))
  }

  claim holds_together(labels, after, ties)

  groups_follow_ties(ties, root)

  // Each member has its new placement, and the rest have their old ones.
  prove every serial: Int {
    placement_in(labels, after, serial)
      == if placement_in(labels, before, serial) is some(was) {
        placements.get(serial) else was
      } else {
        none
      }
  }
}

pub proof fn reshaping_holds(labels: [Label], before: [Sprite], after: [Sprite], ties: Ties) {
  require labels.size == before.size,
    after.size == before.size,
    are_distinct(labels),
    holds_together(labels, before, ties)
  require every i in 0..before.size { placement_of(after[i]) == placement_of(before[i]) }
  claim holds_together(labels, after, ties)

  // Nothing has moved.
  prove every serial: Int {
    placement_in(labels, after, serial) == placement_in(labels, before, serial)
  }
}

// The pointer at `index` may come or go, along with its link, if it carries nothing.
pub proof fn one_more_holds(
  labels: [Label],
  sprites: [Sprite],
  ties: Ties,
  fewer_ties: Ties,
  index: Int,
) {
  require 0 <= index < labels.size, labels.size == sprites.size, are_distinct(labels)

  spec extra = labels[index].serial
  spec fewer_labels = labels.without(index)
  spec fewer_sprites = sprites.without(index)

  require fewer_ties.has_set(ties, extra, none), not fewer_ties.is_carrier(extra)

  claim if holds_together(labels, sprites, ties) {
    holds_together(fewer_labels, fewer_sprites, fewer_ties)
  }

  claim if holds_together(fewer_labels, fewer_sprites, fewer_ties)
      and is_given(fewer_labels, fewer_sprites, ties.link_of(extra), placement_of(sprites[index])) {
    holds_together(labels, sprites, ties)
  }

  prove every serial: Int {
    placement_in(fewer_labels, fewer_sprites, serial)
      == if serial == extra { none } else { placement_in(labels, sprites, serial) }
  }
}

pub proof fn removal_holds(
  pointers: [Pointer],
  before: Ties,
  ties: Ties,
  root: Serial,
  group: Set<Int>,
) {
  require are_distinct(labels_of(pointers)),
    holds_together(labels_of(pointers), sprites_of(pointers), before)
  require every serial: Int {
    group.has(serial) == is_in_group(before.links, root, serial)
      and ties.link_of(serial) == if group.has(serial) { none } else { before.link_of(serial) }
  }

  spec rest = others(pointers, group)
  claim holds_together(labels_of(rest), sprites_of(rest), ties)

  groups_follow_ties(before, root)
  serials_find_sprites(labels_of(pointers), sprites_of(pointers))
  serials_find_sprites(labels_of(rest), sprites_of(rest))
  prove every serial: Int {
    group.has(serial)
      or placement_in(labels_of(rest), sprites_of(rest), serial)
        == placement_in(labels_of(pointers), sprites_of(pointers), serial)
  }
}

pub proof fn reordering_holds(before: [Pointer], after: [Pointer], ties: Ties) {
  require are_distinct(labels_of(before)), is_permutation(after, before)
  require holds_together(labels_of(before), sprites_of(before), ties)
  claim are_distinct(labels_of(after)) and holds_together(labels_of(after), sprites_of(after), ties)

  permutation_distinct(after, before, pointer => pointer.serial)
  serials_find_sprites(labels_of(before), sprites_of(before))
  serials_find_sprites(labels_of(after), sprites_of(after))
  prove every serial: Int {
    placement_in(labels_of(after), sprites_of(after), serial)
      == placement_in(labels_of(before), sprites_of(before), serial)
  }
}
