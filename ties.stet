// Which pointers carry which, and where that puts them. Pointers go by their serials here.
import ./geometry { Point }

// A pointer's serial, as a lemma takes it. A plain Int there has no limit.
pub type Serial = Int where Int.min_value() <= it <= Int.max_value()

// Where a pointer is on the screen, and whether it's drawn there.
pub data Placement { position: Point, is_drawn: Bool }

// Ties a pointer to its carrier. Its own setting, `is_visible`, has to be kept here, because its
// sprite says only whether it's drawn.
pub data Link { serial: Int, carrier: Int, offset: Point, is_visible: Bool }

// Returns the placement that a tied pointer gets from its carrier's.
pub fn Link.follow(self, carrier: Placement) -> Placement {
  claim result.position.x == nearest_int(carrier.position.x + @offset.x)
  claim result.position.y == nearest_int(carrier.position.y + @offset.y)
  claim result.is_drawn == (@is_visible and carrier.is_drawn)

  x = carrier.position.x.saturating_add(@offset.x)
  y = carrier.position.y.saturating_add(@offset.y)
  Placement { position: Point { x, y }, is_drawn: @is_visible and carrier.is_drawn }
}

pub spec fn nearest_int(sum: Int) -> Int { min(max(sum, Int.min_value()), Int.max_value()) }

// A carrier's link comes before the links of those it carries. So nothing carries itself, and one
// pass finds a whole group, however deep it is.
pub type Ties { pub readonly links: List<Link> = [] }
  claim is_ordered(@links)

// No pointer has two links, and no link comes after that of a pointer that it carries.
spec fn is_ordered(links: [Link]) -> Bool {
  every j, later in links {
    later.carrier != later.serial and every i in 0..j {
      links[i].serial != later.serial and links[i].carrier != later.serial
    }
  }
}

// True if `serial` is `root`, or is tied to one that's in its group.
pub spec fn is_in_group(links: [Link], root: Int, serial: Int) -> Bool {
  last = links.last() else return serial == root
  earlier = links[..links.size - 1]
  is_in_group(earlier, root, serial)
    or (serial == last.serial and is_in_group(earlier, root, last.carrier))
}

// A group has its root, and any other pointer just if it has that one's carrier. It never has the
// root's own carrier.
pub proof fn groups_follow_ties(ties: Ties, root: Serial) {
  claim is_in_group(ties.links, root, root)
  claim every serial: Int {
    if serial != root {
      is_in_group(ties.links, root, serial)
        == (ties.link_of(serial) is some(link) and is_in_group(ties.links, root, link.carrier))
    }
  }

  claim if ties.link_of(root) is some(link) { not is_in_group(ties.links, root, link.carrier) }

  groups_follow_links(ties.links, root)
}

proof fn groups_follow_links(links: [Link], root: Serial) {
  require is_ordered(links)
  claim is_in_group(links, root, root)
  claim every link in links {
    is_in_group(links, root, link.carrier)
      == (link.serial != root and is_in_group(links, root, link.serial))
  }

  claim every serial: Int {
    if serial != root and is_in_group(links, root, serial) {
      links.any(link => link.serial == serial) and links.any(link => link.carrier == root)
    }
  }

  if links.size > 0 { groups_follow_links(links[..links.size - 1], root) }
}

// One that carries nothing is alone in its group.
pub proof fn alone_unless_carrier(ties: Ties, root: Serial) {
  claim ties.is_carrier(root)
    or every serial: Int { is_in_group(ties.links, root, serial) == (serial == root) }

  groups_follow_links(ties.links, root)
}

pub fn Ties.new() -> Ties {
  claim result.links.is_empty()

  Ties {}
}

pub fn Ties.link_of(self, serial: Int) -> Link? {
  claim if result is some(link) { link.serial == serial and @links.has(link) }
  claim every link in @links { link.serial != serial or result == link }

  @links[try @links.find_where(link => link.serial == serial)]
}

pub fn Ties.is_carrier(self, serial: Int) -> Bool { @links.any(link => link.carrier == serial) }

// Returns `root`, and all that it carries, directly or not.
pub fn Ties.group(self, root: Int) -> Set<Int> {
  claim every serial: Int { result.has(serial) == is_in_group(@links, root, serial) }

  var group = Set<Int>()
  group.add(root)
  for link in @links {
    if group.has(link.carrier) { group.add(link.serial) }
  }

  group
}

// Returns where each member of a group goes when its root is given a placement.
pub fn Ties.placements(self, root: Int, placement: Placement) -> Map<Int, Placement> {
  claim @are_placements(result, root, placement)

  var placements = Map<Int, Placement>()
  placements[root] = placement
  for done, link in @links {
    invariant every serial: Int {
      placements.has(serial) == is_in_group(@links[..done], root, serial)
    }

    invariant placements.get(root) == placement
    invariant every earlier in @links[..done] {
      if placements.get(earlier.carrier) is some(carrier) {
        placements.get(earlier.serial) == earlier.follow(carrier)
      }
    }

    proof groups_follow_links(@links[..done], root)
    if placements.get(link.carrier) is some(carrier) {
      placements[link.serial] = link.follow(carrier)
    }
  }

  placements
}

// True if a group's root has `placement`, and each other member has what its carrier gives it.
pub spec fn Ties.are_placements(
  self,
  placements: Map<Int, Placement>,
  root: Int,
  placement: Placement,
) -> Bool {
  (every serial: Int { placements.has(serial) == is_in_group(@links, root, serial) })
    and placements.get(root) == placement
    and every link in @links {
      if placements.get(link.carrier) is some(carrier) {
        placements.get(link.serial) == link.follow(carrier)
      }
    }
}

// True if it's as it was `before`, except that one pointer now has this link, or none.
pub spec fn Ties.has_set(self, before: Ties, serial: Int, link: Link?) -> Bool {
  every each: Int {
    @link_of(each) == if each == serial { link } else { before.link_of(each) }
  }
}

// Adds the link of a new pointer.
pub fn Ties.add(edit self, link: Link) {
  proved require link.carrier != link.serial,
    @link_of(link.serial) is none,
    not @is_carrier(link.serial)
  claim @has_set(old self, link.serial, link)

  @links.push(link)
}

// Adds a link, in place of any that the pointer had. If the carrier is in the pointer's own group,
// this returns false and changes nothing.
pub fn Ties.tie(edit self, link: Link) -> Bool {
  claim result == not is_in_group(old @links, link.serial, link.carrier)
  claim if result { @has_set(old self, link.serial, link) } else { identical(self, old self) }

  group = @group(link.serial)
  if group.has(link.carrier) { return false }
  proof groups_follow_links(@links, link.serial)

  // The group goes last, since its new carrier's link may be anywhere.
  outside = @links.filter(other => not group.has(other.serial))
  carried = @links.filter(other => group.has(other.carrier))
  prove is_ordered(outside) and is_ordered(carried)
  @links = outside + [link] + carried
  true
}

pub fn Ties.untie(edit self, serial: Int) {
  claim @has_set(old self, serial, none)

  @links.retain(link => link.serial != serial)
}

// Forgets the links of some pointers that are being removed.
pub fn Ties.untie_all(edit self, serials: Set<Int>) {
  claim every each: Int {
    @link_of(each) == if serials.has(each) { none } else { (old self).link_of(each) }
  }

  @links.retain(link => not serials.has(link.serial))
}

// Changes a tied pointer's own setting.
pub fn Ties.set_visible(edit self, serial: Int, is_visible: Bool) {
  claim @has_set(old self, serial, (old self).link_of(serial)
    .map(link => Link { ..link, is_visible }))

  at = @links.find_where(link => link.serial == serial) else return
  @links[at].is_visible = is_visible
}
