// Which pointers carry which, and where that puts them. Pointers go by their numbers here.
import ./geometry { Point }

// A pointer's number, as a lemma takes it. A plain Int there has no limit.
pub type Number = Int where Int.min_value() <= it <= Int.max_value()

// Where a pointer is on the screen, and whether it's drawn there.
pub data Placement { position: Point, is_drawn: Bool }

// Ties a pointer to its carrier. Its own setting, `is_visible`, has to be kept here, because its
// sprite says only whether it's drawn.
pub data Link { number: Int, carrier: Int, offset: Point, is_visible: Bool }

// Returns the placement that a tied pointer gets from its carrier's.
pub fn Link.follow(self, carrier: Placement) -> Placement {
  claim result.position.x == nearest_int(carrier.position.x + @offset.x)
  claim result.position.y == nearest_int(carrier.position.y + @offset.y)
  claim result.is_drawn == (@is_visible and carrier.is_drawn)

  x = carrier.position.x.saturating_add(@offset.x)
  y = carrier.position.y.saturating_add(@offset.y)
  Placement { position: Point { x, y }, is_drawn: @is_visible and carrier.is_drawn }
}

pub spec fn nearest_int(sum: Int) -> Int { min(max(sum, Int.min_value()), Int.max_value()) }

// A carrier's link comes before the links of those it carries. So nothing carries itself, and one
// pass finds a whole group, however deep it is.
pub type Ties { pub readonly links: List<Link> = [] }
  claim is_ordered(@links)

// No pointer has two links, and no link comes after that of a pointer that it carries.
spec fn is_ordered(links: [Link]) -> Bool {
  every j, later in links {
    later.carrier != later.number and every i in 0..j {
      links[i].number != later.number and links[i].carrier != later.number
    }
  }
}

// True if `number` is `root`, or is tied to one that's in its group.
pub spec fn is_in_group(links: [Link], root: Int, number: Int) -> Bool {
  last = links.last() else return number == root
  earlier = links[..links.size - 1]
  is_in_group(earlier, root, number)
    or (number == last.number and is_in_group(earlier, root, last.carrier))
}

// A group has its root, and any other pointer just if it has that one's carrier. It never has the
// root's own carrier.
pub proof fn groups_follow_ties(ties: Ties, root: Number) {
  claim is_in_group(ties.links, root, root)
  claim every number: Int {
    if number != root {
      is_in_group(ties.links, root, number)
        == (ties.link_of(number) is some(link) and is_in_group(ties.links, root, link.carrier))
    }
  }

  claim if ties.link_of(root) is some(link) { not is_in_group(ties.links, root, link.carrier) }

  groups_follow_links(ties.links, root)
}

proof fn groups_follow_links(links: [Link], root: Number) {
  require is_ordered(links)
  claim is_in_group(links, root, root)
  claim every link in links {
    is_in_group(links, root, link.carrier)
      == (link.number != root and is_in_group(links, root, link.number))
  }

  claim every number: Int {
    if number != root and is_in_group(links, root, number) {
      links.any(link => link.number == number) and links.any(link => link.carrier == root)
    }
  }

  if links.size > 0 { groups_follow_links(links[..links.size - 1], root) }
}

// One that carries nothing is alone in its group.
pub proof fn alone_unless_carrier(ties: Ties, root: Number) {
  claim ties.is_carrier(root)
    or every number: Int { is_in_group(ties.links, root, number) == (number == root) }

  groups_follow_links(ties.links, root)
}

pub fn Ties.new() -> Ties {
  claim result.links.is_empty()

  Ties {}
}

pub fn Ties.link_of(self, number: Int) -> Link? {
  claim if result is some(link) { link.number == number and @links.has(link) }
  claim every link in @links { link.number != number or result == link }

  @links[try @links.find_where(link => link.number == number)]
}

pub fn Ties.is_carrier(self, number: Int) -> Bool { @links.any(link => link.carrier == number) }

// Returns `root`, and all that it carries, directly or not.
pub fn Ties.group(self, root: Int) -> Set<Int> {
  claim every number: Int { result.has(number) == is_in_group(@links, root, number) }

  var group = Set<Int>()
  group.add(root)
  for link in @links {
    if group.has(link.carrier) { group.add(link.number) }
  }

  group
}

// Returns where each member of a group goes when its root is given a placement.
pub fn Ties.placements(self, root: Int, placement: Placement) -> Map<Int, Placement> {
  claim @are_placements(result, root, placement)

  var placements = Map<Int, Placement>()
  placements[root] = placement
  for done, link in @links {
    invariant every number: Int {
      placements.has(number) == is_in_group(@links[..done], root, number)
    }

    invariant placements.get(root) == placement
    invariant every earlier in @links[..done] {
      if placements.get(earlier.carrier) is some(carrier) {
        placements.get(earlier.number) == earlier.follow(carrier)
      }
    }

    proof groups_follow_links(@links[..done], root)
    if placements.get(link.carrier) is some(carrier) {
      placements[link.number] = link.follow(carrier)
    }
  }

  placements
}

// True if a group's root has `placement`, and each other member has what its carrier gives it.
pub spec fn Ties.are_placements(
  self,
  placements: Map<Int, Placement>,
  root: Int,
  placement: Placement,
) -> Bool {
  (every number: Int { placements.has(number) == is_in_group(@links, root, number) })
    and placements.get(root) == placement
    and every link in @links {
      if placements.get(link.carrier) is some(carrier) {
        placements.get(link.number) == link.follow(carrier)
      }
    }
}

// True if it's as it was `before`, except that one pointer now has this link, or none.
pub spec fn Ties.has_set(self, before: Ties, number: Int, link: Link?) -> Bool {
  every each: Int {
    @link_of(each) == if each == number { link } else { before.link_of(each) }
  }
}

// Adds the link of a new pointer.
pub fn Ties.add(edit self, link: Link) {
  proved require link.carrier != link.number,
    @link_of(link.number) is none,
    not @is_carrier(link.number)
  claim @has_set(old self, link.number, link)

  @links.push(link)
}

// Adds a link, in place of any that the pointer had. If the carrier is in the pointer's own group,
// this returns false and changes nothing.
pub fn Ties.tie(edit self, link: Link) -> Bool {
  claim result == not is_in_group(old @links, link.number, link.carrier)
  claim if result { @has_set(old self, link.number, link) } else { identical(self, old self) }

  group = @group(link.number)
  if group.has(link.carrier) { return false }
  proof groups_follow_links(@links, link.number)

  // The group goes last, since its new carrier's link may be anywhere.
  outside = @links.filter(other => not group.has(other.number))
  carried = @links.filter(other => group.has(other.carrier))
  prove is_ordered(outside) and is_ordered(carried)
  @links = outside + [link] + carried
  true
}

pub fn Ties.untie(edit self, number: Int) {
  claim @has_set(old self, number, none)

  @links.retain(link => link.number != number)
}

// Forgets the links of some pointers that are being removed.
pub fn Ties.untie_all(edit self, numbers: Set<Int>) {
  claim every each: Int {
    @link_of(each) == if numbers.has(each) { none } else { (old self).link_of(each) }
  }

  @links.retain(link => not numbers.has(link.number))
}

// Changes a tied pointer's own setting.
pub fn Ties.set_visible(edit self, number: Int, is_visible: Bool) {
  claim @has_set(old self, number, (old self).link_of(number)
    .map(link => Link { ..link, is_visible }))

  at = @links.find_where(link => link.number == number) else return
  @links[at].is_visible = is_visible
}
