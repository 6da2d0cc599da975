// Which pointers carry which, and where that puts them. Pointers go by their numbers here.
import ./geometry { Point }

// Where a pointer is on the screen, and whether it's drawn there.
pub data Placement { position: Point, is_drawn: Bool }

// Ties a pointer to its carrier. `is_shown` is its own setting, which has to be kept here because
// it isn't drawn while its carrier is hidden.
pub data Link { number: Int, carrier: Int, offset: Point, is_shown: Bool }

// Returns the placement that a tied pointer gets from its carrier's.
pub fn Link.follow(self, carrier: Placement) -> Placement {
  claim result.position.x == nearest_int(carrier.position.x + @offset.x)
  claim result.position.y == nearest_int(carrier.position.y + @offset.y)
  claim result.is_drawn == (@is_shown and carrier.is_drawn)

  x = carrier.position.x.saturating_add(@offset.x)
  y = carrier.position.y.saturating_add(@offset.y)
  Placement { position: Point { x, y }, is_drawn: @is_shown and carrier.is_drawn }
}

spec fn nearest_int(sum: Int) -> Int { min(max(sum, Int.min_value()), Int.max_value()) }

// A carrier's link comes before the links of those it carries. So nothing carries itself, and one
// pass finds a whole group, however deep it is.
pub type Ties { pub readonly links: List<Link> = [] }

pub fn Ties.new() -> Ties { Ties {} }

pub fn Ties.link_of(self, number: Int) -> Link? {
  @links[try @links.find_where(link => link.number == number)]
}

pub fn Ties.is_carrier(self, number: Int) -> Bool { @links.any(link => link.carrier == number) }

// True if `number` is `root`, or is tied to one that's in its group.
pub spec fn is_in_group(links: [Link], root: Int, number: Int) -> Bool {
  last = links.last() else return number == root
  earlier = links[..links.size - 1]
  is_in_group(earlier, root, number)
    or (number == last.number and is_in_group(earlier, root, last.carrier))
}

// Returns `root`, and all that it carries, directly or not.
pub fn Ties.group(self, root: Int) -> Set<Int> {
  var group = Set<Int>()
  group.add(root)
  for link in @links {
    if group.has(link.carrier) { group.add(link.number) }
  }

  group
}

// Returns where each member of a group goes when its root is given a placement.
pub fn Ties.placements(self, root: Int, placement: Placement) -> Map<Int, Placement> {
  var placements = Map<Int, Placement>()
  placements[root] = placement
  for link in @links {
    if placements.get(link.carrier) is some(carrier) {
      placements[link.number] = link.follow(carrier)
    }
  }

  placements
}

// Adds the link of a new pointer.
pub fn Ties.add(edit self, link: Link) { @links.push(link) }

// Adds a link, in place of any that the pointer had. If the carrier is in the pointer's own group,
// this returns false and changes nothing.
pub fn Ties.tie(edit self, link: Link) -> Bool {
  group = @group(link.number)
  if group.has(link.carrier) { return false }

  // The group goes last, since its new carrier's link may be anywhere.
  @links = @links.filter(other => not group.has(other.number))
    + [link]
    + @links.filter(other => group.has(other.carrier))
  true
}

pub fn Ties.untie(edit self, number: Int) { @links.retain(link => link.number != number) }

// Forgets the links of some pointers that are being removed.
pub fn Ties.untie_all(edit self, numbers: Set<Int>) {
  @links.retain(link => not numbers.has(link.number))
}

// Changes a tied pointer's own setting.
pub fn Ties.set_shown(edit self, number: Int, is_shown: Bool) {
  at = @links.find_where(link => link.number == number) else return
  @links[at].is_shown = is_shown
}
