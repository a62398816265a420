// A group's wiring, with its own switches' names taken out so that it can be compared with another.
import ./groups { Group }
import ./hall { Hall, Switch, cables_between }
import ./tiers { leaf_count, width }

// A position in a wiring, which each group fills with a switch of its own.
pub type Place = Int

// Where a cable from a place leads. A switch that's in no group is the same one for every group.
pub type End = place(Place) | shared(Switch) | other_group

// One cable of a wiring. Between two places, `from` is the lower.
pub data Link { from: Place, to: End } where if to is :place(other) { from <= other } else { true }

pub type Wiring {
  // The tier of each place.
  pub readonly tiers: List<Int>,
  pub readonly links: List<Link>,
  // For each place, how many of its links lead to each end.
  pub readonly ends: List<Map<End, Int>>,
}

pub fn Wiring.new(tiers: [Int], links: [Link]) -> Wiring {
  var ends = List.filled(tiers.size, Map<End, Int>())
  for link in links {
    ends[link.from].increment(link.to)
    if link.to is :place(other) and other != link.from { ends[other].increment(:place(link.from)) }
  }

  Wiring { tiers, links, ends }
}

pub fn Wiring.size(self) -> Int { @tiers.size }

pub fn Wiring.places(self) -> List<Place> { List.filled_by(@size(), place => place) }

pub fn Wiring.cables_to(self, from: Place, to: End) -> Int { @ends[from].get(to) else 0 }

// How many places the wiring has in this tier.
pub fn Wiring.width(self, tier: Int) -> Int { width(@tiers, tier) }

pub fn Wiring.leaf_count(self) -> Int { @width(1) }

// How many of the wiring's cables lead to other groups.
pub fn Wiring.ring_ends(self) -> Int { @links.count(link => link.to == :other_group) }

pub fn Wiring.shared_switches(self) -> Set<Switch> {
  Set.of(@links.filter_map(link => if link.to is :shared(far) { far } else { none }))
}

// Whether this many cables could be faults in one group, and not a sign of another design.
pub fn Wiring.is_few(self, cables: Int) -> Bool { 3 * cables <= @links.size }

// Where this end is, after each place has moved as `moves` says.
pub fn End.moved(self, moves: [Place]) -> End {
  if self is :place(place) { :place(moves[place]) } else { self }
}

pub fn Link.moved(self, moves: [Place]) -> Link {
  (from, to) = (moves[@from], @to.moved(moves))
  if to is :place(other) and other < from { return Link { from: other, to: :place(from) } }
  Link { from, to }
}

// How a hall divides into tiers and groups.
pub type Survey {
  pub readonly tiers: List<Int>,
  pub readonly groups: List<Group>,
  pub readonly group_of: Map<Switch, Int>,
}
  claim every group in @groups {
    every switch in group { @group_of.has(switch) }
  }

pub fn Survey.new(tiers: [Int], found: [Group]) -> Survey {
  Survey { tiers, groups: found, group_of: groups.index(found) }
}

pub fn Survey.tiers_of(self, switches: [Switch]) -> List<Int> {
  switches.map(switch => @tiers[switch])
}

pub fn Survey.leaf_count(self, switches: [Switch]) -> Int { leaf_count(@tiers, switches) }

pub fn Survey.ungrouped_leaves(self, hall: Hall) -> List<Switch> {
  hall.switches().filter(switch => @tiers[switch] == 1 and not @group_of.has(switch))
}

// Whether the switch has cables to over half of the groups, and to at least three.
pub fn Survey.is_shared(self, hall: Hall, switch: Switch) -> Bool {
  reached = @groups_reached(hall, switch)
  reached >= 3 and 2 * reached > @groups.size
}

pub fn Survey.groups_reached(self, hall: Hall, switch: Switch) -> Int {
  @groups_of(hall.far_ends[switch]).size
}

// The groups that any of these switches are in.
pub fn Survey.groups_of(self, switches: [Switch]) -> Set<Int> {
  Set.of(switches.filter_map(switch => @group_of.get(switch)))
}

// The switches with cables that are in no group, and that the usual wiring doesn't lead to.
pub fn Survey.loose_switches(self, hall: Hall, usual: Wiring) -> List<Switch> {
  used = usual.shared_switches()
  hall.switches().filter(switch => {
    not hall.far_ends[switch].is_empty() and not @group_of.has(switch) and not used.has(switch)
  })
}

// The wiring of these switches, with the first in place 0, and so on.
pub fn Survey.wiring(self, hall: Hall, switches: [Switch]) -> Wiring {
  claim shares_no_member(self, result.links)

  Wiring(switches.map(switch => @tiers[switch]), @links(hall, switches.map(switch => some(switch))))
}

// A link for each cable of the switches in `seats`, which says what switch fills each place.
pub fn Survey.links(self, hall: Hall, seats: [Switch?]) -> List<Link> {
  claim every link: Link {
    result.count_of(link)
      == if is_possible(self, seats, link) { cables_for(hall, self, seats, link) } else { 0 }
  }

  place_of = places_of(seats)
  var links = List<Link>()
  for from, seat in seats {
    invariant every link: Link {
      links.count_of(link)
        == if link.from < from and is_possible(self, seats, link) {
          cables_for(hall, self, seats, link)
        } else {
          0
        }
    }

    switch = seat else continue
    links += @links_from(from, hall.far_ends[switch], seats, place_of)
    prove every link: Link {
      if link.from == from {
        hall.far_ends[switch].count(far => leads_to(self, seats, link.to, far))
          == cables_for(hall, self, seats, link)
      }
    } by {
      counts_cables(hall, self, seats, link, switch)
    }
  }

  links
}

// A cable between two places is left to the lower one.
fn Survey.links_from(
  self,
  from: Place,
  far_ends: [Switch],
  seats: [Switch?],
  place_of: Map<Switch, Place>,
) -> List<Link> {
  proved require 0 <= from < seats.size and is_index_of(place_of, seats)
  claim every link: Link {
    result.count_of(link)
      == if link.from == from and is_possible(self, seats, link) {
        far_ends.count(far => leads_to(self, seats, link.to, far))
      } else {
        0
      }
  }

  var links = List<Link>()
  for at, far in far_ends {
    invariant every link: Link {
      links.count_of(link)
        == if link.from == from and is_possible(self, seats, link) {
          far_ends[..at].count(done => leads_to(self, seats, link.to, done))
        } else {
          0
        }
    }

    prove place_of.has(far) == seats.has(some(far))
    if place_of.get(far) is some(to) {
      if from <= to { links.push(Link { from, to: :place(to) }) }
    } else {
      links.push(Link { from, to: if @group_of.has(far) { :other_group } else { :shared(far) } })
    }
  }

  links
}

spec fn is_index_of(place_of: Map<Switch, Place>, seats: [Switch?]) -> Bool {
  (every switch, place in place_of { 0 <= place < seats.size and seats[place] == switch })
    and every place, seat in seats {
      if seat is some(switch) { place_of.get(switch) == place }
    }
}

fn places_of(seats: [Switch?]) -> Map<Switch, Place> {
  claim is_index_of(result, seats)

  var place_of = Map<Switch, Place>()
  for at, seat in seats {
    switch = seat else continue
    if place_of.has(switch) { panic("a switch is in two places") }
    place_of[switch] = at
  }

  place_of
}

// Whether every switch that the links call shared is in no group.
pub spec fn shares_no_member(survey: Survey, links: [Link]) -> Bool {
  every link in links {
    if link.to is :shared(far) { not survey.group_of.has(far) }
  }
}

// Whether a wiring of these seats could have the link. Only a switch in no group is shared.
pub spec fn is_possible(survey: Survey, seats: [Switch?], link: Link) -> Bool {
  0 <= link.from < seats.size and match link.to {
    :place(place) => place < seats.size
    :shared(far) => not seats.has(some(far)) and not survey.group_of.has(far)
    :other_group => true
  }
}

spec fn leads_to(survey: Survey, seats: [Switch?], end: End, far: Switch) -> Bool {
  match end {
    :place(place) => 0 <= place < seats.size and seats[place] == far
    :shared(switch) => switch == far
    :other_group => not seats.has(some(far)) and survey.group_of.has(far)
  }
}

// How many cables the hall has where the link runs. An empty place has none.
pub spec fn cables_for(hall: Hall, survey: Survey, seats: [Switch?], link: Link) -> Int {
  near = seated_at(seats, link.from) else return 0
  match link.to {
    :place(place) => if seated_at(seats, place) is some(far) {
      cables_between(hall.cables, near, far)
    } else {
      0
    }
    :shared(far) => cables_between(hall.cables, near, far)
    :other_group => {
      far_ends = hall.far_ends.get(near) else return 0
      far_ends.count(far => leads_to(survey, seats, link.to, far))
    }
  }
}

pub spec fn seated_at(seats: [Switch?], place: Place) -> Switch? {
  if 0 <= place < seats.size { seats[place] } else { none }
}

proof fn counts_cables(hall: Hall, survey: Survey, seats: [Switch?], link: Link, near: Switch) {
  require 0 <= near < hall.far_ends.size and seated_at(seats, link.from) == near
  claim hall.far_ends[near].count(far => leads_to(survey, seats, link.to, far))
    == cables_for(hall, survey, seats, link)
}

test "a wiring has a link for each cable of its switches" {
  hall = Hall([("a", "a"), ("a", "b"), ("b", "a"), ("a", "c"), ("b", "s"), ("c", "s")], ["a", "c"])
  wiring = Survey([1, 2, 1, 3], [[0, 1], [2]]).wiring(hall, [1, 0])
  expect wiring.tiers == [2, 1]
  expect wiring.links == [
    Link { from: 0, to: :place(1) },
    Link { from: 0, to: :place(1) },
    Link { from: 0, to: :shared(3) },
    Link { from: 1, to: :place(1) },
    Link { from: 1, to: :other_group },
  ]
  expect wiring.cables_to(1, :place(0)) == 2 and wiring.cables_to(1, :place(1)) == 1
}
