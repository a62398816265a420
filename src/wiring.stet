// A group's wiring, with its own switches' names taken out so that it can be compared with another.
import ./groups { Group }
import ./hall { Hall, Switch }

// A position in a wiring, which each group fills with a switch of its own.
pub type Place = Int

// Where a cable from a place leads. A switch that's in no group is the same one for every group.
pub type End = place(Place) | shared(Switch) | other_group

// One cable of a wiring. Between two places, `from` is the lower.
pub data Link { from: Place, to: End }

pub type Wiring {
  // The tier of each place.
  pub readonly tiers: List<Int>,
  pub readonly links: List<Link>,
  // For each place, how many of its links lead to each end.
  pub readonly ends: List<Map<End, Int>>,
}

pub fn Wiring.new(tiers: [Int], links: [Link]) -> Wiring {
  var ends = List.filled(tiers.size, Map<End, Int>())
  for link in links {
    ends[link.from].increment(link.to)
    if link.to is :place(other) and other != link.from { ends[other].increment(:place(link.from)) }
  }

  Wiring { tiers, links, ends }
}

pub fn Wiring.size(self) -> Int { @tiers.size }

pub fn Wiring.places(self) -> List<Place> { List.filled_by(@size(), place => place) }

pub fn Wiring.cables_to(self, from: Place, to: End) -> Int { @ends[from].get(to) else 0 }

// Where this end is, after each place has moved as `moves` says.
pub fn End.moved(self, moves: [Place]) -> End {
  if self is :place(place) { :place(moves[place]) } else { self }
}

pub fn Link.moved(self, moves: [Place]) -> Link {
  (from, to) = (moves[@from], @to.moved(moves))
  if to is :place(other) and other < from { return Link { from: other, to: :place(from) } }
  Link { from, to }
}

// How a hall divides into tiers and groups.
pub type Survey {
  pub readonly tiers: List<Int>,
  pub readonly groups: List<Group>,
  pub readonly group_of: Map<Switch, Int>,
}

pub fn Survey.new(tiers: [Int], found: [Group]) -> Survey {
  Survey { tiers, groups: found, group_of: groups.index(found) }
}

// The wiring of these switches, with the first in place 0, and so on.
pub fn Survey.wiring(self, hall: Hall, switches: [Switch]) -> Wiring {
  Wiring(switches.map(switch => @tiers[switch]), @links(hall, switches.map(switch => some(switch))))
}

// A link for each cable of the switches in `seats`, which says what switch fills each place.
pub fn Survey.links(self, hall: Hall, seats: [Switch?]) -> List<Link> {
  var place_of = Map<Switch, Place>()
  for place, seat in seats {
    if seat is some(switch) { place_of[switch] = place }
  }

  var links = List<Link>()
  for switch, from in place_of {
    for far in hall.far_ends[switch] {
      if place_of.get(far) is some(to) {
        if from <= to { links.push(Link { from, to: :place(to) }) }
      } else {
        links.push(Link { from, to: if @group_of.has(far) { :other_group } else { :shared(far) } })
      }
    }
  }

  links
}

test "a wiring has a link for each cable of its switches" {
  hall = Hall([("a", "a"), ("a", "b"), ("b", "a"), ("a", "c"), ("b", "s"), ("c", "s")], ["a", "c"])
  wiring = Survey([1, 2, 1, 3], [[0, 1], [2]]).wiring(hall, [1, 0])
  expect wiring.tiers == [2, 1]
  expect wiring.links == [
    Link { from: 0, to: :place(1) },
    Link { from: 0, to: :place(1) },
    Link { from: 0, to: :shared(3) },
    Link { from: 1, to: :place(1) },
    Link { from: 1, to: :other_group },
  ]
  expect wiring.cables_to(1, :place(0)) == 2 and wiring.cables_to(1, :place(1)) == 1
}
