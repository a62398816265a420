// Deals the switches of fused or tangled groups out afresh, among copies of the usual wiring.
import graph
import ./departures
import ./groups { Group }
import ./hall { Hall, Switch }
import ./seating
import ./wiring { Link, Survey, Wiring }

// Cuts a much larger group into several of the usual size, if few cables hold those together.
pub fn split(hall: Hall, survey: Survey, usual: Wiring, group: Group) -> List<Group> {
  copies = (2 * group.size + usual.size()) / (2 * usual.size())
  if copies < 2 { return [group] }

  parts = dealt_out(hall, survey, usual, group, copies)
  part_of = groups.index(parts)
  cut_ends = group.sum(switch => {
    hall.far_ends[switch].count(far => part_of.get(far) is some(part) and part != part_of[switch])
  })

  have_every_tier = parts.all(part => Set.of(survey.tiers_of(part)).has_all(Set.of(usual.tiers)))

  // One cable between two pods is a stray however small they are. Between leaves it may be a pair.
  // In a ring, neighbors have one more by design.
  planned = min(usual.ring_ends(), 1)
  cuts = cut_ends.ceil_div(2 * (copies - 1)) - planned
  are_strays = usual.is_few(cuts) or (cuts == 1 and usual.tiers.has(2))
  if have_every_tier and are_strays { parts } else { [group] }
}

// Returns all of the groups, with any switches that they've traded given back.
pub fn untangled(hall: Hall, survey: Survey, usual: Wiring) -> List<Group> {
  tangles(hall, survey, usual).flat_map(tangle => untangle(hall, survey, usual, tangle))
}

// Sorts the groups into sets that may have traded switches: those with cables between them, and
// those whose size is odd. Most groups are alone in theirs. Cables join all the groups of a ring,
// so there it's just those with too many or too few leaves.
fn tangles(hall: Hall, survey: Survey, usual: Wiring) -> List<List<Group>> {
  var joined = graph.UnionFind.new()
  is_ring = usual.ring_ends() > 0
  if not is_ring {
    for cable in hall.cables {
      (some(a), some(b)) =
        (survey.group_of.get(cable.low), survey.group_of.get(cable.high)) else continue
      _ = joined.union(a, b)
    }
  }

  odd = survey.groups.filter(group => {
    if not is_ring { return group.size != usual.size() }
    survey.leaf_count(group) != usual.leaf_count()
  })

  for group in odd {
    _ = joined.union(survey.group_of[odd[0][0]], survey.group_of[group[0]])
  }

  survey.groups.group_by(group => joined.find(survey.group_of[group[0]])).values()
}

// A switch may have followed a stray cable into the wrong group. So this seats all of a tangle's
// switches afresh, and keeps that if fewer cables depart.
fn untangle(hall: Hall, survey: Survey, usual: Wiring, tangle: [Group]) -> List<Group> {
  if tangle.size == 1 { return tangle }

  parts = dealt_out(hall, survey, usual, tangle.flat_map(group => group), tangle.size)
  is_better = parts.size == tangle.size
    and blame(hall, survey, usual, parts) < blame(hall, survey, usual, tangle)
  if is_better { parts } else { tangle }
}

// The groups' departures in half cables, since two groups share the blame for a cable between them.
fn blame(hall: Hall, survey: Survey, usual: Wiring, parts: [Group]) -> Int {
  parts.sum(group => {
    found = departures.find(hall, survey, usual, group)
    2 * found.count() - found.extra.count(link => link.to == :other_group)
  })
}

// Divides the switches among copies of the usual wiring.
fn dealt_out(
  hall: Hall,
  survey: Survey,
  usual: Wiring,
  pool: [Switch],
  copies: Int,
) -> List<Group> {
  places = seating.arrange(side_by_side(usual, copies), survey.wiring(hall, pool))
  seats = places.map(seat => seat.map(place => pool[place]))
  var parts =
    seats[..copies * usual.size()].chunks(usual.size()).map(own => own.filter_map(seat => seat))

  // A switch that's left over joins the part that it has the most cables to.
  for spare in seats[copies * usual.size()..].filter_map(seat => seat) {
    home = parts.find_max_by(part => hall.far_ends[spare].count(far => part.has(far)))
    parts[home else panic("there's at least one copy")].push(spare)
  }

  parts.filter(part => not part.is_empty()).map(part => part.sorted())
}

fn side_by_side(wiring: Wiring, copies: Int) -> Wiring {
  var tiers = List<Int>(), links = List<Link>()
  for _ in 0..copies {
    moves = wiring.places().map(place => tiers.size + place)
    links += wiring.links.map(link => link.moved(moves))
    tiers += wiring.tiers
  }

  Wiring(tiers, links)
}
