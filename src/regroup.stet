// Faults can hide the edge of a group: a stray cable fuses two small ones, and missing cables break
// one up. Once the usual wiring is known, it shows where those edges should be.
import graph
import ./departures { Departures }
import ./groups { Group }
import ./hall { Hall, Switch }
import ./naming
import ./seating
import ./stacks { Stack }
import ./tiers { width }
import ./wiring { Link, Place, Survey, Wiring }

pub fn mend(hall: Hall, survey: Survey) -> Survey {
  usual = usual_wiring(hall, stacks.collect(hall, survey)) else return survey
  parts = survey.groups.flat_map(group => split(hall, survey, usual, group))
  var mended = Survey(survey.tiers, parts.sorted())

  var at = 0
  while at < mended.groups.size {
    if completed(hall, mended, usual, at) is some(better) { mended = better } else { at += 1 }
  }

  untangled = tangles(hall, mended, usual).flat_map(tangle => untangle(hall, mended, usual, tangle))
  Survey(mended.tiers, untangled.sorted())
}

// Where the pattern is a single leaf, a dead leaf is a group too, unless there are so many that
// they'd cost it its majority. Elsewhere nothing says which group it belongs to, so it's in none.
pub fn add_dead_leaves(hall: Hall, survey: Survey) -> Survey {
  if hall.dead_leaves.is_empty() { return survey }

  group_count = survey.groups.size + hall.dead_leaves.size
  has_leaf_pattern = stacks.collect(hall, survey).any(stack => {
    stack.wiring.size() == 1 and 2 * stack.members.size > group_count
  })

  if not has_leaf_pattern { return survey }

  dead: List<Group> = hall.dead_leaves.map(switch => [switch])
  Survey(survey.tiers, (survey.groups + dead).sorted())
}

// What's left of a group whose leaves are all dead is in no group. But in a ring, that would make
// its neighbors' cables to it look wrong. This makes a group of the upper switches that are cabled
// to one or two groups and not to all, if there are any.
pub fn with_remains(hall: Hall, survey: Survey) -> Survey? {
  var remains = List<Switch>(), tiers = copy survey.tiers
  for switch, far_ends in hall.far_ends {
    if survey.group_of.has(switch) or survey.tiers[switch] == 1 { continue }
    grouped = far_ends.filter(far => survey.group_of.has(far))
    neighbors = survey.groups_reached(hall, switch)
    if 1 <= neighbors <= 2 and neighbors < survey.groups.size and survey.tiers[grouped[0]] > 1 {
      remains.push(switch)
      tiers[switch] = survey.tiers[grouped[0]]
    }
  }

  if remains.is_empty() { none } else { Survey(tiers, (survey.groups + [remains]).sorted()) }
}

// The most common wiring. Of those that tie, it's the smallest, or the most fully in a ring.
fn usual_wiring(hall: Hall, found: [Stack]) -> Wiring? {
  // If a few more copies would account for every leaf, the rest is what dead leaves left of those.
  all_but_few = found.first_where(stack => {
    (copies, leaves) = (stack.members.size, stack.wiring.leaf_count())
    others = hall.customer_facing.size - copies * leaves
    0 < others <= min(hall.dead_leaves.size, copies - 1) * leaves and others % leaves == 0
  })

  if all_but_few is some(whole) { return whole.wiring }

  // In a ring, a switch that has dropped out of its group changes its neighbors' wiring too.
  is_ring = found.all(stack => stack.wiring.ring_ends() > 0)
  tallest = try found.min_by(stack => {
    (-stack.members.size, if is_ring { -stack.wiring.ring_ends() } else { 0 }, stack.wiring.size())
  })

  // Then the leaves may call for just the groups that there are, though two of them look odd.
  leaves = found.sum(stack => stack.members.size) * tallest.wiring.leaf_count()
  if is_ring and leaves == hall.customer_facing.size { return tallest.wiring }

  // Two that are alike may each be a pair that the same mistake has fused.
  half = found.first_where(stack => 2 * stack.wiring.size() == tallest.wiring.size())
  if tallest.members.size == 2 and half is some(single) and is_fused(tallest, single) {
    return single.wiring
  }

  tallest.wiring
}

fn is_fused(double: Stack, single: Stack) -> Bool {
  double.wiring.shared_switches() == single.wiring.shared_switches()
    and double.wiring.links.size >= 2 * single.wiring.links.size
    and is_few(double.wiring.links.size - 2 * single.wiring.links.size, single.wiring)
}

// Whether this many cables could be faults in one group, and not a sign of another design.
fn is_few(cables: Int, usual: Wiring) -> Bool { 3 * cables <= usual.links.size }

// Cuts a much larger group into several of the usual size, if few cables hold those together.
fn split(hall: Hall, survey: Survey, usual: Wiring, group: Group) -> List<Group> {
  copies = (2 * group.size + usual.size()) / (2 * usual.size())
  if copies < 2 { return [group] }

  parts = reseated(hall, survey, usual, group, copies)
  part_of = groups.index(parts)
  cut_ends = group.sum(switch => {
    hall.far_ends[switch].count(far => part_of.get(far) is some(part) and part != part_of[switch])
  })

  have_every_tier =
    parts.all(part => { Set.of(survey.tiers_of(part)).has_all(Set.of(usual.tiers)) })

  // One cable between two pods is a stray however small they are. Between leaves it may be a pair.
  // In a ring, neighbors have one more by design.
  planned = min(usual.ring_ends(), 1)
  cuts = cut_ends.ceil_div(2 * (copies - 1)) - planned
  are_strays = is_few(cuts, usual) or (cuts == 1 and usual.tiers.has(2))
  if have_every_tier and are_strays { parts } else { [group] }
}

// Divides the switches among copies of the usual wiring.
fn reseated(hall: Hall, survey: Survey, usual: Wiring, pool: [Switch], copies: Int) -> List<Group> {
  places = seating.arrange(side_by_side(usual, copies), survey.wiring(hall, pool))
  seats = places.map(seat => seat.map(place => pool[place]))
  var parts =
    seats[..copies * usual.size()].chunks(usual.size()).map(own => own.filter_map(seat => seat))

  // A switch that's left over joins the part that it has the most cables to.
  for spare in seats[copies * usual.size()..].filter_map(seat => seat) {
    home = parts.find_max_by(part => hall.far_ends[spare].count(far => part.has(far)))
    parts[home else panic("there's at least one copy")].push(spare)
  }

  parts.filter(part => not part.is_empty()).map(part => part.sorted())
}

fn side_by_side(wiring: Wiring, copies: Int) -> Wiring {
  var tiers = List<Int>(), links = List<Link>()
  for _ in 0..copies {
    moves = wiring.places().map(place => tiers.size + place)
    links += wiring.links.map(link => link.moved(moves))
    tiers += wiring.tiers
  }

  Wiring(tiers, links)
}

// Switches that might fill a group's empty places, with the tier that each would have there.
data Piece { switches: List<Switch>, tiers: List<Int>, is_group: Bool }

// If the group at `at` is short of switches, returns the survey with the piece added to it that
// brings it closest to the usual wiring. That's none if no piece brings it closer.
fn completed(hall: Hall, survey: Survey, usual: Wiring, at: Int) -> Survey? {
  group = survey.groups[at]
  room = usual.size() - group.size
  if room <= 0 { return none }

  fragments = survey.groups[at + 1..].filter(other => other.size <= room).map(other => {
    Piece { switches: other, tiers: survey.tiers_of(other), is_group: true }
  })

  pieces = fragments + loose_pieces(hall, survey, usual, group) + stranded(hall, survey, usual)
  own_tiers = survey.tiers_of(group)
  var best: Piece? = none, fewest = departures.find(hall, survey, usual, group).count()
  for piece in pieces {
    tiers = own_tiers[..] + piece.tiers
    if not piece.tiers.all(tier => width(tiers, tier) <= usual.width(tier)) { continue }

    whole = group[..] + piece.switches
    found = if piece.is_group {
      departures.find(hall, survey, usual, whole)
    } else {
      departures.find(hall, Survey(retiered(survey, piece), survey.groups), usual, whole)
    }

    // Two small groups always look better as one, even if they were built so or are what dead
    // leaves have left of two. So that one has to be nearly whole.
    if piece.is_group {
      cuts = unexplained(hall, usual, found)
      if not is_few(cuts, usual) { continue }
      if cuts > 0 and may_be_survivors(hall, survey, usual, whole) { continue }
    }

    if found.count() < fewest {
      best = piece
      fewest = found.count()
    }
  }

  piece = try best
  var joined = copy survey.groups
  joined[at] = (group + piece.switches).sorted()
  Survey(retiered(survey, piece), joined.filter(other => other != piece.switches))
}

// How many cables are missing, leaving out those of absent leaves if that many leaves are dead.
fn unexplained(hall: Hall, usual: Wiring, found: Departures) -> Int {
  absent = usual.places().filter(place => found.seats[place] is none and usual.tiers[place] == 1)
  if absent.size > hall.dead_leaves.size { return found.missing.size }
  found.missing.count(link => absent.all(place => link.from != place and link.to != :place(place)))
}

// Whether there are enough dead leaves to make two groups of these switches. The cables can't tell
// that from one group and some spare leaves, so it's one if its leaves' names run on from each
// other, and don't have a dead leaf's on both sides.
fn may_be_survivors(hall: Hall, survey: Survey, usual: Wiring, switches: [Switch]) -> Bool {
  leaves = switches.filter(switch => survey.tiers[switch] == 1)
  if leaves.size + hall.dead_leaves.size < 2 * usual.leaf_count() { return false }

  not naming.run_on(hall, leaves) or naming.are_between_dead_leaves(hall, leaves)
}

// A switch that's lost all of its downlinks seems to be above the spines. But if there are more up
// there than empty places, they're a real tier, which is only searched for a dead leaf's orphan or
// for a switch that stands out.
fn loose_pieces(hall: Hall, survey: Survey, usual: Wiring, group: Group) -> List<Piece> {
  may_have_orphan = not hall.dead_leaves.is_empty() and hangs_on_one_leaf(usual)
  rows = survey.loose_switches(hall, usual).group_by(switch => survey.tiers[switch])
  forms = name_forms(hall, survey, usual)
  var found = List<Piece>()
  for row, loose in rows {
    // One that carries a whole tier is a core, even if it's the only one.
    carries_a_tier = rows.get(row + 1) is some(above) and hall.far_ends[loose[0]].has(above[0])
    if loose.size == 1 and carries_a_tier and not usual.tiers.has(row) { continue }

    is_real_tier = loose.size > empty_places(survey, usual, row == 1) and not may_have_orphan
    for switch in if is_real_tier { standing_out(hall, usual, loose, group) } else { loose } {
      // Cores are cabled just like switches that have lost their downlinks, but aren't named so.
      is_cut_off = row > 1 and not hall.far_ends[switch].any(far => group.has(far))
      for tier in Set.of(usual.tiers) {
        if is_cut_off
            and forms.get(tier) is some(usual_forms)
            and not usual_forms.has(naming.form(hall, switch)) {
          continue
        }

        if (tier == 1) == (survey.tiers[switch] == 1) {
          found.push(Piece { switches: [switch], tiers: [tier], is_group: false })
        }
      }
    }
  }

  found
}

// What a fault has cut off from a group, if that's a leaf and more. Taken one at a time, none of
// those switches would be an improvement, since its cables to the others would count as extra.
fn stranded(hall: Hall, survey: Survey, usual: Wiring) -> List<Piece> {
  groups.connected_pieces(hall, survey.loose_switches(hall, usual)).filter_map(switches => {
    tiers = survey.tiers_of(switches)
    if switches.size > 1 and tiers.has(1) {
      Piece { switches, tiers, is_group: false }
    } else {
      none
    }
  })
}

// The forms of the groups' names in each tier, if that has no more of them than one group needs.
fn name_forms(hall: Hall, survey: Survey, usual: Wiring) -> Map<Int, Set<naming.Form>> {
  rows = survey.group_of.keys().group_by(switch => survey.tiers[switch])
  var forms = Map.of(rows.keys(), tier => (tier, naming.forms(hall, rows[tier])))
  forms.retain((tier, own) => own.size <= usual.width(tier))
  forms
}

// How many leaves the groups are short of, or else how many other switches.
fn empty_places(survey: Survey, usual: Wiring, for_leaves: Bool) -> Int {
  survey.groups.sum(group => {
    leaves = usual.leaf_count() - survey.leaf_count(group)
    max(if for_leaves { leaves } else { usual.size() - group.size - leaves }, 0)
  })
}

// The switches of a tier that are cabled to several in the group. Failing that, it's those with a
// number of cables all their own, and just the uplinks of some place. Failing that too, it's one
// whose name is closer to one in the group than to any other.
fn standing_out(hall: Hall, usual: Wiring, row: [Switch], group: Group) -> List<Switch> {
  attached = row.filter(switch => hall.neighbors(switch).count(far => group.has(far)) >= 2)
  if not attached.is_empty() { return attached }

  alike = row.group_by(switch => hall.far_ends[switch].size).values()
  odd = alike.filter_map(switches => {
    [only] = switches else return none
    fits = usual.places().any(place => shared_ends(usual, place) == hall.far_ends[only])
    if fits { only } else { none }
  })

  if not odd.is_empty() { return odd }

  if naming.named_for(hall, row, group) is some(switch) { [switch] } else { [] }
}

fn shared_ends(wiring: Wiring, place: Place) -> List<Switch> {
  own = wiring.links.filter(link => link.from == place)
  own.filter_map(link => if link.to is :shared(far) { far } else { none }).sorted()
}

// Whether some switch of the wiring has one leaf below it, and no more.
fn hangs_on_one_leaf(wiring: Wiring) -> Bool {
  wiring.places().any(place => {
    wiring.tiers[place] == 2
      and wiring.ends[place].count((end, _) => end is :place(far) and wiring.tiers[far] == 1) == 1
  })
}

fn retiered(survey: Survey, piece: Piece) -> List<Int> {
  var tiers = copy survey.tiers
  for at, switch in piece.switches { tiers[switch] = piece.tiers[at] }
  tiers
}

// Sorts the groups into sets that may have traded switches: those with cables between them, and
// those whose size is odd. Most groups are alone in theirs. Cables join all the groups of a ring,
// so there it's just those with too many or too few leaves.
fn tangles(hall: Hall, survey: Survey, usual: Wiring) -> List<List<Group>> {
  var joined = graph.UnionFind.new()
  is_ring = usual.ring_ends() > 0
  if not is_ring {
    for cable in hall.cables {
      (some(a), some(b)) =
        (survey.group_of.get(cable.low), survey.group_of.get(cable.high)) else continue
      _ = joined.union(a, b)
    }
  }

  odd = survey.groups.filter(group => {
    if not is_ring { return group.size != usual.size() }
    survey.leaf_count(group) != usual.leaf_count()
  })

  for group in odd {
    _ = joined.union(survey.group_of[odd[0][0]], survey.group_of[group[0]])
  }

  survey.groups.group_by(group => joined.find(survey.group_of[group[0]])).values()
}

// A switch may have followed a stray cable into the wrong group. So this seats all of a tangle's
// switches afresh, and keeps that if fewer cables depart.
fn untangle(hall: Hall, survey: Survey, usual: Wiring, tangle: [Group]) -> List<Group> {
  if tangle.size == 1 { return tangle }

  parts = reseated(hall, survey, usual, tangle.flat_map(group => group), tangle.size)
  is_better = parts.size == tangle.size
    and blame(hall, survey, usual, parts) < blame(hall, survey, usual, tangle)
  if is_better { parts } else { tangle }
}

// The groups' departures in half cables, since two groups share the blame for a cable between them.
fn blame(hall: Hall, survey: Survey, usual: Wiring, parts: [Group]) -> Int {
  parts.sum(group => {
    found = departures.find(hall, survey, usual, group)
    2 * found.count() - found.extra.count(link => link.to == :other_group)
  })
}
