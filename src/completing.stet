// Gives a group that's short of switches those that a fault has cut off from it.
import ./departures { Departures }
import ./groups { Group }
import ./hall { Hall, Switch }
import ./naming
import ./tiers { width }
import ./wiring { Place, Survey, Wiring }

// Switches that might fill a group's empty places, with the tier that each would have there.
data Filler { switches: List<Switch>, tiers: List<Int>, is_group: Bool }

// Fills each group's empty places in turn, for as long as that brings it closer to the usual
// wiring.
pub fn complete(hall: Hall, take survey: Survey, usual: Wiring) -> Survey {
  var at = 0
  while at < survey.groups.size {
    if with_best_filler(hall, survey, usual, at) is some(better) {
      survey = better
    } else {
      at += 1
    }
  }

  survey
}

// If the group at `at` is short of switches, returns the survey with the filler added to it that
// brings it closest to the usual wiring. That's none if no filler brings it closer.
fn with_best_filler(hall: Hall, survey: Survey, usual: Wiring, at: Int) -> Survey? {
  group = survey.groups[at]
  room = usual.size() - group.size
  if room <= 0 { return none }

  fragments = survey.groups[at + 1..].filter(other => other.size <= room).map(other => {
    Filler { switches: other, tiers: survey.tiers_of(other), is_group: true }
  })

  fillers = fragments + loose_fillers(hall, survey, usual, group) + stranded(hall, survey, usual)
  own_tiers = survey.tiers_of(group)
  var best: Filler? = none, fewest = departures.find(hall, survey, usual, group).count()
  for filler in fillers {
    tiers = own_tiers[..] + filler.tiers
    if not filler.tiers.all(tier => width(tiers, tier) <= usual.width(tier)) { continue }

    whole = group[..] + filler.switches
    found = if filler.is_group {
      departures.find(hall, survey, usual, whole)
    } else {
      departures.find(hall, Survey(retiered(survey, filler), survey.groups), usual, whole)
    }

    // Two small groups always look better as one, even if they were built so or are what dead
    // leaves have left of two. So that one has to be nearly whole.
    if filler.is_group {
      cuts = unexplained(hall, usual, found)
      if not usual.is_few(cuts) { continue }
      if cuts > 0 and may_be_survivors(hall, survey, usual, whole) { continue }
    }

    if found.count() < fewest {
      best = filler
      fewest = found.count()
    }
  }

  filler = try best
  var joined = copy survey.groups
  joined[at] = (group + filler.switches).sorted()
  Survey(retiered(survey, filler), joined.filter(other => other != filler.switches))
}

// How many cables are missing, leaving out those of absent leaves if that many leaves are dead.
fn unexplained(hall: Hall, usual: Wiring, found: Departures) -> Int {
  absent = usual.places().filter(place => found.seats[place] is none and usual.tiers[place] == 1)
  if absent.size > hall.dead_leaves.size { return found.missing.size }
  found.missing.count(link => absent.all(place => link.from != place and link.to != :place(place)))
}

// Whether there are enough dead leaves to make two groups of these switches. The cables can't tell
// that from one group and some spare leaves, so it's one if its leaves' names run on from each
// other, and don't have a dead leaf's on both sides.
fn may_be_survivors(hall: Hall, survey: Survey, usual: Wiring, switches: [Switch]) -> Bool {
  leaves = switches.filter(switch => survey.tiers[switch] == 1)
  if leaves.size + hall.dead_leaves.size < 2 * usual.leaf_count() { return false }

  not naming.run_on(hall, leaves) or naming.are_between_dead_leaves(hall, leaves)
}

// A switch that's lost all of its downlinks seems to be above the spines. But if there are more up
// there than empty places, they're a real tier, which is only searched for a dead leaf's orphan or
// for a switch that stands out.
fn loose_fillers(hall: Hall, survey: Survey, usual: Wiring, group: Group) -> List<Filler> {
  may_have_orphan = not hall.dead_leaves.is_empty() and hangs_on_one_leaf(usual)
  rows = survey.loose_switches(hall, usual).group_by(switch => survey.tiers[switch])
  forms = name_forms(hall, survey, usual)
  var found = List<Filler>()
  for row, loose in rows {
    // One that carries a whole tier is a core, even if it's the only one.
    carries_a_tier = rows.get(row + 1) is some(above) and hall.far_ends[loose[0]].has(above[0])
    if loose.size == 1 and carries_a_tier and not usual.tiers.has(row) { continue }

    is_real_tier = loose.size > empty_places(survey, usual, row == 1) and not may_have_orphan
    for switch in if is_real_tier { standing_out(hall, usual, loose, group) } else { loose } {
      // Cores are cabled just like switches that have lost their downlinks, but aren't named so.
      is_cut_off = row > 1 and not hall.far_ends[switch].any(far => group.has(far))
      for tier in Set.of(usual.tiers) {
        if is_cut_off
            and forms.get(tier) is some(usual_forms)
            and not usual_forms.has(naming.form(hall, switch)) {
          continue
        }

        if (tier == 1) == (survey.tiers[switch] == 1) {
          found.push(Filler { switches: [switch], tiers: [tier], is_group: false })
        }
      }
    }
  }

  found
}

// What a fault has cut off from a group, if that's a leaf and more. Taken one at a time, none of
// those switches would be an improvement, since its cables to the others would count as extra.
fn stranded(hall: Hall, survey: Survey, usual: Wiring) -> List<Filler> {
  groups.connected_pieces(hall, survey.loose_switches(hall, usual)).filter_map(switches => {
    tiers = survey.tiers_of(switches)
    if switches.size > 1 and tiers.has(1) {
      Filler { switches, tiers, is_group: false }
    } else {
      none
    }
  })
}

// The forms of the groups' names in each tier, if that has no more of them than one group needs.
fn name_forms(hall: Hall, survey: Survey, usual: Wiring) -> Map<Int, Set<naming.Form>> {
  rows = survey.group_of.keys().group_by(switch => survey.tiers[switch])
  var forms = Map.of(rows.keys(), tier => (tier, naming.forms(hall, rows[tier])))
  forms.retain((tier, own) => own.size <= usual.width(tier))
  forms
}

// How many leaves the groups are short of, or else how many other switches.
fn empty_places(survey: Survey, usual: Wiring, for_leaves: Bool) -> Int {
  survey.groups.sum(group => {
    leaves = usual.leaf_count() - survey.leaf_count(group)
    max(if for_leaves { leaves } else { usual.size() - group.size - leaves }, 0)
  })
}

// The switches of a tier that are cabled to several in the group. Failing that, it's those with a
// number of cables all their own, and just the uplinks of some place. Failing that too, it's one
// whose name is closer to one in the group than to any other.
fn standing_out(hall: Hall, usual: Wiring, row: [Switch], group: Group) -> List<Switch> {
  attached = row.filter(switch => hall.neighbors(switch).count(far => group.has(far)) >= 2)
  if not attached.is_empty() { return attached }

  alike = row.group_by(switch => hall.far_ends[switch].size).values()
  odd = alike.filter_map(switches => {
    [only] = switches else return none
    fits = usual.places().any(place => shared_ends(usual, place) == hall.far_ends[only])
    if fits { only } else { none }
  })

  if not odd.is_empty() { return odd }

  if naming.named_for(hall, row, group) is some(switch) { [switch] } else { [] }
}

fn shared_ends(wiring: Wiring, place: Place) -> List<Switch> {
  own = wiring.links.filter(link => link.from == place)
  own.filter_map(link => if link.to is :shared(far) { far } else { none }).sorted()
}

// Whether some switch of the wiring has one leaf below it, and no more.
fn hangs_on_one_leaf(wiring: Wiring) -> Bool {
  wiring.places().any(place => {
    wiring.tiers[place] == 2
      and wiring.ends[place].count((end, _) => end is :place(far) and wiring.tiers[far] == 1) == 1
  })
}

fn retiered(survey: Survey, filler: Filler) -> List<Int> {
  var tiers = copy survey.tiers
  for at, switch in filler.switches { tiers[switch] = filler.tiers[at] }
  tiers
}
