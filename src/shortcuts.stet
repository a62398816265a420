// A stray cable from a leaf to a core is a shortcut: by distance the core is in tier 2, and it may
// be cabled just like an aggregation switch that has lost some downlinks. What tells them apart is
// that the usual wiring has no place for the core.
import ./departures
import ./groups { Group }
import ./hall { Cable, Hall, Switch }
import ./naming
import ./tiers as tier_rules { width }
import ./wiring { Survey, Wiring }

// Returns the cables that seem to have pulled switches down into this tier.
pub fn suspects(hall: Hall, survey: Survey, usual: Wiring, tier: Int) -> List<Cable> {
  pulled = left_outside(hall, survey, usual, tier)
    + standing_in(hall, survey, usual, tier)
    + in_group_too_many(hall, survey, usual, tier)
    + survey.groups.flat_map(group => surplus(hall, survey, usual, group, tier))
  if pulled.is_empty() { return [] }

  lifted = tier_rules.infer(hall.without(downlinks(hall, survey.tiers, pulled)))
  downlinks(hall, survey.tiers, fitting(hall, lifted, pulled, short_tiers(survey, usual)))
}

// The switches in no group that hang on one switch of a group, though no usual cable leads there.
fn left_outside(hall: Hall, survey: Survey, usual: Wiring, tier: Int) -> List<Switch> {
  survey.loose_switches(hall, usual).filter(switch => {
    survey.tiers[switch] == tier
      and below(hall, survey.tiers, switch) is [only]
      and survey.group_of.has(only)
  })
}

// A group that has lost a switch has a place for the core after all. Returns those that fill such a
// place, though they hang on one switch and have more uplinks, and no usual one is like that.
fn standing_in(hall: Hall, survey: Survey, usual: Wiring, tier: Int) -> List<Switch> {
  places = usual.places().filter(place => usual.tiers[place] == tier)
  var most_uplinks = 0
  for place in places {
    down = usual.ends[place].count((end, _) => end is :place(far) and usual.tiers[far] < tier)
    if down == 1 { return [] }
    most_uplinks = max(most_uplinks, usual.ends[place].size - down)
  }

  rows = survey.groups.map(group => group.filter(switch => survey.tiers[switch] == tier))
  rows.filter(row => row.size <= places.size).flat_map(row => row.filter(switch => {
    below(hall, survey.tiers, switch).size == 1 and hall.neighbors(switch).size - 1 > most_uplinks
  }))
}

// A shortcut can draw leaves away from their group, so that the hall has one group more than its
// leaves call for. Returns the switch that did so, if just one in the short groups could have.
fn in_group_too_many(hall: Hall, survey: Survey, usual: Wiring, tier: Int) -> List<Switch> {
  leaves = usual.leaf_count()
  if (survey.groups.size - 1) * leaves != hall.customer_facing.size { return [] }

  short = survey.groups.filter(group => survey.leaf_count(group) < leaves)
  barely_held = short.flat_map(group => group).filter(switch => {
    survey.tiers[switch] == tier and below(hall, survey.tiers, switch).size == 1
  })

  if barely_held.size == 1 { barely_held } else { [] }
}

// The switches that the group has too many of in this tier, if they have few downlinks in it.
fn surplus(hall: Hall, survey: Survey, usual: Wiring, group: Group, tier: Int) -> List<Switch> {
  row = group.filter(switch => survey.tiers[switch] == tier)
  too_many = row.size - usual.width(tier)
  if too_many <= 0 { return [] }

  held_by = Map.of(row, switch => {
    (switch, below(hall, survey.tiers, switch).count(far => group.has(far)))
  })

  most = held_by.values().max() else panic("the row isn't empty")
  barely_held = row.filter(switch => held_by[switch] <= 1 or 2 * held_by[switch] < most)
  if barely_held.size <= too_many { return barely_held }

  // First go those that stand out by how many other neighbors they have, and then those that the
  // group does best without. If the cables can't tell, the names decide.
  other_neighbors = Map.of(row, switch => (switch, hall.neighbors(switch).size - held_by[switch]))
  ranked = barely_held.map(switch => {
    is_ordinary = row.count(other => other_neighbors[other] == other_neighbors[switch]) > 1
    rest = group.filter(other => other != switch)
    faults = departures.find(hall, survey, usual, rest).count()
    (is_ordinary, faults, naming.likeness(hall, switch, rest), switch)
  })

  ranked.sorted()[..too_many].map(((_, _, _, switch)) => switch)
}

// The tiers in which the groups have fewer switches than the usual wiring calls for.
fn short_tiers(survey: Survey, usual: Wiring) -> List<Int> {
  grouped = survey.group_of.map((switch, _) => survey.tiers[switch])
  Set.of(usual.tiers)
    .keys()
    .filter(tier => width(grouped, tier) < survey.groups.size * usual.width(tier))
}

// Keeps the switches that have over half of the downlinks that their new tier calls for. That's as
// many as another switch there has, or if there's none, one to each switch in the tier below. A
// switch is also kept if the groups are `short` of one in its new tier.
fn fitting(hall: Hall, tiers: [Int], switches: [Switch], short: [Int]) -> List<Switch> {
  newcomers = Set.of(switches)
  var fewest = Map<Int, Int>()
  for switch, tier in tiers {
    if newcomers.has(switch) { continue }
    count = below(hall, tiers, switch).size
    fewest[tier] = min(count, fewest.get(tier) else count)
  }

  switches.filter(switch => {
    tier = tiers[switch]
    called_for = fewest.get(tier) else width(tiers, tier - 1)
    short.has(tier) or 2 * hall.neighbors(switch).count(far => tiers[far] == tier - 1) > called_for
  })
}

fn downlinks(hall: Hall, tiers: [Int], switches: [Switch]) -> List<Cable> {
  switches.flat_map(switch => below(hall, tiers, switch).map(far => Cable.between(switch, far)))
}

fn below(hall: Hall, tiers: [Int], switch: Switch) -> List<Switch> {
  hall.neighbors(switch).filter(far => tiers[far] < tiers[switch])
}
