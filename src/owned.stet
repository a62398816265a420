// Gives each group the switches above it that serve it alone, such as its firewalls. Left outside,
// they'd be taken for shared ones, and no two groups would match.
import ./departures
import ./groups
import ./hall { Hall, Switch }
import ./regroup
import ./seating
import ./stacks
import ./tiers as tier_rules { width }
import ./wiring { Survey, Wiring }

// Switches that are cabled to each other and to no leaf outside the groups, and the groups that
// their other cables lead to.
data Annex { switches: List<Switch>, served: List<Int> }

fn annexes_of(hall: Hall, survey: Survey, switches: [Switch]) -> List<Annex> {
  groups.connected_pieces(hall, switches).filter_map(piece => {
    if survey.leaf_count(piece) > 0 { return none }
    far_ends = piece.flat_map(switch => hall.far_ends[switch])
    Annex { switches: piece, served: survey.groups_of(far_ends).keys() }
  })
}

fn annexes_outside(hall: Hall, survey: Survey) -> List<Annex> {
  annexes_of(hall, survey, hall.switches().filter(switch => not survey.group_of.has(switch)))
}

// Those that serve one group are its own, if two groups or more have some.
fn own_among(annexes: [Annex]) -> List<Annex> {
  own = annexes.filter(annex => annex.served.size == 1)
  if Set.of(own.map(annex => annex.served[0])).size >= 2 { own } else { [] }
}

pub fn adopted(hall: Hall, bare: Survey) -> Survey {
  var grown = copy bare.groups
  for annex in own_among(annexes_outside(hall, bare)) { grown[annex.served[0]] += annex.switches }
  Survey(bare.tiers, grown.map(group => group.sorted()).sorted())
}

// Mends the groups without their own switches, and then gives them those. One that a fault has
// moved to another tier, or cabled to something else too, gets its usual place.
pub fn mend(hall: Hall, bare: Survey) -> Survey {
  annexes = annexes_outside(hall, bare)
  if own_among(annexes).is_empty() { return regroup.mend(hall, bare) }

  // If a group has been cut in two, its own switches may serve both parts.
  hanging = annexes.filter(annex => annex.served.size <= min(2, bare.groups.size - 1))
  var survey =
    adopted(hall, regroup.mend(hall.unplugged(hanging.flat_map(annex => annex.switches)), bare))

  top = bare.group_of.map((switch, _) => bare.tiers[switch]).max() else panic("there are groups")
  usual = stacks.collect(hall, survey)[0].wiring
  for at in 0..survey.groups.size {
    tiers = survey.tiers_of(survey.groups[at])
    is_short = usual.tiers.any(tier => tier > top and width(tiers, tier) < usual.width(tier))
    if is_short and with_places_restored(hall, survey, usual, at) is some(better) {
      survey = better
    }
  }

  Survey(survey.tiers, survey.groups.sorted())
}

// Seats the switches above a group's leaves afresh, whatever their tiers, with any that are loose
// nearby. That's none unless fewer cables then depart.
fn with_places_restored(hall: Hall, survey: Survey, usual: Wiring, at: Int) -> Survey? {
  nearby = annexes_of(hall, survey, survey.loose_switches(hall, usual)).filter(annex => {
    annex.served.has(at) or survey.tiers[annex.switches[0]] == tier_rules.unreached
  })

  pool = survey.groups[at] + nearby.flat_map(annex => annex.switches)
  seats = seating.arrange(flattened(usual), flattened(survey.wiring(hall, pool)))
  var tiers = copy survey.tiers, grown = copy survey.groups
  for place, tier in usual.tiers {
    switch = pool[seats[place] else continue]

    // One cable can pull a switch down. With more, the group is of another design.
    was = survey.tiers[switch]
    if tier > was and hall.neighbors(switch).count(far => survey.tiers[far] < was) > 1 {
      return none
    }

    tiers[switch] = tier
    grown[at].push_unique(switch)
  }

  grown[at].sort()
  better = Survey(tiers, grown)
  before = departures.find(hall, survey, usual, survey.groups[at]).count()
  if departures.find(hall, better, usual, grown[at]).count() < before { better } else { none }
}

// The same cables, with all but the leaves in one tier.
fn flattened(wiring: Wiring) -> Wiring {
  Wiring(wiring.tiers.map(tier => if tier == 1 { 1 } else { 2 }), wiring.links)
}
