// Finds the switches that the pods share from tier 2, as they do a clock that's on one leaf of
// each. Taken for one of a pod's own, such a switch would fuse them all.
import ./groups
import ./hall { Hall, Switch }
import ./tiers as tier_rules
import ./wiring { Survey }

// Finds the tiers and groups, with any such switches in tier 2 and in no group.
pub fn survey(hall: Hall, find_tiers: fn(Hall) -> List<Int>) -> Survey {
  var clocks = suspects(hall)
  while not clocks.is_empty() {
    pods = divided(hall.unplugged(clocks), find_tiers)
    if not are_pods_on_spines(hall, pods) { break }

    shared = clocks.filter(clock => is_on_most_pods(hall, pods, clock))
    if shared.size == clocks.size {
      return Survey(tier_rules.filled_in(hall, pods.tiers), pods.groups)
    }

    clocks = shared
  }

  divided(hall, find_tiers)
}

fn divided(hall: Hall, find_tiers: fn(Hall) -> List<Int>) -> Survey {
  tiers = find_tiers(hall)
  Survey(tiers, groups.find(hall, tiers))
}

// Two groups can be enough, if they're blocks of several pods.
fn is_on_most_pods(hall: Hall, pods: Survey, switch: Switch) -> Bool {
  are_blocks = pods.group_of.any((own, _) => pods.tiers[own] > 2)
  pods.is_shared(hall, switch)
    or (are_blocks and pods.groups_reached(hall, switch) == pods.groups.size)
}

// The spines of a two-tier hall can be suspects, but without them nothing is shared.
fn are_pods_on_spines(hall: Hall, pods: Survey) -> Bool {
  pods.group_of.any((switch, _) => {
    pods.tiers[switch] > 1 and hall.far_ends[switch].any(far => {
      pods.tiers[far] > pods.tiers[switch]
        and not pods.group_of.has(far)
        and pods.groups_reached(hall, far) > 1
    })
  })
}

// The switches of tier 2 with three leaves or more that are each in another pod. Over a third of
// its leaves have to be, as they are if it has a second cable in just under half of the pods.
pub fn suspects(hall: Hall) -> List<Switch> {
  tiers = tier_rules.by_distance(hall)
  neighbors = List.filled_by(tiers.size, switch => hall.neighbors(switch))
  has_uplink = neighbors.map(own => own.any(far => tiers[far] > 1 and neighbors[far].size > 1))

  // How many of one switch's leaves each other switch has. A list is much quicker than a map here.
  var leaves_shared = List.filled(tiers.size, 0)
  hall.switches().filter(switch => {
    if tiers[switch] != 2 { return false }

    leaves = neighbors[switch].filter(far => tiers[far] == 1)
    for leaf in leaves {
      for far in neighbors[leaf] { leaves_shared[far] += 1 }
    }

    // A leaf is in another pod if it leads on to a switch that none of the others do. That has to
    // be as much of an aggregation switch as this one, or each pod's own would be suspected in
    // turn.
    elsewhere = leaves.count(leaf => neighbors[leaf].any(far => {
      leaves_shared[far] == 1
        and neighbors[far].size > 1
        and not neighbors[switch].has(far)
        and (not has_uplink[switch] or (tiers[far] == 2 and has_uplink[far]))
    }))

    for leaf in leaves {
      for far in neighbors[leaf] { leaves_shared[far] = 0 }
    }

    elsewhere >= 3 and 3 * elsewhere > leaves.size
  })
}
