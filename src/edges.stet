// Finds the edge leaves: listed leaves that are straight on the spines, beside the pods. By
// distance they'd pull the spines down among the pods' own switches, and make a pod of them.
import ./clocks
import ./dividing
import ./groups
import ./hall { Hall, Switch }
import ./hubs
import ./tiers as tier_rules
import ./wiring { Survey }

// Returns none of them unless most of the listed leaves are in pods.
pub fn find(whole: Hall) -> List<Switch> {
  // A listed spine or a clock would fuse the pods.
  trimmed = whole.not_facing(hubs.cabled_to_leaves(whole))
  hall = trimmed.unplugged(clocks.suspects(trimmed))
  distances = tier_rules.by_distance(hall)
  pods = Survey(distances, groups.lowest_pods(hall, distances))
  leaves = pods.groups.map(pod => pods.leaf_count(pod))

  // Counting pods misses spines that make many of them. Counting leaves finds those, but can be
  // misled by cables between pods.
  by_pods = find_spines(hall, pods, leaves.map(_ => 1))
  by_leaves = find_spines(hall, pods, leaves)
  has_more = Set.of(leaves_on(hall, by_leaves)).has_all(Set.of(leaves_on(hall, by_pods)))
  spines = if has_more { by_leaves } else { by_pods }
  confirmed(whole.not_facing(spines.keys()), leaves_on(hall, spines))
}

// Keeps the suspects if the hall has pods without them, and their spines are in none. A superpod
// has spines of its own.
fn confirmed(hall: Hall, suspects: [Switch]) -> List<Switch> {
  if suspects.is_empty() { return [] }

  survey = dividing.by_inferred_tiers(hall.built_without(suspects))
  if survey.group_of.all((switch, _) => survey.tiers[switch] == 1) { return [] }

  enough = if survey.groups.size <= 3 { 2 } else { 3 }
  suspects.filter(leaf => hall.neighbors(leaf).any(far => {
    not survey.group_of.has(far) and survey.groups_reached(hall, far) >= enough
  }))
}

// Whether these could be the leaves of a pod in a ring. Its switches reach two other pods, or three
// after a stray, and a ring has no more than a couple of them in each.
pub fn are_in_doubt(hall: Hall, survey: Survey, edge_leaves: [Switch]) -> Bool {
  edge_leaves.any(leaf => {
    uplinks = hall.neighbors(leaf).filter(far => survey.tiers[far] > 1)
    uplinks.size <= 2 and uplinks.any(far => survey.groups_reached(hall, far) <= 3)
  })
}

// The spines and their edge leaves look like one more pod. But a spine joins more of the others
// than most of its neighbors do. `weights` says how much each pod counts for.
fn find_spines(hall: Hall, pods: Survey, weights: [Int]) -> Set<Switch> {
  joined = Map.of(pods.group_of.keys(), switch => (switch, pods_joined(hall, pods, switch)))
  reach = Map.of(joined.keys(), switch => (switch, joined[switch].sum(pod => weights[pod])))
  joining = joined.keys().filter(switch => {
    joined[switch].size >= 2 and not has_their_spines(hall, pods, switch, joined[switch])
  })

  standing_out = joining.filter(switch => {
    beside = hall.neighbors(switch).filter(far => pods.tiers[far] == 2)
    2 * beside.count(far => reach[far] < reach[switch]) > beside.size
  })

  // A spine that has lost some cables goes with the others that serve the same edge leaves. A pod's
  // switch shares a leaf with one after a stray, but is cabled to it.
  homes = pods.groups_of(standing_out)
  below = Set.of(standing_out.flat_map(switch => hall.neighbors(switch)))
  alongside = joining.filter(switch => homes.has(pods.group_of[switch]) and not below.has(switch))
  Set.of(standing_out + alongside)
}

// The other pods in which the switch has a cable to tier 2.
fn pods_joined(hall: Hall, pods: Survey, switch: Switch) -> List<Int> {
  beside = hall.neighbors(switch).filter(far => pods.tiers[far] == 2)
  pods.groups_of(beside).keys().filter(pod => pod != pods.group_of[switch])
}

// A pod's own switch may join a few others too, in a ring or by strays. But it shares their spines.
fn has_their_spines(hall: Hall, pods: Survey, switch: Switch, joined: [Int]) -> Bool {
  if joined.size > 3 and pods.is_shared(hall, switch) { return false }
  hall.neighbors(switch).filter(far => pods.tiers[far] > 2).any(above => {
    served = pods.groups_of(hall.far_ends[above])
    2 * joined.count(pod => served.has(pod)) >= joined.size
  })
}

// The leaves with most of their uplinks on these spines. A pod's leaf may have a stray to one.
// There are none if that's half of the list or more.
fn leaves_on(hall: Hall, spines: Set<Switch>) -> List<Switch> {
  suspects = hall.customer_facing.filter(leaf => {
    not spines.has(leaf) and hall.far_ends[leaf].any(far => spines.has(far))
  })

  // Neither a partner nor a customer's own switch is an uplink.
  partners = Set.of(suspects)
  found = suspects.filter(leaf => {
    uplinks = hall.neighbors(leaf).filter(far => {
      not partners.has(far) and hall.far_ends[far].any(next => next != leaf)
    })

    2 * uplinks.count(far => spines.has(far)) > uplinks.size
  })

  if 2 * found.size < hall.customer_facing.size { found } else { [] }
}
