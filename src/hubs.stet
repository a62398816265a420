// Finds the hubs: switches in the customer list that the groups share, as a service leaf is. While
// one is listed the groups may not show at all, so each is judged in the hall without it listed.
import ./clocks
import ./dividing
import ./groups
import ./hall { Hall, Switch }
import ./trial { Trial }
import ./unlisted

// How many listed switches to measure distances from.
const most_landmarks = 64

// Takes the hubs off the customer list. `as_listed` is the hall's trial with its unlisted leaves
// added, and so is the result.
pub fn take_off_list(hall: Hall, take as_listed: Trial) -> Trial {
  if not may_have_hub(as_listed) { return as_listed }

  for suspects in [central(hall), cabled_to_leaves(hall), central_but_for_clocks(hall)] {
    (hubs, without) = confirmed(hall, screened(hall, suspects)) else continue
    if are_just_strays(as_listed, without) or are_in_mesh(as_listed, hubs, without) { continue }

    // A hub on fewer of the groups may only stand out once these are off the list.
    return take_off_list(hall.not_facing(hubs), without)
  }

  as_listed
}

// A hub has cables to most groups. So there's none if most leaves are in copies of a pattern that
// has no cable to another group or to a leaf.
fn may_have_hub(trial: Trial) -> Bool {
  :patterns([copies], _) = trial.draft.verdict else return true
  2 * copies.members.size * copies.wiring.leaf_count() <= trial.hall.live_leaf_count()
    or copies.wiring.links.any(link => match link.to {
      :place(_) => false
      :shared(far) => trial.draft.survey.tiers[far] == 1
      :other_group => true
    })
}

// In two tiers, a hub on only some of the groups is no closer to the rest than a leaf is.
pub fn cabled_to_leaves(hall: Hall) -> List<Switch> {
  listed = Set.of(hall.customer_facing)
  counts = Map.of(hall.customer_facing, switch => {
    (switch, hall.neighbors(switch).count(far => listed.has(far)))
  })

  most = counts.values().max() else return []
  hall.customer_facing.filter(switch => counts[switch] >= 3 and 2 * counts[switch] >= most)
}

// The listed switches that are much closer to the others than is usual, as a hub is.
fn central(hall: Hall) -> List<Switch> {
  live = hall.live_leaves()
  var totals = List.filled(live.size, 0)
  for turn in 0..min(live.size, most_landmarks) {
    distances = distances_from(hall, live[turn * live.size / min(live.size, most_landmarks)])
    for at, switch in live { totals[at] += distances[switch] }
  }

  least = totals.min() else return []
  usual = totals.sorted()[totals.size / 2]
  var found = List<Switch>()
  for at, switch in live {
    if 2 * totals[at] < least + usual and hall.neighbors(switch).size >= 3 { found.push(switch) }
  }

  found
}

// A clock brings its leaves close to each other, and then a hub may not stand out.
fn central_but_for_clocks(hall: Hall) -> List<Switch> {
  shortcuts = clocks.suspects(hall)
  if shortcuts.is_empty() { [] } else { central(hall.unplugged(shortcuts)) }
}

// How many cables lie between the start and each switch. It's the hall's size if there's no path.
fn distances_from(hall: Hall, start: Switch) -> List<Int> {
  var distances = List.filled(hall.names.size, hall.names.size), waiting = Deque<Switch>()
  distances[start] = 0
  waiting.push_back(start)
  while waiting.pop_front() is some(switch) {
    for far in hall.far_ends[switch] {
      if distances[far] <= distances[switch] + 1 { continue }
      distances[far] = distances[switch] + 1
      waiting.push_back(far)
    }
  }

  distances
}

// The suspects that reach many groups in a quick division, since a whole trial is slow in a damaged
// hall. Faults may have split those groups, so this asks less than the rule does.
fn screened(hall: Hall, suspects: [Switch]) -> List<Switch> {
  if suspects.is_empty() { return [] }

  survey = dividing.by_inferred_tiers(hall.not_facing(suspects))
  suspects.filter(switch => {
    reached = survey.groups_reached(hall, switch)
    reached >= 3 and 4 * reached > survey.groups.size
  })
}

// The suspects that are shared once they're off the list, if any, and the trial without those.
fn confirmed(hall: Hall, suspects: [Switch]) -> (List<Switch>, Trial)? {
  if suspects.is_empty() { return none }

  without = unlisted.add_leaves(hall.not_facing(suspects))
  survey = without.outcome().survey
  hubs =
    suspects.filter(switch => not survey.group_of.has(switch) and survey.is_shared(hall, switch))
  if hubs.size == suspects.size { (hubs, without) } else { confirmed(hall, hubs) }
}

// Whether the hall is a ring or has just one stray, and reads better as it's listed. One stray can
// take a leaf to most of a few groups, and mustn't get its other cables called wrong.
fn are_just_strays(as_listed: Trial, without: Trial) -> Bool {
  found = as_listed.outcome()
  :patterns([copies], _) = found.verdict else return false
  is_ring =
    copies.wiring.links.any(link => link.to == :other_group and copies.wiring.tiers[link.from] == 1)

  found.survey.groups.size >= 3
    and (is_ring or found.is_within_one_stray())
    and found.beats(without.outcome())
}

// Whether the groups each have such a switch of their own.
fn are_in_mesh(as_listed: Trial, hubs: [Switch], without: Trial) -> Bool {
  (hall, before, after) = (as_listed.hall, as_listed.draft.survey, without.draft.survey)

  // The leaves of a mesh of pods have more cables to their own pods than to any other.
  homes = hubs.filter_map(hub => {
    if groups.most_cabled(hall, [hub], after.group_of) is [home] { home } else { none }
  })

  if 2 * Set.of(homes).size > after.groups.size { return true }

  // In a mesh of single leaves, these were groups, and have uplinks as leaves do. A spine has none.
  were_leaves = before.groups.size > after.groups.size and hubs.any(hub => {
    hall.far_ends[hub].any(far => not after.group_of.has(far) and after.is_shared(hall, far))
  })

  (were_leaves or not homes.is_empty()) and before.groups.all(group => group.any(switch => {
    before.tiers[switch] == 1
      and (hall.far_ends[switch].is_empty() or before.is_shared(hall, switch))
  }))
}
