// Finds the leaves that the customer list leaves out. Such a leaf can upset the groups around it,
// so most are only suspected at first, and are judged in the hall that listing them would make.
import ./departures { Departures }
import ./dividing
import ./finding { Finding }
import ./groups { Group }
import ./hall { Hall, Switch }
import ./naming
import ./stacks
import ./tiers { median }
import ./trial { Trial }
import ./wiring { Survey, Wiring }

// Roughly how many cables to go through in trying suspects one at a time.
const effort = 20_000

// Lists each switch that's cabled as a leaf.
pub fn add_leaves(hall: Hall) -> Trial {
  before = with_twins(hall)
  var after = with_more_leaves(before) else return before

  // A leaf that hangs on another unlisted one may only show once that one has its place.
  while with_more_leaves(after) is some(next) { after = next }

  // A stray or moved cable can make a core look like a leaf, at the cost of a real leaf's place.
  if trouble(after) <= trouble(before) { after } else { before }
}

// Ranks trials, the best first. They go by having a pattern, and then by the fewest cabled leaves
// in no group, the fewest exceptions, and the fewest empty places that no dead leaf accounts for.
fn trouble(trial: Trial) -> (Bool, Int, Int, Int) {
  (hall, found) = (trial.hall, trial.outcome())
  :patterns([copies], exceptions) = found.verdict else return (true, 0, 0, 0)
  ungrouped = hall.live_leaves().count(leaf => not found.survey.group_of.has(leaf))
  empty =
    found.survey.groups.sum(group => max(leaves_lacking(found.survey, copies.wiring, group), 0))
  (false, ungrouped, exceptions.size, max(empty - hall.dead_leaves.size, 0))
}

// A stray can make a core the twin of a leaf, so each has to be in its pod once it's listed too.
fn with_twins(hall: Hall) -> Trial {
  suspects = twins(hall)
  listed = Trial(hall, suspects)
  in_pods = suspects.filter(switch => stays_in_group(hall, listed.draft.survey, switch))
  if in_pods.size == suspects.size { listed } else { Trial(hall, in_pods) }
}

// The unlisted switches with just the cables of a listed leaf, if those stay within its group.
fn twins(hall: Hall) -> List<Switch> {
  listed = Set.of(hall.customer_facing)
  unlisted = hall.switches().filter(switch => not listed.has(switch))
  by_cables = unlisted.group_by(switch => hall.far_ends[switch])
  models = hall.customer_facing.filter(leaf => by_cables.has(hall.far_ends[leaf]))
  if models.is_empty() { return [] }

  // Mending the groups would be slow and misleading while many of them are short of leaves.
  plain = dividing.by_distance(hall)
  in_pods = models.filter(leaf => stays_in_group(hall, plain, leaf))
  found = Set.of(in_pods.map(leaf => hall.far_ends[leaf])).keys().flat_map(ends => by_cables[ends])
  mistaken = Set.of(own_switches_among(hall, plain, Set.of(found)))
  found.filter(switch => not mistaken.has(switch))
}

// A firewall that has lost its cable to the other is cabled just like a leaf, too. So this returns
// the twins that give a pod more leaves than is usual, while it's short of switches above tier 2.
// Those whose names are least like its listed leaves' go first.
fn own_switches_among(hall: Hall, plain: Survey, found: Set<Switch>) -> List<Switch> {
  if found.is_empty() { return [] }

  leaves = plain.groups.map(pod => pod.count(own => plain.tiers[own] == 1 or found.has(own)))
  high = plain.groups.map(pod => pod.count(own => plain.tiers[own] > 2 and not found.has(own)))

  // If the pods are evenly split, those with the firewalls are the usual ones.
  (usual_leaves, usual_high) = (median(leaves), high.sorted()[high.size / 2])
  var mistaken = List<Switch>()
  for at, pod in plain.groups {
    count = min(leaves[at] - usual_leaves, usual_high - high[at])
    if count <= 0 { continue }

    listed = pod.filter(own => plain.tiers[own] == 1)
    suspects = pod.filter(own => found.has(own))
    mistaken.extend(
      suspects.sorted_by(own => naming.likeness(hall, own, listed)).first_items(count)
    )
  }

  mistaken
}

fn stays_in_group(hall: Hall, survey: Survey, leaf: Switch) -> Bool {
  group = survey.group_of.get(leaf) else return false
  hall.far_ends[leaf].all(far => survey.group_of.get(far) == group)
}

fn non_leaves(hall: Hall, survey: Survey) -> List<Switch> {
  hall.switches().filter(switch => survey.tiers[switch] != 1)
}

// Lists some switches that fill leaves' empty places. That's none if there aren't any.
fn with_more_leaves(trial: Trial) -> Trial? {
  if trial.draft.is_faultless() { return none }

  (hall, survey) = (trial.hall, trial.draft.survey)
  shared = Set.of(non_leaves(hall, survey).filter(switch => survey.is_shared(hall, switch)))
  alike =
    lookalikes(hall, survey).filter(switch => not hall.far_ends[switch].all(far => shared.has(far)))

  // In a small hall, one leaf can upset all the groups, and the spines can look like leaves too.
  for switch in alike.first_items(effort / (hall.cables.size + 1)) {
    listed = hall.facing(copy hall.customer_facing + [switch])
    if not stacks.all_match(listed, dividing.by_distance(listed)) { continue }
    if confirmed(trial, [switch]) is some(regular) { return regular }
  }

  confirmed(trial, alike.filter(switch => not shared.has(switch)))
    else confirmed(trial, stand_ins(hall, trial.draft))
}

// The unlisted switches with as many cables as some leaf, to switches with as many as its do.
fn lookalikes(hall: Hall, survey: Survey) -> List<Switch> {
  looks = Set.of(hall.customer_facing.map(leaf => hall.look(leaf)))
  non_leaves(hall, survey).filter(switch => looks.has(hall.look(switch)))
}

// A leaf with a fault looks like no other, but its good cables are called extra in an exception.
fn stand_ins(hall: Hall, found: Finding) -> List<Switch> {
  :patterns([copies], exceptions) = found.verdict else return []
  switches = exceptions.flat_map(exception => {
    stand_ins_for(hall, found.survey, copies.wiring, exception.departures)
  })

  Set.of(switches).keys()
}

fn stand_ins_for(hall: Hall, survey: Survey, pattern: Wiring, found: Departures) -> List<Switch> {
  group = found.seats.filter_map(seat => seat)
  room = leaves_lacking(survey, pattern, group)

  // A few pairs can be divided leaf by leaf. Then none lacks a leaf, but one lacks a cable to it.
  is_cut_off = found.missing.any(link => link.to == :other_group and pattern.tiers[link.from] == 1)
  if room <= 0 and not is_cut_off { return [] }

  blamed = unseated_ends(hall, pattern, found).filter(switch => {
    survey.tiers[switch] != 1 and not survey.is_shared(hall, switch)
  })

  if room <= 0 { return blamed }

  ranked = blamed.map(switch => {
    var tiers = copy survey.tiers, whole = copy group
    tiers[switch] = 1
    whole.push_unique(switch)
    count = departures.find(hall, Survey(tiers, survey.groups), pattern, whole).count()
    (count, -naming.likeness(hall, switch, group), switch)
  })

  shorter = ranked.filter(((count, _, _)) => count < found.count()).sorted()
  shorter.first_items(room).map(((_, _, switch)) => switch)
}

// The switches with extra cables to the group that have no place in it, each once.
fn unseated_ends(hall: Hall, pattern: Wiring, found: Departures) -> List<Switch> {
  var ends = Set.of(found.seats[pattern.size()..].filter_map(seat => seat))
  for link in found.extra {
    near = found.seats[link.from] else panic("an extra cable has a switch")
    match link.to {
      :place(_) => {}
      :shared(far) => ends.add(far)
      :other_group => ends.extend(hall.far_ends[near].filter(far => not found.seats.has(some(far))))
    }
  }

  ends.keys()
}

// Lists the suspects that each fill a place once they're listed. That's none if none of them does.
fn confirmed(trial: Trial, suspects: [Switch]) -> Trial? {
  if suspects.is_empty() { return none }

  listed = Trial(trial.hall, suspects)
  :patterns([copies], _) = listed.draft.verdict else return none

  // A place that only suspects fill is no leaf's, or the spines could be dealt out to the pods.
  newcomers = Set.of(suspects)
  if copies.members.all(member => member.switches.any(own => newcomers.has(own))) { return none }

  fitting = suspects.filter(switch => fills_a_place(listed, newcomers, switch))
  if fitting.size == suspects.size { listed } else { confirmed(trial, fitting) }
}

// Whether the leaf is cabled into a group which without it would lack a leaf and depart more.
fn fills_a_place(listed: Trial, newcomers: Set<Switch>, leaf: Switch) -> Bool {
  (hall, survey) = (listed.hall, listed.draft.survey)
  :patterns([copies], exceptions) = listed.draft.verdict else return false
  at = survey.group_of.get(leaf) else return false

  // Its cables have to lead to a known leaf, since cores and what's above them can look like a pod.
  is_attached = groups.connected_pieces(hall, survey.groups[at]).any(piece => {
    piece.has(leaf) and piece.any(switch => survey.tiers[switch] == 1 and not newcomers.has(switch))
  })

  if not is_attached { return false }

  rest = survey.groups[at].filter(switch => switch != leaf)
  exception = exceptions.first_where(exception => exception.group == at) else return true
  leaves_lacking(survey, copies.wiring, rest) > 0
    and exception.departures.count() < departures.find(hall, survey, copies.wiring, rest).count()
}

fn leaves_lacking(survey: Survey, pattern: Wiring, group: Group) -> Int {
  pattern.leaf_count() - survey.leaf_count(group)
}
