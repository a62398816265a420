// The search for a hall's pattern. Its steps run in this order, since each one clears away what
// would mislead the next:
//
// 1. Edge leaves are set aside (edges). They'd pull the spines down among the pods' own switches.
// 2. Leaves that the customer list leaves out are added to it (unlisted), and then switches that
//    the groups share are taken off it (hubs). All of the tiers are counted from that list.
// 3. Strays that have pulled a switch down a tier are seen through (shortcuts). That takes knowing
//    the usual wiring, which only shows once the list is right.
// 4. The groups are judged in the hall as it was given (judging), so no guess hides a cable.
// 5. The finding has to give back the cable list (audit).
//
// Steps 1 to 3 test their guesses by dividing a changed hall (dividing), or by dividing and judging
// it (trial). None of those modules calls back into this one.
import ./audit
import ./edges
import ./finding { Finding, goes_by_majority, has_true_repairs, is_sound }
import ./hall { Hall, Switch }
import ./hubs
import ./judging
import ./tiers
import ./unlisted
import ./wiring { Survey }

pub fn examine(hall: Hall) -> Finding {
  claim audit.reproduces(result, hall.cables)
  claim has_true_repairs(result.verdict, hall, result.survey)
  claim goes_by_majority(result.verdict, result.survey)

  found = with_edges_settled(hall)
  if not audit.reproduces(found, hall.cables) { panic("the finding doesn't match the cable list") }
  found
}

// A pod in a small ring can look like a spine with edge leaves. So leaves that are in doubt stay in
// the groups if the hall then reads better, and has one stray at most.
fn with_edges_settled(hall: Hall) -> Finding {
  claim is_sound(result, hall)

  edge_leaves = edges.find(hall)
  apart = leaving_out(hall, edge_leaves)
  if apart.is_faultless() or not edges.are_in_doubt(hall, apart.survey, edge_leaves) {
    return apart
  }

  grouped = leaving_out(hall, [])
  if grouped.beats(apart) and grouped.is_within_one_stray() { grouped } else { apart }
}

// What steps 2 to 4 find, if these leaves are in no group.
fn leaving_out(hall: Hall, edge_leaves: [Switch]) -> Finding {
  claim is_sound(result, hall)

  inner = hall.built_without(edge_leaves)
  corrected = hubs.take_off_list(inner, unlisted.add_leaves(inner))
  found = corrected.outcome()
  if corrected.hall == hall { return found }

  // Only the tiers and groups are taken from the hall that was changed.
  judging.judge(hall, Survey(tiers.filled_in(hall, found.survey.tiers), found.survey.groups))
}
