// Gives a place to what dead leaves leave behind. A dead leaf has no cables to go by, so dividing a
// hall leaves it out, along with any switch that had no other leaf.
import ./groups { Group }
import ./hall { Hall, Switch }
import ./stacks
import ./wiring { Survey }

// Where the pattern is a single leaf, a dead leaf is a group too, unless there are so many that
// they'd cost it its majority. Elsewhere nothing says which group it belongs to, so it's in none.
pub fn as_groups(hall: Hall, survey: Survey) -> Survey {
  if hall.dead_leaves.is_empty() { return survey }

  group_count = survey.groups.size + hall.dead_leaves.size
  has_leaf_pattern = stacks.collect(hall, survey).any(stack => {
    stack.wiring.size() == 1 and 2 * stack.members.size > group_count
  })

  if not has_leaf_pattern { return survey }

  dead: List<Group> = hall.dead_leaves.map(switch => [switch])
  Survey(survey.tiers, (survey.groups + dead).sorted())
}

// What's left of a group whose leaves are all dead is in no group. But in a ring, that would make
// its neighbors' cables to it look wrong. This makes a group of the upper switches that are cabled
// to one or two groups and not to all, if there are any.
pub fn with_remains(hall: Hall, survey: Survey) -> Survey? {
  var remains = List<Switch>(), tiers = copy survey.tiers
  for switch, far_ends in hall.far_ends {
    if survey.group_of.has(switch) or survey.tiers[switch] == 1 { continue }
    grouped = far_ends.filter(far => survey.group_of.has(far))
    neighbors = survey.groups_reached(hall, switch)
    if 1 <= neighbors <= 2 and neighbors < survey.groups.size and survey.tiers[grouped[0]] > 1 {
      remains.push(switch)
      tiers[switch] = survey.tiers[grouped[0]]
    }
  }

  if remains.is_empty() { none } else { Survey(tiers, (survey.groups + [remains]).sorted()) }
}
