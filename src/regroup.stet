// Faults can hide the edge of a group: a stray cable fuses two small ones, and missing cables break
// one up. Once the usual wiring is known, it shows where those edges should be.
import ./completing
import ./dealing
import ./hall { Hall }
import ./stacks { Stack }
import ./wiring { Survey, Wiring }

// Fused groups are split first, since a part may need completing. Untangling comes last, since it
// only moves switches among the groups that there are.
pub fn mend(hall: Hall, survey: Survey) -> Survey {
  usual = usual_wiring(hall, stacks.collect(hall, survey)) else return survey
  parts = survey.groups.flat_map(group => dealing.split(hall, survey, usual, group))
  completed = completing.complete(hall, Survey(survey.tiers, parts.sorted()), usual)
  Survey(completed.tiers, dealing.untangled(hall, completed, usual).sorted())
}

// The most common wiring. Of those that tie, it's the smallest, or the most fully in a ring.
fn usual_wiring(hall: Hall, found: [Stack]) -> Wiring? {
  // If a few more copies would account for every leaf, the rest is what dead leaves left of those.
  all_but_few = found.first_where(stack => {
    (copies, leaves) = (stack.members.size, stack.wiring.leaf_count())
    others = hall.customer_facing.size - copies * leaves
    0 < others <= min(hall.dead_leaves.size, copies - 1) * leaves and others % leaves == 0
  })

  if all_but_few is some(whole) { return whole.wiring }

  // In a ring, a switch that has dropped out of its group changes its neighbors' wiring too.
  is_ring = found.all(stack => stack.wiring.ring_ends() > 0)
  tallest = try found.min_by(stack => {
    (-stack.members.size, if is_ring { -stack.wiring.ring_ends() } else { 0 }, stack.wiring.size())
  })

  // Then the leaves may call for just the groups that there are, though two of them look odd.
  leaves = found.sum(stack => stack.members.size) * tallest.wiring.leaf_count()
  if is_ring and leaves == hall.customer_facing.size { return tallest.wiring }

  // Two that are alike may each be a pair that the same mistake has fused.
  half = found.first_where(stack => 2 * stack.wiring.size() == tallest.wiring.size())
  if tallest.members.size == 2 and half is some(single) and is_fused(tallest, single) {
    return single.wiring
  }

  tallest.wiring
}

fn is_fused(double: Stack, single: Stack) -> Bool {
  double.wiring.shared_switches() == single.wiring.shared_switches()
    and double.wiring.links.size >= 2 * single.wiring.links.size
    and single.wiring.is_few(double.wiring.links.size - 2 * single.wiring.links.size)
}
