// All that the program finds in a hall. The report and the picture only show this.
import ./audit
import ./departures { Departures }
import ./groups
import ./hall { Cable, Hall }
import ./regroup
import ./stacks { Stack }
import ./tiers
import ./wiring { Survey }

pub data Exception { group: Int, departures: Departures }

// Variants hold no departures, so there's no way to call one of them wrong.
pub type Verdict = pattern(copies: Stack, exceptions: List<Exception>) | variants(List<Stack>)

pub data Finding {
  survey: Survey,
  verdict: Verdict,
  // A wiring only says that such a cable leads to another group. These say where.
  between_groups: List<Cable>,
  // The cables that touch no group, such as one between two spines.
  outside_groups: List<Cable>,
}

pub fn examine(hall: Hall) -> Finding {
  claim audit.reproduces(result, hall.cables)

  survey = regroup.add_dead_leaves(hall, divide(hall))
  var between_groups = List<Cable>(), outside_groups = List<Cable>()
  for cable in hall.cables {
    match (survey.group_of.get(cable.low), survey.group_of.get(cable.high)) {
      (none, none) => outside_groups.push(cable)
      (some(low), some(high)) if low != high => between_groups.push(cable)
      else => {}
    }
  }

  verdict = judge(hall, survey, stacks.collect(hall, survey))
  finding = Finding { survey, verdict, between_groups, outside_groups }
  if not audit.reproduces(finding, hall.cables) {
    panic("the finding doesn't match the cable list")
  }

  finding
}

fn divide(hall: Hall) -> Survey {
  // If the groups all match with every cable taken at face value, there's nothing to see through.
  distances = tiers.by_distance(hall)
  plain = Survey(distances, groups.find(hall, distances))
  if plain.groups.size > 1 and stacks.collect(hall, plain).size == 1 { return plain }

  inferred = tiers.infer(hall)
  regroup.mend(hall, Survey(inferred, groups.find(hall, inferred)))
}

fn judge(hall: Hall, survey: Survey, found: [Stack]) -> Verdict {
  // There's a pattern exactly when a wiring has a majority. Otherwise every stack is a variant.
  claim match result {
    :pattern(copies, _) => found.has(copies) and stacks.is_majority(copies.members.size, found)
    :variants(shown) => shown == found
      and every stack in found { not stacks.is_majority(stack.members.size, found) }
  }

  // Those that are called wrong are always outnumbered, and no group is left out of the count.
  claim if result is :pattern(copies, exceptions) {
    exceptions.size < copies.members.size
      and copies.members.size + exceptions.size == found.sum(stack => stack.members.size)
  }

  winner = stacks.majority(found) else return :variants(found)
  var exceptions = List<Exception>()
  for at, stack in found {
    invariant exceptions.size + (if at > winner { found[winner].members.size } else { 0 })
      == found[..at].sum(done => done.members.size)

    if at == winner { continue }
    exceptions.append(stack.members.map(member => Exception {
      group: member.group,
      departures: departures.find(hall, survey, found[winner].wiring, survey.groups[member.group]),
    }))
  }

  :pattern(found[winner], exceptions.sorted_by(exception => exception.group))
}
