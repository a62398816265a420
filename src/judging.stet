// Judges a hall that has been divided: its groups are stacked, and any majority is the pattern.
import ./departures
import ./finding { Exception, Finding, Verdict, has_true_repairs, is_sound }
import ./hall { Cable, Hall }
import ./stacks { Stack }
import ./wiring { Survey, shares_no_member }

pub fn judge(hall: Hall, survey: Survey) -> Finding {
  claim is_sound(result, hall)

  var between_groups = List<Cable>(), outside_groups = List<Cable>()
  for cable in hall.cables {
    match (survey.group_of.get(cable.low), survey.group_of.get(cable.high)) {
      (none, none) => outside_groups.push(cable)
      (some(low), some(high)) if low != high => between_groups.push(cable)
      else => {}
    }
  }

  verdict = verdict_of(hall, survey, stacks.collect(hall, survey))
  Finding { survey, verdict, between_groups, outside_groups }
}

fn verdict_of(hall: Hall, survey: Survey, found: [Stack]) -> Verdict {
  proved require every stack in found { shares_no_member(survey, stack.wiring.links) }

  // There's a pattern exactly when a wiring has a majority. Otherwise every stack is a variant.
  claim match result {
    :patterns(patterns, _) =>
      patterns is [copies] and found.has(copies) and stacks.is_majority(copies.members.size, found)
    :variants(shown) => shown == found
      and every stack in found { not stacks.is_majority(stack.members.size, found) }
  }

  // Those that are called wrong are always outnumbered, and no group is left out of the count.
  claim if result is :patterns([copies], exceptions) {
    exceptions.size < copies.members.size
      and copies.members.size + exceptions.size == found.sum(stack => stack.members.size)
  }

  claim has_true_repairs(result, hall, survey)

  winner = stacks.majority(found) else return :variants(found)
  var exceptions = List<Exception>()
  for at, stack in found {
    invariant exceptions.size + (if at > winner { found[winner].members.size } else { 0 })
      == found[..at].sum(done => done.members.size)

    if at == winner { continue }
    exceptions.append(stack.members.map(member => Exception {
      group: member.group,
      pattern: 0,
      departures: departures.find(hall, survey, found[winner].wiring, survey.groups[member.group]),
    }))
  }

  :patterns([found[winner]], exceptions.sorted_by(exception => exception.group))
}
