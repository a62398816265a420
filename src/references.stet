// Compares the hall with the groups that the user knows are right, whatever the majority has.
import ./audit
import ./departures
import ./finding { Exception, Finding }
import ./hall { Hall }
import ./stacks { Stack }
import ./wiring { Survey }

// Judges the same groups again, with the wirings of the chosen ones as the patterns.
pub fn compare(hall: Hall, found: Finding, chosen: Set<Int>) -> Finding {
  require not chosen.is_empty()

  all = stacks.collect(hall, found.survey)
  patterns = all.filter(stack => has_any(stack, chosen)).sorted_by(stack => stack.members[0].group)
  others = all.filter(stack => not has_any(stack, chosen)).flat_map(stack => stack.members)
  exceptions = others.map(member => closest(hall, found.survey, patterns, member.group))
  judged = Finding {
    ..found,
    verdict: :patterns(patterns, exceptions.sorted_by(exception => exception.group)),
    references: chosen.keys().sorted(),
    overruled: overruled(all, chosen),
  }

  if not audit.reproduces(judged, hall.cables) { panic("the finding doesn't match the cable list") }
  judged
}

fn has_any(stack: Stack, groups: Set<Int>) -> Bool {
  stack.members.any(member => groups.has(member.group))
}

fn overruled(all: [Stack], chosen: Set<Int>) -> Int? {
  majority = all[try stacks.majority(all)]
  if has_any(majority, chosen) { none } else { majority.members.size }
}

// Lists the group against the pattern that it departs from in the fewest cables, and then switches.
fn closest(hall: Hall, survey: Survey, patterns: [Stack], group: Int) -> Exception {
  options = List.filled_by(patterns.size, pattern => Exception {
    group,
    pattern,
    departures: departures.find(hall, survey, patterns[pattern].wiring, survey.groups[group]),
  })

  options.min_by(option => {
    (found, wiring) = (option.departures, patterns[option.pattern].wiring)
    (found.count(), found.missing_switches() + found.extra_switches(wiring), option.pattern)
  }) else panic("a reference gives a pattern")
}
