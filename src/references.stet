// Compares the hall with the groups that the user knows are right, whatever the majority has.
import ./audit
import ./departures
import ./finding { Exception, Finding }
import ./hall { Hall, Switch }
import ./stacks { Stack }
import ./wiring { Survey }

pub table Problem | message: Str {
  unknown         | "is in neither file"
  uncabled        | "has no cables"
  ungrouped       | "is in no group"
}

// A switch that can't name a reference.
pub data Refused { name: Text, problem: Problem }

// Examines the hall, with the group of each named switch as a reference.
pub fn examine(hall: Hall, names: [Text]) -> Finding {
  // The search can be slow, so a mistyped name is refused first.
  switches = names.map(name => cabled_switch(hall, name))
  found = finding.examine(hall)
  if switches.is_empty() { return found }

  chosen = switches.map(switch => {
    found.survey.group_of.get(switch)
      else fail Refused { name: hall.names[switch], problem: :ungrouped }
  })

  compare(hall, found, Set.of(chosen))
}

fn cabled_switch(hall: Hall, name: Text) -> Switch {
  switch = hall.names.find(name) else fail Refused { name, problem: :unknown }
  if hall.far_ends[switch].is_empty() { fail Refused { name, problem: :uncabled } }
  switch
}

// Judges the same groups again, with the wirings of the chosen ones as the patterns.
fn compare(hall: Hall, found: Finding, chosen: Set<Int>) -> Finding {
  all = stacks.collect(hall, found.survey)
  patterns = all.filter(stack => has_any(stack, chosen)).sorted_by(stack => stack.members[0].group)
  others = all.filter(stack => not has_any(stack, chosen)).flat_map(stack => stack.members)
  exceptions = others.map(member => closest(hall, found.survey, patterns, member.group))
  judged = Finding {
    ..found,
    verdict: :patterns(patterns, exceptions.sorted_by(exception => exception.group)),
    references: chosen.keys().sorted(),
    overruled: overruled(all, chosen),
  }

  if not audit.reproduces(judged, hall.cables) { panic("the finding doesn't match the cable list") }
  judged
}

fn has_any(stack: Stack, groups: Set<Int>) -> Bool {
  stack.members.any(member => groups.has(member.group))
}

fn overruled(all: [Stack], chosen: Set<Int>) -> Int? {
  majority = all[try stacks.majority(all)]
  if has_any(majority, chosen) { none } else { majority.members.size }
}

// Lists the group against the pattern that it departs from in the fewest cables, and then switches.
fn closest(hall: Hall, survey: Survey, patterns: [Stack], group: Int) -> Exception {
  options = List.filled_by(patterns.size, pattern => Exception {
    group,
    pattern,
    departures: departures.find(hall, survey, patterns[pattern].wiring, survey.groups[group]),
  })

  options.min_by(option => {
    (found, wiring) = (option.departures, patterns[option.pattern].wiring)
    (found.count(), found.missing_switches() + found.extra_switches(wiring), option.pattern)
  }) else panic("a reference gives a pattern")
}
