// Compares the hall with the groups that the user knows are right, whatever the majority has.
import ./audit
import ./departures
import ./finding { Exception, Finding, goes_by_majority, has_true_repairs, is_true }
import ./hall { Hall, Switch }
import ./ignoring { Ignored }
import ./search
import ./stacks { Stack }
import ./wiring { Survey, shares_no_member }

// Why a switch can't name a reference.
pub table Problem | message: Str {
  unknown         | "is in neither file"
  uncabled        | "has no cables"
  ungrouped       | "is in no group"
}

pub data Refused { name: Text, problem: Problem }

// Whether each pattern holds one of these groups, and none of them is called wrong.
spec fn goes_by_references(finding: Finding, chosen: Set<Int>) -> Bool {
  :patterns(patterns, exceptions) = finding.verdict else return false
  (every pattern in patterns {
    any member in pattern.members { chosen.has(member.group) }
  }) and every exception in exceptions { not chosen.has(exception.group) }
}

// Whether the switch is in a group, and that group isn't an exception.
spec fn is_trusted(finding: Finding, switch: Switch) -> Bool {
  group = finding.survey.group_of.get(switch) else return false
  :patterns(_, exceptions) = finding.verdict else return false
  every exception in exceptions { exception.group != group }
}

// Examines the hall, with the group of each named switch as a reference.
pub fn examine(hall: Hall, names: [Text], ignored: Ignored = ignoring.nothing) -> Finding {
  claim if succeeds { audit.reproduces(result, hall.cables) }
  claim if succeeds { has_true_repairs(result.verdict, hall, result.survey) }
  claim if names.is_empty() { succeeds and goes_by_majority(result.verdict, result.survey) }
  claim if succeeds {
    every name in names {
      hall.names.find(name) is some(switch) and is_trusted(result, switch)
    }
  }

  // The search can be slow, so a mistyped name is refused first.
  switches = names.map(name => cabled_switch(hall, ignored, name))
  found = search.examine(hall)
  if switches.is_empty() { return found }

  chosen = switches.map(switch => {
    found.survey.group_of.get(switch)
      else fail Refused { name: hall.names[switch], problem: :ungrouped }
  })

  prove every at in 0..names.size {
    hall.names.find(names[at]) == switches[at]
      and found.survey.group_of.get(switches[at]) == chosen[at]
  }

  compare(hall, found, Set.of(chosen))
}

fn cabled_switch(hall: Hall, ignored: Ignored, name: Text) -> Switch {
  claim if succeeds { hall.names.find(name) == result }

  if ignored.names.has(name) { fail Refused { name, problem: :ungrouped } }

  // A switch whose cables were all set aside may not be in the hall, though it's in a file.
  switch = hall.names.find(name) else fail Refused {
    name,
    problem: if ignored.rows.names.has(name) { :uncabled } else { :unknown },
  }

  if hall.far_ends[switch].is_empty() { fail Refused { name, problem: :uncabled } }
  switch
}

// Judges the same groups again, with the wirings of the chosen ones as the patterns.
fn compare(hall: Hall, found: Finding, chosen: Set<Int>) -> Finding {
  claim audit.reproduces(result, hall.cables)
  claim has_true_repairs(result.verdict, hall, result.survey)
  claim goes_by_references(result, chosen)
  claim identical(result.survey, found.survey)

  all = stacks.collect(hall, found.survey)
  patterns = all.filter(stack => has_any(stack, chosen)).sorted_by(stack => stack.members[0].group)
  others = all.filter(stack => not has_any(stack, chosen)).flat_map(stack => stack.members)
  prove every member in others { not chosen.has(member.group) }
  exceptions = others.map(member => closest(hall, found.survey, patterns, member.group))
  prove every exception in exceptions { not chosen.has(exception.group) }
  judged = Finding {
    ..found,
    verdict: :patterns(patterns, exceptions.sorted_by(exception => exception.group)),
    references: chosen.keys().sorted(),
    overruled: overruled(all, chosen),
  }

  if not audit.reproduces(judged, hall.cables) { panic("the finding doesn't match the cable list") }
  judged
}

fn has_any(stack: Stack, groups: Set<Int>) -> Bool {
  stack.members.any(member => groups.has(member.group))
}

fn overruled(all: [Stack], chosen: Set<Int>) -> Int? {
  // There's a count just when a stack has the majority, and none of its groups was chosen.
  claim if result is some(count) {
    any stack in all {
      stack.members.size == count and stacks.is_majority(count, all) and not has_any(stack, chosen)
    }
  }

  claim if result is none {
    every stack in all {
      has_any(stack, chosen) or not stacks.is_majority(stack.members.size, all)
    }
  }

  majority = all[try stacks.majority(all)]
  if has_any(majority, chosen) { none } else { majority.members.size }
}

// Lists the group against the pattern that it departs from in the fewest cables, and then switches.
fn closest(hall: Hall, survey: Survey, patterns: [Stack], group: Int) -> Exception {
  proved require every pattern in patterns { shares_no_member(survey, pattern.wiring.links) }
  claim result.group == group and is_true(result, patterns, hall, survey)

  options = List.filled_by(patterns.size, pattern => Exception {
    group,
    pattern,
    departures: departures.find(hall, survey, patterns[pattern].wiring, survey.groups[group]),
  })

  options.min_by(option => {
    (found, wiring) = (option.departures, patterns[option.pattern].wiring)
    (found.count(), found.missing_switches() + found.extra_switches(wiring), option.pattern)
  }) else panic("a reference gives a pattern")
}
