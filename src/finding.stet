// All that the program finds in a hall. The report and the picture only show this.
import ./audit
import ./departures { Departures }
import ./dividing
import ./edges
import ./hall { Cable, Hall, Switch }
import ./hubs
import ./regroup
import ./shortcuts
import ./stacks { Stack }
import ./tiers
import ./wiring { Survey, shares_no_member }

// `pattern` is the position of the one that the group departs from.
pub data Exception { group: Int, pattern: Int, departures: Departures }

// Variants hold no departures, so there's no way to call one of them wrong.
pub type Verdict = patterns(List<Stack>, exceptions: List<Exception>) | variants(List<Stack>)

pub data Finding {
  survey: Survey,
  verdict: Verdict,
  // A wiring only says that such a cable leads to another group. These say where.
  between_groups: List<Cable>,
  // The cables that touch no group, such as one between two spines.
  outside_groups: List<Cable>,
  // The groups that the user knows are right, in order. With none, the majority decides.
  references: List<Int> = [],
  // How many groups have the majority's wiring, if no reference has it.
  overruled: Int? = none,
}

// The exceptions' missing and extra cables in all. That's none if there's no pattern.
fn Finding.departure_count(self) -> Int? {
  :patterns(_, exceptions) = @verdict else return none
  exceptions.sum(exception => exception.departures.count())
}

pub fn Finding.has_pattern(self) -> Bool { @verdict is :patterns(_, _) }

// Whether there's a pattern, and no cable departs from it.
pub fn Finding.is_faultless(self) -> Bool { @departure_count() == 0 }

// A stray between two groups departs in both.
const departures_of_a_stray = 2

// Whether there's a pattern, and no more cables depart from it than one stray accounts for.
pub fn Finding.is_within_one_stray(self) -> Bool {
  @departure_count() is some(count) and count <= departures_of_a_stray
}

// Whether fewer cables depart in this finding than in another of the same hall. Any pattern beats
// having none, and neither side wins a tie.
pub fn Finding.beats(self, other: Finding) -> Bool {
  count = @departure_count() else return false
  other.departure_count().map(theirs => count < theirs) else true
}

// Whether each exception's missing and extra cables are true to the cable list.
pub spec fn has_true_repairs(verdict: Verdict, hall: Hall, survey: Survey) -> Bool {
  if verdict is :patterns(patterns, exceptions) {
    every exception in exceptions { is_true(exception, patterns, hall, survey) }
  }
}

pub spec fn is_true(exception: Exception, patterns: [Stack], hall: Hall, survey: Survey) -> Bool {
  copies = patterns.get(exception.pattern) else return false
  departures.are_true(exception.departures, hall, survey, copies.wiring.links)
    and departures.are_harmless(exception.departures, hall, copies.wiring.links)
}

// Whether there is a pattern just when a stack has over half of all the groups in the hall.
pub spec fn goes_by_majority(verdict: Verdict, survey: Survey) -> Bool {
  match verdict {
    :patterns(patterns, exceptions) => patterns is [copies]
      and copies.members.size >= 2
      and 2 * copies.members.size > survey.groups.size
      and copies.members.size + exceptions.size == survey.groups.size
    :variants(variants) => variants.sum(stack => stack.members.size) == survey.groups.size
      and every stack in variants {
        stack.members.size < 2 or 2 * stack.members.size <= survey.groups.size
      }
  }
}

pub spec fn is_sound(finding: Finding, hall: Hall) -> Bool {
  has_true_repairs(finding.verdict, hall, finding.survey)
    and goes_by_majority(finding.verdict, finding.survey)
}

pub fn examine(hall: Hall) -> Finding {
  claim audit.reproduces(result, hall.cables)
  claim has_true_repairs(result.verdict, hall, result.survey)
  claim goes_by_majority(result.verdict, result.survey)

  edge_leaves = edges.find(hall)
  var finding = leaving_out(hall, edge_leaves)

  // Doubtful ones stay in the groups if the hall then reads better, and has one stray at most.
  if not finding.is_faultless() and edges.are_in_doubt(hall, finding.survey, edge_leaves) {
    as_listed = leaving_out(hall, [])
    if as_listed.beats(finding) and as_listed.is_within_one_stray() { finding = as_listed }
  }

  if not audit.reproduces(finding, hall.cables) {
    panic("the finding doesn't match the cable list")
  }

  finding
}

// What's found if these leaves are in no group.
fn leaving_out(hall: Hall, edge_leaves: [Switch]) -> Finding {
  claim is_sound(result, hall)

  settled = hubs.correct_list(hall.built_without(edge_leaves))
  found = settled.outcome()
  if settled.hall == hall { return found }

  // Only the tiers and groups are taken from the hall that was changed.
  compare(hall, Survey(tiers.filled_in(hall, found.survey.tiers), found.survey.groups))
}

// What's found if the leaves are just the listed switches, before any shortcut is seen through.
pub fn first_look(hall: Hall) -> Finding {
  claim is_sound(result, hall)

  with_ring_closed(hall, dividing.with_mending(hall))
}

// Describes the hall. A group with no live leaf gets its place in a ring, if fewer cables depart.
fn with_ring_closed(hall: Hall, divided: Survey) -> Finding {
  claim is_sound(result, hall)

  finding = describe(hall, divided)
  if hall.dead_leaves.is_empty() or finding.between_groups.is_empty() { return finding }

  other = describe(hall, regroup.with_remains(hall, divided) else return finding)
  :patterns([copies], _) = other.verdict else return finding
  if other.beats(finding) and regroup.ring_ends(copies.wiring) > 0 { other } else { finding }
}

// Divides the hall again without the cables that seem to have pulled switches down, a tier at a
// time. Each new finding is still of the whole hall, and is kept if it has a pattern and no more
// departures.
pub fn see_through_shortcuts(hall: Hall, take finding: Finding) -> Finding {
  proved require is_sound(finding, hall)
  claim is_sound(result, hall)

  var trusted = copy hall, tier = 2
  while tier <= (finding.survey.tiers.max() else 0) and not finding.is_faultless() {
    usual = finding.verdict.usual_stack(tier) else break
    strays = shortcuts.suspects(trusted, finding.survey, usual.wiring, tier)
    tier += 1
    if strays.is_empty() { continue }

    trimmed = trusted.without(strays)
    other = describe(hall, dividing.with_mending(trimmed))
    if not other.has_pattern() or finding.beats(other) { continue }
    finding = other
    trusted = trimmed
  }

  finding
}

// The pattern, or else the most common variant. Of those that tie, it's the narrowest in this tier.
fn Verdict.usual_stack(self, tier: Int) -> read Stack? {
  match self {
    :patterns(patterns, _) => patterns.first()
    :variants(variants) => {
      variants.min_by(stack => (-stack.members.size, regroup.width(stack.wiring.tiers, tier)))
    }
  }
}

fn describe(hall: Hall, divided: Survey) -> Finding {
  claim is_sound(result, hall)

  compare(hall, regroup.add_dead_leaves(hall, divided))
}

fn compare(hall: Hall, survey: Survey) -> Finding {
  claim is_sound(result, hall)

  var between_groups = List<Cable>(), outside_groups = List<Cable>()
  for cable in hall.cables {
    match (survey.group_of.get(cable.low), survey.group_of.get(cable.high)) {
      (none, none) => outside_groups.push(cable)
      (some(low), some(high)) if low != high => between_groups.push(cable)
      else => {}
    }
  }

  verdict = judge(hall, survey, stacks.collect(hall, survey))
  Finding { survey, verdict, between_groups, outside_groups }
}

fn judge(hall: Hall, survey: Survey, found: [Stack]) -> Verdict {
  proved require every stack in found { shares_no_member(survey, stack.wiring.links) }

  // There's a pattern exactly when a wiring has a majority. Otherwise every stack is a variant.
  claim match result {
    :patterns(patterns, _) =>
      patterns is [copies] and found.has(copies) and stacks.is_majority(copies.members.size, found)
    :variants(shown) => shown == found
      and every stack in found { not stacks.is_majority(stack.members.size, found) }
  }

  // Those that are called wrong are always outnumbered, and no group is left out of the count.
  claim if result is :patterns([copies], exceptions) {
    exceptions.size < copies.members.size
      and copies.members.size + exceptions.size == found.sum(stack => stack.members.size)
  }

  claim has_true_repairs(result, hall, survey)

  winner = stacks.majority(found) else return :variants(found)
  var exceptions = List<Exception>()
  for at, stack in found {
    invariant exceptions.size + (if at > winner { found[winner].members.size } else { 0 })
      == found[..at].sum(done => done.members.size)

    if at == winner { continue }
    exceptions.append(stack.members.map(member => Exception {
      group: member.group,
      pattern: 0,
      departures: departures.find(hall, survey, found[winner].wiring, survey.groups[member.group]),
    }))
  }

  :patterns([found[winner]], exceptions.sorted_by(exception => exception.group))
}
