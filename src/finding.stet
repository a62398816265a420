// All that the program finds in a hall. The report and the picture only show this.
import ./departures { Departures }
import ./hall { Cable, Hall }
import ./stacks { Stack }
import ./wiring { Survey }

// `pattern` is the position of the one that the group departs from.
pub data Exception { group: Int, pattern: Int, departures: Departures }

// Variants hold no departures, so there's no way to call one of them wrong.
pub type Verdict = patterns(List<Stack>, exceptions: List<Exception>) | variants(List<Stack>)

pub data Finding {
  survey: Survey,
  verdict: Verdict,
  // A wiring only says that such a cable leads to another group. These say where.
  between_groups: List<Cable>,
  // The cables that touch no group, such as one between two spines.
  outside_groups: List<Cable>,
  // The groups that the user knows are right, in order. With none, the majority decides.
  references: List<Int> = [],
  // How many groups have the majority's wiring, if no reference has it.
  overruled: Int? = none,
}

// The exceptions' missing and extra cables in all. That's none if there's no pattern.
fn Finding.departure_count(self) -> Int? {
  :patterns(_, exceptions) = @verdict else return none
  exceptions.sum(exception => exception.departures.count())
}

pub fn Finding.has_pattern(self) -> Bool { @verdict is :patterns(_, _) }

// Whether there's a pattern, and no cable departs from it.
pub fn Finding.is_faultless(self) -> Bool { @departure_count() == 0 }

// A stray between two groups departs in both.
const departures_of_a_stray = 2

// Whether there's a pattern, and no more cables depart from it than one stray accounts for.
pub fn Finding.is_within_one_stray(self) -> Bool {
  @departure_count() is some(count) and count <= departures_of_a_stray
}

// Whether fewer cables depart in this finding than in another of the same hall. Any pattern beats
// having none, and neither side wins a tie.
pub fn Finding.beats(self, other: Finding) -> Bool {
  count = @departure_count() else return false
  other.departure_count().map(theirs => count < theirs) else true
}

// Whether each exception's missing and extra cables are true to the cable list.
pub spec fn has_true_repairs(verdict: Verdict, hall: Hall, survey: Survey) -> Bool {
  if verdict is :patterns(patterns, exceptions) {
    every exception in exceptions { is_true(exception, patterns, hall, survey) }
  }
}

pub spec fn is_true(exception: Exception, patterns: [Stack], hall: Hall, survey: Survey) -> Bool {
  copies = patterns.get(exception.pattern) else return false
  departures.are_true(exception.departures, hall, survey, copies.wiring.links)
    and departures.are_harmless(exception.departures, hall, copies.wiring.links)
}

// Whether there is a pattern just when a stack has over half of all the groups in the hall.
pub spec fn goes_by_majority(verdict: Verdict, survey: Survey) -> Bool {
  match verdict {
    :patterns(patterns, exceptions) => patterns is [copies]
      and copies.members.size >= 2
      and 2 * copies.members.size > survey.groups.size
      and copies.members.size + exceptions.size == survey.groups.size
    :variants(variants) => variants.sum(stack => stack.members.size) == survey.groups.size
      and every stack in variants {
        stack.members.size < 2 or 2 * stack.members.size <= survey.groups.size
      }
  }
}

pub spec fn is_sound(finding: Finding, hall: Hall) -> Bool {
  has_true_repairs(finding.verdict, hall, finding.survey)
    and goes_by_majority(finding.verdict, finding.survey)
}
