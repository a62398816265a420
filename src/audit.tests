// The audit is only worth having if it rejects a wrong finding.
import ./samples { pods }
import ./search { examine }
import ./stacks { Member }

type Slip =
  | forgets_missing
  | forgets_extra
  | invents_missing
  | stacks_an_exception
  | hides_exceptions_outside
  | drops_a_copy
  | repeats_a_copy
  | swaps_two_switches
  | forgets_between
  | forgets_outside
  | misnumbers_a_copy
  | misnumbers_an_exception
  | names_no_pattern
  | leaves_a_group_outside

test "a finding with any slip in it is rejected" {
  hall = pods(:doubled, 9)
    .minus("p1-l1", "p1-a1")
    .plus("p1-l2", "p1-a2")
    .plus("p2-a1", "p3-a1")
    .plus("s1", "s2")
    .hall()
  var found = examine(hall)
  expect reproduces(found, hall.cables)

  :patterns([all_copies], all_exceptions) = copy found.verdict else panic("six of nine pods match")
  var copies = all_copies, exceptions = all_exceptions
  match each(Slip.all) {
    :forgets_missing => exceptions[0].departures.missing.clear()
    :forgets_extra => exceptions[1].departures.extra.clear()
    :invents_missing => exceptions[0].departures.missing.push(Link { from: 0, to: :place(0) })
    :stacks_an_exception => {
      _ = exceptions.remove(1)
      copies.members.push(Member { group: 1, switches: found.survey.groups[1] })
    }
    :hides_exceptions_outside => {
      _ = exceptions.remove(0)
      found.outside_groups += hall.cables.filter(cable => found.survey.groups[0].has(cable.low))
      found.outside_groups += found.between_groups
      found.between_groups.clear()
    }
    :drops_a_copy => _ = copies.members.pop()
    :repeats_a_copy => copies.members.push(copies.members[0])
    :swaps_two_switches => copies.members[1].switches.swap(0, 2)
    :forgets_between => found.between_groups.clear()
    :forgets_outside => found.outside_groups.clear()
    :misnumbers_a_copy => copies.members[0].group = copies.members[1].group
    :misnumbers_an_exception => exceptions[0].group = 8
    :names_no_pattern => exceptions[0].pattern = 1
    :leaves_a_group_outside => {
      _ = exceptions.remove(0)
      found.outside_groups += hall.cables.filter(cable => found.survey.groups[0].has(cable.low))
    }
  }

  found.verdict = :patterns([copies], exceptions)
  expect not reproduces(found, hall.cables)
}
