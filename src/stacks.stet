// Sorts groups into stacks that are wired alike, and decides whether one of those is the pattern.
import ./hall { Hall, Switch }
import ./matching
import ./wiring { Place, Survey, Wiring, shares_no_member }

// A group in a stack. `group` is its position in the survey, and it has a switch for each place.
pub data Member { group: Int, switches: List<Switch> }

pub data Stack { wiring: Wiring, members: List<Member> }

// Returns a stack for each wiring in the hall, the tallest first.
pub fn collect(hall: Hall, survey: Survey) -> List<Stack> {
  // The stacks hold as many groups as the hall has.
  claim result.sum(stack => stack.members.size) == survey.groups.size
  claim every stack in result { shares_no_member(survey, stack.wiring.links) }

  var stacks = List<Stack>(), by_fingerprint = Map<List<u64>, List<Int>>()
  for group, switches in survey.groups {
    invariant stacks.sum(stack => stack.members.size) == group

    wiring = survey.wiring(hall, switches)
    edit alike = by_fingerprint.get_or_insert(matching.fingerprint(wiring), [])
    if first_match(stacks, alike, wiring) is some((at, moves)) {
      stacks[at].members.push(Member { group, switches: moves.map(place => switches[place]) })
    } else {
      alike.push(stacks.size)
      stacks.push(Stack { wiring, members: [Member { group, switches }] })
    }
  }

  stacks.sorted_by(stack => -stack.members.size)
}

// Whether there are several groups, and they're all wired alike.
pub fn all_match(hall: Hall, survey: Survey) -> Bool {
  survey.groups.size > 1 and collect(hall, survey).size == 1
}

// The first candidate stack that has this wiring, and the wiring's place for each of the stack's.
fn first_match(stacks: [Stack], candidates: [Int], wiring: Wiring) -> (Int, List<Place>)? {
  for at in candidates {
    if matching.find(stacks[at].wiring, wiring) is some(moves) { return (at, moves) }
  }

  none
}

// Returns the position of the stack that holds over half of the groups. One group alone repeats
// nothing, so it's no pattern.
pub fn majority(stacks: [Stack]) -> Int? {
  claim if result is some(at) {
    0 <= at < stacks.size and is_majority(stacks[at].members.size, stacks)
  }

  claim if result is none {
    every stack in stacks { not is_majority(stack.members.size, stacks) }
  }

  group_count = stacks.sum(stack => stack.members.size)
  stacks.find_where(stack => stack.members.size >= 2 and stack.members.size > group_count / 2)
}

pub spec fn is_majority(copies: Int, stacks: [Stack]) -> Bool {
  copies >= 2 and copies > stacks.sum(stack => stack.members.size) - copies
}
