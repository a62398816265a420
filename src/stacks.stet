// Sorts groups into stacks that are wired alike, and decides whether one of those is the pattern.
import ./hall { Hall, Switch }
import ./matching
import ./wiring { Survey, Wiring }

// A group in a stack. `group` is its position in the survey, and it has a switch for each place.
pub data Member { group: Int, switches: List<Switch> }

pub data Stack { wiring: Wiring, members: List<Member> }

// Returns a stack for each wiring in the hall, the tallest first.
pub fn collect(hall: Hall, survey: Survey) -> List<Stack> {
  var stacks = List<Stack>(), by_fingerprint = Map<List<u64>, List<Int>>()
  for group, switches in survey.groups {
    wiring = survey.wiring(hall, switches)
    edit alike = by_fingerprint.get_or_insert(matching.fingerprint(wiring), [])
    if not alike.any(at => stacks[at].add_if_alike(group, switches, wiring)) {
      alike.push(stacks.size)
      stacks.push(Stack { wiring, members: [Member { group, switches }] })
    }
  }

  stacks.sorted_by(stack => -stack.members.size)
}

fn Stack.add_if_alike(edit self, group: Int, switches: [Switch], wiring: Wiring) -> Bool {
  moves = matching.find(@wiring, wiring) else return false
  @members.push(Member { group, switches: moves.map(place => switches[place]) })
  true
}

// Returns the position of the stack that holds over half of the groups. One group alone repeats
// nothing, so it's no pattern.
pub fn majority(stacks: [Stack]) -> Int? {
  claim if result is some(at) {
    0 <= at < stacks.size and is_majority(stacks[at].members.size, stacks)
  }

  claim if result is none {
    every stack in stacks { not is_majority(stack.members.size, stacks) }
  }

  group_count = stacks.sum(stack => stack.members.size)
  stacks.find_where(stack => stack.members.size >= 2 and stack.members.size > group_count / 2)
}

pub spec fn is_majority(copies: Int, stacks: [Stack]) -> Bool {
  copies >= 2 and copies > stacks.sum(stack => stack.members.size) - copies
}
