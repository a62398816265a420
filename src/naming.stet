// What switches' names say about them. Names never decide whether two groups match, but they break
// ties that the cables can't.
import ./hall { Hall, Switch }

// The length of the longest start that the switch's name shares with one in the group.
pub fn likeness(hall: Hall, switch: Switch, group: [Switch]) -> Int {
  name = hall.names[switch]
  var longest = 0
  for member in group {
    while longest < name.size and hall.names[member].bytes.starts_with(name.bytes[..longest + 1]) {
      longest += 1
    }
  }

  longest
}

// The candidate that's named most like the group, unless it's as much like some switch outside it.
pub fn named_for(hall: Hall, candidates: [Switch], group: [Switch]) -> Switch? {
  closest = try candidates.max_by(switch => likeness(hall, switch, group))
  others = hall.switches().filter(switch => switch != closest and not group.has(switch))
  if likeness(hall, closest, group) > likeness(hall, closest, others) { closest } else { none }
}

// A name without its digits.
pub type Form = List<u8>

pub fn form(hall: Hall, switch: Switch) -> Form {
  hall.names[switch].bytes.filter(byte => not byte.is_digit())
}

pub fn forms(hall: Hall, switches: [Switch]) -> Set<Form> {
  Set.of(switches.map(switch => form(hall, switch)))
}

// Whether no other listed leaf's name comes between these leaves' names.
pub fn run_on(hall: Hall, leaves: [Switch]) -> Bool {
  (first, last) = span_in_list(hall, leaves) else return true
  last - first < leaves.size
}

// Whether the listed leaves just before and just after these are both dead.
pub fn are_between_dead_leaves(hall: Hall, leaves: [Switch]) -> Bool {
  (first, last) = span_in_list(hall, leaves) else return false
  [first - 1, last + 1].all(at => {
    hall.customer_facing.get(at) is some(leaf) and hall.dead_leaves.has(leaf)
  })
}

// The positions of the first and last of these leaves in the customer list, which is in name order.
fn span_in_list(hall: Hall, leaves: [Switch]) -> (Int, Int)? {
  positions = leaves.map(leaf => hall.customer_facing.partition_point(other => other < leaf))
  (try positions.min(), try positions.max())
}

// Pairs off the leaves whose names run on, from the first of each run. One that's left stays alone.
pub fn paired_off(hall: Hall, leaves: Set<Switch>) -> List<List<Switch>> {
  var pairs = List<List<Switch>>()
  for run in hall.customer_facing.chunks_by(leaf => leaves.has(leaf)) {
    if leaves.has(run[0]) { pairs += run.chunks(2).map(pair => copy pair) }
  }

  pairs
}
