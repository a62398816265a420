// Works out each switch's tier, counting up from the switches that face customers.
import ./hall { Hall, Switch }

// Tiers count from 1. A switch that no customer can reach is in this one.
pub const unreached = 0

// A switch that's cabled to the tiers so far, and how many neighbors it has among those (`below`)
// and among the other candidates (`beside`).
data Candidate { switch: Switch, below: Int, beside: Int }

// Returns the tier of each switch. That's its distance from the customers, except that a few cables
// that skip a tier don't pull a switch down.
pub fn infer(hall: Hall) -> List<Int> { count_up(hall, next_tier) }

// Returns tiers that go by distance alone.
pub fn by_distance(hall: Hall) -> List<Int> {
  count_up(hall, candidates => candidates.map(candidate => candidate.switch))
}

// Goes by distance for the switches that were left out when these tiers were found, and for what
// can only be reached through them.
pub fn filled_in(hall: Hall, tiers: [Int]) -> List<Int> {
  distances = by_distance(hall)
  List.filled_by(tiers.size, switch => if tiers[switch] == unreached {
    distances[switch]
  } else {
    tiers[switch]
  })
}

fn count_up(hall: Hall, choose: fn([Candidate]) -> List<Switch>) -> List<Int> {
  var tiers = List.filled(hall.names.size, unreached)
  var joining = copy hall.customer_facing, waiting = Set<Switch>(), tier = 1
  while not joining.is_empty() {
    for switch in joining { tiers[switch] = tier }
    for switch in joining { waiting.extend(hall.neighbors(switch)) }
    waiting.retain(switch => tiers[switch] == unreached)

    joining = choose(waiting.keys().map(switch => {
      neighbors = hall.neighbors(switch)
      Candidate {
        switch,
        below: neighbors.count(neighbor => tiers[neighbor] != unreached),
        beside: neighbors.count(neighbor => waiting.has(neighbor)),
      }
    }))

    tier += 1
  }

  tiers
}

// A spine with a stray cable to a leaf turns up among the aggregation switches, with one neighbor
// below it and many beside it. It waits for a later tier if it leans sideways over twice as much as
// is usual. Half of the candidates always join, so none waits forever.
fn next_tier(candidates: [Candidate]) -> List<Switch> {
  if candidates.is_empty() { return [] }

  usual_below = median(candidates.map(candidate => candidate.below))
  usual_beside = median(candidates.map(candidate => candidate.beside))
  candidates.filter_map(candidate => {
    belongs_higher = candidate.beside > max(candidate.below, usual_beside)
      and candidate.beside * usual_below > 2 * usual_beside * candidate.below
    if belongs_higher { none } else { candidate.switch }
  })
}

// How many of these are in one tier.
pub fn width(tiers: [Int], tier: Int) -> Int { tiers.count(other => other == tier) }

pub fn leaf_count(tiers: [Int], switches: [Switch]) -> Int {
  switches.count(switch => tiers[switch] == 1)
}

pub fn median(numbers: [Int]) -> Int { numbers.sorted()[(numbers.size - 1) / 2] }
