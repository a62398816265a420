// Decides which switch of an odd group stands for which place of the pattern, so that few cables
// depart from it. Finding the fewest is NP-hard, so this is a search. Whatever it returns, the
// departures that follow from it are true ones: a poor seating only makes their list longer.
import random
import ./wiring { Place, Wiring }

// Roughly how many steps to spend on new starts for one group.
const effort = 4_000_000

// Returns the group's place for each of the pattern's, or none if the group's tier is short of
// switches. After those come the group's places that are left over.
pub fn arrange(pattern: Wiring, group: Wiring) -> List<Place?> {
  pair = Pair { plan: padded(pattern, group), actual: padded(group, pattern) }
  most_possible = min(pattern.links.size, group.links.size)

  // The first start is the order of the names. It wins ties, since it's likely what was meant.
  var best = pair.improved(pair.in_order()), rng = random.new(0)
  size = pair.plan.size()
  for _ in 0..(effort / (size * pattern.links.size + 1)).clamp(2, 16 * size + 2) {
    if pair.kept(best) == most_possible { break }
    moves = pair.improved(pair.grown(edit rng))
    if pair.kept(moves) > pair.kept(best) { best = moves }
  }

  best.map(place => if place < group.size() { some(place) } else { none })
}

// Adds places with no cables, until each tier is at least as wide as the other wiring's.
fn padded(wiring: Wiring, other: Wiring) -> Wiring {
  var tiers = copy wiring.tiers
  for tier, places in other.tiers.group_by(tier => tier) {
    width = wiring.tiers.count(own => own == tier)
    if width < places.size { tiers.grow_by(places.size - width, tier) }
  }

  Wiring(tiers, wiring.links)
}

// Two wirings whose tiers are equally wide. `moves` is always the actual place for each planned
// one.
type Pair { plan: Wiring, actual: Wiring }

// While a seating is being built, the move of a place that has none yet.
const unseated = -1

fn Pair.in_order(self) -> List<Place> {
  var free = @actual.places().reversed().group_by(seat => @actual.tiers[seat])
  @plan.tiers.map(tier => free[tier].pop() else panic("the tiers are equally wide"))
}

// How many of the plan's cables are there.
fn Pair.kept(self, moves: [Place]) -> Int {
  // A cable between two places is seen from both, so the others have to be counted twice too.
  var ends = 0
  for place, planned in @plan.ends {
    for end, count in planned {
      weight = if end is :place(other) and other != place { 1 } else { 2 }
      ends += weight * min(count, @actual.cables_to(moves[place], end.moved(moves)))
    }
  }

  ends / 2
}

// How many of one place's planned cables are there, leaving out those to unseated places.
fn Pair.kept_at(self, moves: [Place], place: Place) -> Int {
  var kept = 0
  for end, count in @plan.ends[place] {
    if end is :place(other) and moves[other] == unseated { continue }
    kept += min(count, @actual.cables_to(moves[place], end.moved(moves)))
  }

  kept
}

// Seats the places one at a time, working outward from a random one.
fn Pair.grown(self, edit rng: random.Rng) -> List<Place> {
  var waiting = @plan.places(), free = @actual.places()
  rng.shuffle(edit waiting)
  rng.shuffle(edit free)

  var moves = List.filled(waiting.size, unseated), seated_neighbors = List.filled(waiting.size, 0)
  while waiting.find_max_by(place => seated_neighbors[place]) is some(turn) {
    place = waiting[turn]
    var best = unseated, most_kept = -1
    for seat in free {
      if @actual.tiers[seat] != @plan.tiers[place] { continue }
      moves[place] = seat
      kept = @kept_at(moves, place)
      if kept > most_kept {
        best = seat
        most_kept = kept
      }
    }

    // Its cable to what's seated is missing, so don't guess until another neighbor has a seat.
    if most_kept == 0 and seated_neighbors[place] > 0 {
      moves[place] = unseated
      seated_neighbors[place] = 0
      continue
    }

    moves[place] = best
    _ = waiting.remove(turn)
    free.retain(seat => seat != best)
    for end, _ in @plan.ends[place] {
      if end is :place(other) { seated_neighbors[other] += 1 }
    }
  }

  moves
}

// Swaps two seats of a tier for as long as that keeps more of the plan's cables.
fn Pair.improved(self, take moves: List<Place>) -> List<Place> {
  by_tier = @plan.places().group_by(place => @plan.tiers[place])
  var has_changed = true
  while has_changed {
    has_changed = false
    for place, planned in @plan.ends {
      if @kept_at(moves, place) == planned.values().sum() { continue }
      for other in by_tier[@plan.tiers[place]] {
        before = @kept_at(moves, place) + @kept_at(moves, other)
        moves.swap(place, other)
        if @kept_at(moves, place) + @kept_at(moves, other) > before {
          has_changed = true
        } else {
          moves.swap(place, other)
        }
      }
    }
  }

  moves
}
