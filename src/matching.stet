// Decides exactly whether two wirings are the same but for the order of their places. Places get
// colors that depend only on their neighbors, and a search settles the places that still look
// alike.
import splitmix
import ./wiring { Place, Wiring }

type Colors = List<u64>

// Equal for wirings that match, and nearly always different for those that don't.
pub fn fingerprint(wiring: Wiring) -> List<u64> { first_colors(wiring).sorted() }

// If the wirings match, returns the place in `right` for each place in `left`.
pub fn find(left: Wiring, right: Wiring) -> List<Place>? {
  search(left, first_colors(left), right, first_colors(right))
}

fn search(left: Wiring, left_colors: Colors, right: Wiring, right_colors: Colors) -> List<Place>? {
  if left_colors.sorted() != right_colors.sorted() { return none }

  // Places of one color are usually interchangeable, so pairing them in order tends to work.
  lookalikes = right.places().group_by(place => right_colors[place])
  var moves = List.filled(left.size(), 0)
  for color, alike in left.places().group_by(place => left_colors[place]) {
    for at, place in alike { moves[place] = lookalikes[color][at] }
  }

  misfits = left.places().filter(place => not fits(left, right, moves, place))
  if misfits.is_empty() { return moves }

  place = try misfits.first_where(misfit => lookalikes[left_colors[misfit]].size > 1)
  pinned_left = pin(left, left_colors, place)
  var dead_ends = List<Colors>()
  for candidate in lookalikes[left_colors[place]] {
    pinned_right = pin(right, right_colors, candidate)

    // A candidate that mirrors a dead end is one too. Without this test, a wiring with many
    // interchangeable parts could take factorial time.
    if dead_ends.any(dead_end => search(right, dead_end, right, pinned_right) is not none) {
      continue
    }

    if search(left, pinned_left, right, pinned_right) is some(found) { return found }
    dead_ends.push(pinned_right)
  }

  none
}

// Whether the place has the same tier and the same cables as the one that it's moved to.
fn fits(left: Wiring, right: Wiring, moves: [Place], place: Place) -> Bool {
  target = moves[place]
  left.tiers[place] == right.tiers[target]
    and left.ends[place].size == right.ends[target].size
    and left.ends[place].all((end, count) => right.cables_to(target, end.moved(moves)) == count)
}

fn first_colors(wiring: Wiring) -> Colors { refine(wiring, wiring.tiers.map(tier => u64(tier))) }

// Gives one place a color of its own, and spreads the difference.
fn pin(wiring: Wiring, take colors: Colors, place: Place) -> Colors {
  colors[place] = blend(colors[place], 1)
  refine(wiring, colors)
}

// Mixes each place's color with its neighbors', until that tells no more places apart.
fn refine(wiring: Wiring, take colors: Colors) -> Colors {
  loop {
    count_before = Set.of(colors).size
    colors = List.filled_by(wiring.size(), place => {
      var around: u64 = 0
      for end, count in wiring.ends[place] {
        far: u64 = match end {
          :place(other) => if other == place { 1 } else { blend(2, colors[other]) }
          :shared(switch) => blend(3, u64(switch))
          :other_group => 4
        }

        around = around +% blend(far, u64(count))
      }

      blend(colors[place], around)
    })

    if Set.of(colors).size <= count_before { return colors }
  }
}

fn blend(a: u64, b: u64) -> u64 { splitmix.mix(splitmix.mix(a +% splitmix.increment) +% b) }
