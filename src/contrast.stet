// Finds the cables that set variants apart, without taking any variant to be the right one.
import ./departures { without }
import ./seating
import ./wiring { Link, Wiring }

// Returns the links of each wiring that not all of the wirings have.
pub fn varying_links(wirings: [Wiring]) -> List<List<Link>> {
  first = wirings.first() else return []

  // The first wiring's places are only a common way to number them all.
  renumberings = wirings.map(wiring => {
    var moves = wiring.places()
    for common_place, seat in seating.arrange(first, wiring) {
      if seat is some(place) { moves[place] = common_place }
    }

    moves
  })

  var common = copy first.links
  for at, wiring in wirings {
    common =
      without(common, without(common, wiring.links.map(link => link.moved(renumberings[at]))))
  }

  List.filled_by(wirings.size, at => {
    originals = Map.of(wirings[at].links, link => (link.moved(renumberings[at]), link))
    renumbered = wirings[at].links.map(link => link.moved(renumberings[at]))
    without(renumbered, common).map(link => originals[link])
  })
}

test "only the cables that some variant lacks are picked out, whatever the order of the places" {
  down = Link { from: 0, to: :place(1) }
  doubled = Wiring([2, 1], [down, down, Link { from: 0, to: :shared(7) }])
  flipped =
    Wiring([1, 2], [down, Link { from: 1, to: :shared(7) }, Link { from: 1, to: :shared(8) }])
  expect varying_links([doubled, flipped]) == [[down], [Link { from: 1, to: :shared(8) }]]
  expect varying_links([flipped, doubled]) == [[Link { from: 1, to: :shared(8) }], [down]]
  expect varying_links([doubled]) == [[]]
}
