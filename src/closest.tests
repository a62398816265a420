// A slow, plain model of how far one group is from another. It tries every way to pair their
// switches, and goes by the cable list alone.
import ./hall { Hall, Switch }
import ./wiring { Survey }

// Stands for the far end of any cable to another group.
const elsewhere = -1

// The fewest missing and extra cables, and the number of missing and extra switches.
pub fn distance(hall: Hall, survey: Survey, pattern: Int, group: Int) -> (Int, Int) {
  (planned, actual) = (cables_of(hall, survey, pattern), cables_of(hall, survey, group))
  distances = pairings(survey, survey.groups[pattern], survey.groups[group]).map(partners => {
    var extra = copy actual, missing = 0
    for (a, b) in planned {
      // A switch with no partner keeps its own number, which none of the group's cables has.
      ends = in_order(partners.get(a) else a, partners.get(b) else b)
      if extra.find(ends) is some(at) { _ = extra.remove(at) } else { missing += 1 }
    }

    switches = survey.groups[pattern].size + survey.groups[group].size - 2 * partners.size
    (missing + extra.size, switches)
  })

  distances.min() else panic("there's always a pairing")
}

fn in_order(a: Int, b: Int) -> (Int, Int) { (min(a, b), max(a, b)) }

fn cables_of(hall: Hall, survey: Survey, group: Int) -> List<(Int, Int)> {
  own = survey.groups[group]
  hall.cables.filter(cable => own.has(cable.low) or own.has(cable.high)).map(cable => {
    [a, b] = [cable.low, cable.high].map(end => {
      if own.has(end) or not survey.group_of.has(end) { end } else { elsewhere }
    }) else panic("a cable has two ends")

    in_order(a, b)
  })
}

// Every way to give the switches partners in their own tiers, as far as there are enough.
fn pairings(survey: Survey, switches: [Switch], free: [Switch]) -> List<Map<Switch, Switch>> {
  first = switches.first() else return [Map()]
  peers = free.filter(other => survey.tiers[other] == survey.tiers[first])
  rivals = switches.count(other => survey.tiers[other] == survey.tiers[first])
  var all = if peers.size < rivals { pairings(survey, switches[1..], free) } else { [] }
  for peer in peers {
    for rest in pairings(survey, switches[1..], free.filter(other => other != peer)) {
      var partners = copy rest
      partners[first] = peer
      all.push(partners)
    }
  }

  all
}
