// Compares a group with the pattern, cable by cable.
import ./hall { Hall, Switch, cables_between }
import ./seating
import ./wiring { Link, Survey, Wiring, cables_for, is_possible, seated_at, shares_no_member }

pub data Departures {
  // The switch in each of the pattern's places, or none if the group lacks it. Any switches that
  // the pattern has no place for come after those.
  seats: List<Switch?>,
  missing: List<Link>,
  extra: List<Link>,
}

pub fn Departures.count(self) -> Int { @missing.size + @extra.size }

pub fn Departures.missing_switches(self) -> Int { @seats.count(seat => seat is none) }

pub fn Departures.extra_switches(self, pattern: Wiring) -> Int { @seats.size - pattern.size() }

// Whether just the shortfall is called missing and just the surplus extra, going by the cable list.
pub spec fn are_true(found: Departures, hall: Hall, survey: Survey, planned: [Link]) -> Bool {
  every link: Link {
    there = if is_possible(survey, found.seats, link) {
      cables_for(hall, survey, found.seats, link)
    } else {
      0
    }

    found.missing.count_of(link) == max(planned.count_of(link) - there, 0)
      and found.extra.count_of(link) == max(there - planned.count_of(link), 0)
  }
}

// Whether every cable to pull is there, and none to add would be one more than the pattern has.
pub spec fn are_harmless(found: Departures, hall: Hall, planned: [Link]) -> Bool {
  every link: Link {
    if switches_of(found.seats, link) is some((near, far)) {
      there = cables_between(hall.cables, near, far)
      found.extra.count_of(link) <= there
        and (not found.missing.has(link)
          or there + found.missing.count_of(link) <= planned.count_of(link))
    }
  }
}

// The two switches that a link names. That's none for an empty place or "another group".
pub spec fn switches_of(seats: [Switch?], link: Link) -> (Switch, Switch)? {
  near = seated_at(seats, link.from) else return none
  match link.to {
    :place(place) => if seated_at(seats, place) is some(far) { (near, far) } else { none }
    :shared(far) => (near, far)
    :other_group => none
  }
}

pub fn find(hall: Hall, survey: Survey, pattern: Wiring, switches: [Switch]) -> Departures {
  claim are_true(result, hall, survey, pattern.links)
  claim if shares_no_member(survey, pattern.links)
      and switches.all(own => survey.group_of.has(own)) {
    are_harmless(result, hall, pattern.links)
  }

  places = seating.arrange(pattern, survey.wiring(hall, switches))
  seats = places.map(seat => seat.map(place => switches[place]))
  compare(seats, pattern.links, survey.links(hall, seats))
}

fn compare(seats: [Switch?], planned: [Link], found: [Link]) -> Departures {
  claim result.seats == seats

  // The pattern, less what's missing and with what's extra, is what was found.
  claim every link: Link {
    planned.count_of(link) - result.missing.count_of(link) + result.extra.count_of(link)
      == found.count_of(link)
  }

  // Nobody is sent to add a cable where there are enough, or to pull one that the pattern needs.
  claim every link: Link {
    if found.count_of(link) >= planned.count_of(link) { result.missing.count_of(link) == 0 }
  }

  claim every link: Link {
    if found.count_of(link) <= planned.count_of(link) { result.extra.count_of(link) == 0 }
  }

  Departures { seats, missing: without(planned, found), extra: without(found, planned) }
}

// Each of the `removed` links cancels one equal link, so parallel cables are counted one by one.
pub fn without(links: [Link], removed: [Link]) -> List<Link> {
  claim every link: Link {
    result.count_of(link) == max(links.count_of(link) - removed.count_of(link), 0)
  }

  var to_cancel = Map<Link, Int>()
  for at, link in removed {
    invariant every any_link: Link {
      (to_cancel.get(any_link) else 0) == removed[..at].count_of(any_link)
    }

    to_cancel.increment(link)
  }

  var left = List<Link>()
  for at, link in links {
    invariant every any_link: Link {
      surplus = links[..at].count_of(any_link) - removed.count_of(any_link)
      left.count_of(any_link) == max(surplus, 0)
        and (to_cancel.get(any_link) else 0) == max(-surplus, 0)
    }

    count = to_cancel.get(link) else 0
    if count > 0 { to_cancel[link] = count - 1 } else { left.push(link) }
  }

  left
}
