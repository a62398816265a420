// Rebuilds the cable list from a finding alone, to check the finding before anyone sees it.
import ./departures { without }
import ./finding { Finding }
import ./hall { Cable, Switch }
import ./stacks { Stack }
import ./wiring { Link }

// What a finding says about one group.
data Account { group: Int, seats: List<Switch?>, links: List<Link> }

// Whether the finding stands for exactly these sorted cables, and accounts for each cable of a
// group in that group's own wiring. A stacked group therefore has the stack's wiring and no more.
pub fn reproduces(finding: Finding, cables: [Cable]) -> Bool {
  rebuild(finding) is some(rebuilt) and rebuilt.sorted() == cables
}

// Returns none if the finding contradicts itself.
fn rebuild(finding: Finding) -> List<Cable>? {
  accounts = try accounts_of(finding)
  var owners = Map<Switch, Int>()
  for account in accounts {
    for switch in account.seats.filter_map(seat => seat) {
      if owners.has(switch) { return none }
      owners[switch] = account.group
    }
  }

  // The report and the picture count and number the groups by the survey.
  if accounts.size != finding.survey.groups.size or owners != finding.survey.group_of {
    return none
  }

  var cables = List<Cable>(), open_ends = List<Switch>()
  for account in accounts {
    for link in account.links {
      near = try account.seats[link.from]
      match link.to {
        :place(place) => cables.push(Cable.between(near, try account.seats[place]))
        :shared(far) => if owners.has(far) {
          return none
        } else {
          cables.push(Cable.between(near, far))
        }
        :other_group => open_ends.push(near)
      }
    }
  }

  var joined_ends = List<Switch>()
  for cable in finding.between_groups {
    if (try owners.get(cable.low)) == (try owners.get(cable.high)) { return none }
    joined_ends.append([cable.low, cable.high])
  }

  if open_ends.sorted() != joined_ends.sorted() { return none }
  if finding.outside_groups.any(cable => owners.has(cable.low) or owners.has(cable.high)) {
    return none
  }

  cables + finding.between_groups + finding.outside_groups
}

fn accounts_of(finding: Finding) -> List<Account>? {
  match finding.verdict {
    :variants(variants) => variants.flat_map(stack => stacked(stack))
    :patterns(patterns, exceptions) => {
      var accounts = patterns.flat_map(stack => stacked(stack))
      for exception in exceptions {
        copies = try patterns.get(exception.pattern)
        found = exception.departures
        if not without(found.missing, copies.wiring.links).is_empty() { return none }
        links = without(copies.wiring.links, found.missing) + found.extra
        accounts.push(Account { group: exception.group, seats: found.seats, links })
      }

      accounts
    }
  }
}

fn stacked(stack: Stack) -> List<Account> {
  stack.members.map(member => {
    seats = member.switches.map(switch => some(switch))
    Account { group: member.group, seats, links: stack.wiring.links }
  })
}
