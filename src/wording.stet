// The words that the report and the picture have in common.
import json
import ./finding { Exception, Finding }
import ./hall { Cable, Hall, Switch }
import ./stacks { Stack }
import ./wiring { End, Link }

// A switch's name, in quotes if it could be taken for anything else in a line of text.
pub fn name(hall: Hall, switch: Switch) -> Text { quoted_if_odd(hall.names[switch]) }

pub fn names_of(hall: Hall, switches: [Switch]) -> List<Text> {
  switches.map(switch => name(hall, switch))
}

pub fn quoted_if_odd(written: Str) -> Text {
  is_plain = written is not "" | "--"
    and not written.chars.any(char => char.is_space() or char is '"' | '(' | ')' | '[' | ']')
  if is_plain { written } else { json.quote(written) }
}

pub fn group_name(group: Int) -> Text { "group {group + 1}" }

// A pattern only has a number if there are several.
pub fn pattern_title(patterns: [Stack], at: Int) -> Text {
  if patterns.size == 1 { "Pattern" } else { "Pattern {at + 1}" }
}

pub fn exception_title(patterns: [Stack], exception: Exception) -> Text {
  if patterns.size == 1 { "Exception" } else { "Exception to pattern {exception.pattern + 1}" }
}

// Such as "2 cables missing, 1 extra cable".
pub fn tally(exception: Exception, pattern: Stack) -> Text {
  found = exception.departures
  lacking = found.missing_switches()
  spare = found.extra_switches(pattern.wiring)
  var parts = List<Text>()
  if lacking > 0 {
    parts.push(lacking.with_noun("switch missing", "switches missing"))
  }

  if spare > 0 {
    parts.push(spare.with_noun("extra switch", "extra switches"))
  }

  missing = found.missing.size
  if missing > 0 {
    parts.push(missing.with_noun("cable missing", "cables missing"))
  }

  extra = found.extra.size
  if extra > 0 { parts.push(extra.with_noun("extra cable", "extra cables")) }
  parts.join(", ")
}

// The name of the switch in each place. An empty place has the name of the pattern's switch there,
// in square brackets.
pub fn seat_names(hall: Hall, exception: Exception, pattern: Stack) -> List<Text> {
  seats = exception.departures.seats
  List.filled_by(seats.size, place => {
    if seats[place] is some(switch) { return name(hall, switch) }
    "[{name(hall, pattern.members[0].switches[place])}]"
  })
}

// The extra cables, with the far switch named for those that lead to another group. It stays
// unnamed if the pattern has such a cable there too, since either one could be the extra.
pub fn extra_links(
  hall: Hall,
  finding: Finding,
  exception: Exception,
  pattern: Stack,
) -> List<Link> {
  var links = List<Link>()
  for link, alike in exception.departures.extra.group_by(link => link) {
    if link.to != :other_group or pattern.wiring.links.has(link) {
      links.extend(alike)
      continue
    }

    near = exception.departures.seats[link.from] else panic("an extra cable has a switch")
    for far in hall.far_ends[near] {
      if finding.survey.group_of.get(far) is some(group) and group != exception.group {
        links.push(Link { from: link.from, to: :shared(far) })
      }
    }
  }

  links
}

// A line for each pair of switches, such as "a -- b (x2)". `names` has a name for each place.
pub fn link_lines(hall: Hall, names: [Text], links: [Link]) -> List<Text> {
  counted(links.map(link => "{names[link.from]} -- {end_name(hall, names, link.to)}"))
}

pub fn cable_lines(hall: Hall, cables: [Cable]) -> List<Text> {
  counted(cables.map(cable => "{name(hall, cable.low)} -- {name(hall, cable.high)}"))
}

fn end_name(hall: Hall, names: [Text], end: End) -> Text {
  match end {
    :place(place) => names[place]
    :shared(switch) => name(hall, switch)
    :other_group => "(another group)"
  }
}

fn counted(lines: [Text]) -> List<Text> {
  var counts = Map<Text, Int>()
  for line in lines { counts.increment(line) }
  counts.map((line, count) => if count == 1 { line } else { "{line} (x{count})" })
}
