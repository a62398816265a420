// The words that the report and the picture have in common.
import json
import ./finding { Exception, Finding }
import ./hall { Cable, Hall, Switch }
import ./ignoring { Ignored }
import ./stacks { Stack }
import ./wiring { End, Link }

// A switch's name, in quotes if it could be taken for anything else in a line of text.
pub fn name(hall: Hall, switch: Switch) -> Text { quoted_if_odd(hall.names[switch]) }

pub fn quoted_if_odd(written: Str) -> Text {
  is_plain = written is not "" | "--"
    and not written.chars.any(char => char.is_space() or char is '"' | '(' | ')' | '[' | ']')
  if is_plain { written } else { json.quote(written) }
}

pub fn group_name(group: Int) -> Text { "group {group + 1}" }

pub fn totals(hall: Hall, finding: Finding) -> Text {
  switches = hall.names.size.with_noun("switch", "switches")
  tiers = (finding.survey.tiers.max() else 0).with_noun("tier", "tiers")
  groups = finding.survey.groups.size.with_noun("group", "groups")
  "{hall.cables.size.with_noun("cable", "cables")}, {switches}, {tiers}, {groups}"
}

pub fn conclusion(finding: Finding) -> Text {
  match finding.verdict {
    :patterns(patterns, exceptions) => {
      match_counts(patterns.sum(pattern => pattern.members.size), patterns.size, exceptions.size)
    }
    :variants([]) => "No customer-facing switch has a cable, so there's no pattern."
    :variants([_]) => "No group is repeated, so there's no pattern."
    :variants(variants) => {
      "No wiring has a majority. There are {variants.size.with_commas()} variants."
    }
  }
}

fn match_counts(copies: Int, patterns: Int, exceptions: Int) -> Text {
  if copies + exceptions == 1 { return "The only group is the reference." }

  matching = copies.with_noun("group matches", "groups match")
  named: Text = if patterns == 1 { "the pattern" } else { "the {patterns.with_commas()} patterns" }
  if exceptions == 0 { return "All {matching} {named}." }

  departing = exceptions.with_noun("departs", "depart")
  "{matching} {named}, and {departing} from {if patterns == 1 { "it" } else { "them" }}."
}

// A pattern only has a number if there are several.
pub fn pattern_title(patterns: [Stack], at: Int) -> Text {
  if patterns.size == 1 { "Pattern" } else { "Pattern {at + 1}" }
}

pub fn exception_title(patterns: [Stack], exception: Exception) -> Text {
  if patterns.size == 1 { "Exception" } else { "Exception to pattern {exception.pattern + 1}" }
}

// Says what the conclusion leaves out, so that "all match" isn't taken for more than it is.
pub fn caveat(hall: Hall, finding: Finding) -> Text? {
  cables = finding.outside_groups.size

  // A listed switch that's above tier 1 is one that the groups share.
  hubs = hall.customer_facing.count(switch => finding.survey.tiers[switch] != 1)
  switches = strays(hall, finding).size + hubs
  var parts = List<Text>()
  if cables > 0 { parts.push(cables.with_noun("cable", "cables")) }
  if switches > 0 {
    parts.push(switches.with_noun("customer-facing switch", "customer-facing switches"))
  }

  if parts.is_empty() { none } else { "Not compared, being in no group: {parts.join(" and ")}." }
}

// The names of the leaves that are in no group.
pub fn strays(hall: Hall, finding: Finding) -> List<Text> {
  var names = List<Text>()
  for switch, tier in finding.survey.tiers {
    if tier == 1 and not finding.survey.group_of.has(switch) { names.push(name(hall, switch)) }
  }

  names
}

// A heading and then the names of the leaves that the customer list leaves out, if there are any.
pub fn unlisted_leaves(hall: Hall, finding: Finding) -> List<Text> {
  listed = Set.of(hall.customer_facing)
  var words: List<Text> = ["Cabled as a leaf, but not in the customer list:"]
  for switch, tier in finding.survey.tiers {
    if tier == 1 and not listed.has(switch) { words.push(name(hall, switch)) }
  }

  if words.size == 1 { [] } else { words }
}

// A heading and then the references, if there are any.
pub fn references(finding: Finding) -> List<Text> {
  last = finding.references.last() else return []
  var words: List<Text> = ["Reference:"]
  for group in finding.references {
    words.push(if group == last { group_name(group) } else { "{group_name(group)}," })
  }

  words
}

// Says that most groups disagree with the references, if they do.
pub fn warning(finding: Finding) -> Text? {
  share =
    "{(try finding.overruled).with_commas()} of the {finding.survey.groups.size.with_commas()}"
  "Check the reference: {share} groups share a wiring that no reference has."
}

// A heading, the ignored switches if there are any, and the number of their cables.
pub fn ignored_switches(ignored: Ignored) -> List<Text> {
  if ignored.names.is_empty() { return [] }

  var words: List<Text> = ["Ignored:"]
  words += ignored.names.map(written => quoted_if_odd(written))
  words.push("({ignored.rows.cables.size.with_noun("cable", "cables")})")
  words
}

// Such as "2 cables missing, 1 extra cable".
pub fn tally(exception: Exception, pattern: Stack) -> Text {
  found = exception.departures
  lacking = found.missing_switches()
  spare = found.extra_switches(pattern.wiring)
  var parts = List<Text>()
  if lacking > 0 {
    parts.push(lacking.with_noun("switch missing", "switches missing"))
  }

  if spare > 0 {
    parts.push(spare.with_noun("extra switch", "extra switches"))
  }

  missing = found.missing.size
  if missing > 0 {
    parts.push(missing.with_noun("cable missing", "cables missing"))
  }

  extra = found.extra.size
  if extra > 0 { parts.push(extra.with_noun("extra cable", "extra cables")) }
  parts.join(", ")
}

// The name of the switch in each place. An empty place has the name of the pattern's switch there,
// in square brackets.
pub fn seat_names(hall: Hall, exception: Exception, pattern: Stack) -> List<Text> {
  seats = exception.departures.seats
  List.filled_by(seats.size, place => {
    if seats[place] is some(switch) { return name(hall, switch) }
    "[{name(hall, pattern.members[0].switches[place])}]"
  })
}

// The extra cables, with the far switch named for those that lead to another group. It stays
// unnamed if the pattern has such a cable there too, since either one could be the extra.
pub fn extra_links(
  hall: Hall,
  finding: Finding,
  exception: Exception,
  pattern: Stack,
) -> List<Link> {
  var links = List<Link>()
  for link, alike in exception.departures.extra.group_by(link => link) {
    if link.to != :other_group or pattern.wiring.links.has(link) {
      links.extend(alike)
      continue
    }

    near = exception.departures.seats[link.from] else panic("an extra cable has a switch")
    for far in hall.far_ends[near] {
      if finding.survey.group_of.get(far) is some(group) and group != exception.group {
        links.push(Link { from: link.from, to: :shared(far) })
      }
    }
  }

  links
}

// A line for each pair of switches, such as "a -- b (x2)". `names` has a name for each place.
pub fn link_lines(hall: Hall, names: [Text], links: [Link]) -> List<Text> {
  counted(links.map(link => "{names[link.from]} -- {end_name(hall, names, link.to)}"))
}

pub fn cable_lines(hall: Hall, cables: [Cable]) -> List<Text> {
  counted(cables.map(cable => "{name(hall, cable.low)} -- {name(hall, cable.high)}"))
}

fn end_name(hall: Hall, names: [Text], end: End) -> Text {
  match end {
    :place(place) => names[place]
    :shared(switch) => name(hall, switch)
    :other_group => "(another group)"
  }
}

fn counted(lines: [Text]) -> List<Text> {
  var counts = Map<Text, Int>()
  for line in lines { counts.increment(line) }
  counts.map((line, count) => if count == 1 { line } else { "{line} (x{count})" })
}
