// Writes a finding as text. It's complete: a reader could rebuild the cable list from it.
import ./finding { Exception, Finding }
import ./hall { Hall }
import ./ignoring { Ignored }
import ./stacks { Stack }
import ./summary { Summary }
import ./tiers
import ./wording

pub fn write(hall: Hall, finding: Finding, ignored: Ignored = ignoring.nothing) -> Text {
  var out = "{Summary(hall, finding, ignored).lines().join("\n")}\n"
  match finding.verdict {
    :patterns(patterns, exceptions) => {
      for exception in exceptions { add_exception(edit out, hall, finding, exception, patterns) }
      for at, copies in patterns {
        add_stack(edit out, hall, wording.pattern_title(patterns, at), copies)
      }
    }
    :variants(variants) => for at, variant in variants {
      add_stack(edit out, hall, "Variant {at + 1}", variant)
    }
  }

  add_section(edit out, "Cables between groups", wording.cable_lines(hall, finding.between_groups))
  add_section(
    edit out,
    "Cables outside the groups",
    wording.cable_lines(hall, finding.outside_groups),
  )
  add_section(edit out, "Switches in no group", ungrouped_lines(hall, finding))
  add_section(
    edit out,
    "Cables of ignored switches",
    wording.cable_lines(ignored.rows, ignored.rows.cables),
  )
  out
}

fn add_exception(
  edit out: Text,
  hall: Hall,
  finding: Finding,
  exception: Exception,
  patterns: [Stack],
) {
  pattern = patterns[exception.pattern]
  names = wording.seat_names(hall, exception, pattern)
  group = wording.group_name(exception.group)
  missing = wording.link_lines(hall, names, exception.departures.missing)
  extra = wording.link_lines(hall, names, wording.extra_links(hall, finding, exception, pattern))

  var lines: List<Text> = ["{group}: {names.join(" ")}"]
  lines += missing.map(line => "missing {line}")
  lines += extra.map(line => "extra {line}")
  title = wording.exception_title(patterns, exception)
  add_section(edit out, "{title}: {wording.tally(exception, pattern)}", lines)
}

// The cables are written with the first group's names, and each group's switches in the same order.
fn add_stack(edit out: Text, hall: Hall, title: Str, stack: Stack) {
  var lines = stack.members.map(member => {
    "{wording.group_name(member.group)}: {wording.names_of(hall, member.switches).join(" ")}"
  })

  names = wording.names_of(hall, stack.members[0].switches)
  lines += wording.link_lines(hall, names, stack.wiring.links)
  add_section(edit out, "{title}: {stack.members.size.with_noun("group", "groups")}", lines)
}

fn ungrouped_lines(hall: Hall, finding: Finding) -> List<Text> {
  var by_tier = Map<Int, List<Text>>()
  for switch, tier in finding.survey.tiers {
    if not finding.survey.group_of.has(switch) {
      by_tier.get_or_insert(tier, []).push(wording.name(hall, switch))
    }
  }

  by_tier.keys().sorted().map(tier => {
    heading: Text = if tier == tiers.unreached { "no tier" } else { "tier {tier}" }
    "{heading}: {by_tier[tier].join(" ")}"
  })
}

fn add_section(edit out: Text, title: Str, lines: [Text]) {
  if lines.is_empty() { return }
  out.add("\n{title}\n")
  for line in lines { out.add("  {line}\n") }
}
