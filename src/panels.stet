// Decides what each panel of the picture shows: a stack, an exception, or a list of other cables.
import ./contrast
import ./departures { without }
import ./diagram { Diagram, Mark, Node, Role, Wire }
import ./diagram_audit
import ./finding { Exception, Finding }
import ./hall { Cable, Hall, Switch }
import ./stacks { Member, Stack }
import ./wiring { End, Link }
import ./wording

// A line in the list below a diagram.
pub data Item { text: Text, mark: Mark = :plain }

pub data Panel { heading: Text, note: Text, diagram: Diagram?, items: List<Item> }

data MarkedLink { link: Link, mark: Mark }

// With more shared switches than this, those that are cabled alike are drawn as one box.
const most_shared_boxes = 40

// Returns the panels in sections, each of which starts a new row of the picture.
pub fn sections(hall: Hall, finding: Finding) -> List<List<Panel>> {
  claim diagram_audit.are_true(diagrams_in(result), hall, finding)

  all = unchecked_sections(hall, finding)
  if not diagram_audit.are_true(diagrams_in(all), hall, finding) {
    panic("the picture doesn't match the cable list")
  }

  all
}

pub fn diagrams_in(all: [List<Panel>]) -> List<Diagram> {
  all.flat_map(section => section.filter_map(panel => panel.diagram))
}

fn unchecked_sections(hall: Hall, finding: Finding) -> List<List<Panel>> {
  var all: List<List<Panel>> = match finding.verdict {
    :patterns(patterns, exceptions) => [
      List.filled_by(patterns.size, at => {
        stack_panel(hall, finding, wording.pattern_title(patterns, at), patterns[at], [])
      }),
      exceptions.map(exception => exception_panel(hall, finding, exception, patterns)),
    ]
    :variants(variants) => [variant_panels(hall, finding, variants)]
  }

  between = wording.cable_lines(hall, finding.between_groups)
  outside = wording.cable_lines(hall, finding.outside_groups)
  leaves = wording.names_of(hall, finding.survey.ungrouped_leaves(hall))
  lists = [
    list_panel("Cables between groups", "Each is part of both groups' wiring.", between),
    list_panel("Cables outside the groups", "These aren't compared.", outside),
    list_panel("Switches in no group", "These face customers.", leaves),
  ]
  all.push(lists.filter(panel => not panel.items.is_empty()))
  all.filter(section => not section.is_empty())
}

fn list_panel(heading: Str, note: Str, lines: [Text]) -> Panel {
  Panel { heading, note, diagram: none, items: items(lines, "", :plain) }
}

fn items(lines: [Text], prefix: Str, mark: Mark) -> List<Item> {
  lines.map(line => Item { text: "{prefix}{line}", mark })
}

fn variant_panels(hall: Hall, finding: Finding, variants: [Stack]) -> List<Panel> {
  varying = contrast.varying_links(variants.map(variant => variant.wiring))
  List.filled_by(variants.size, at => {
    stack_panel(hall, finding, "Variant {at + 1}", variants[at], varying[at])
  })
}

fn stack_panel(hall: Hall, finding: Finding, title: Str, stack: Stack, varying: [Link]) -> Panel {
  front = stack.members[0]
  nodes = front.switches.map(switch => switch_node(hall, finding, switch, :member))
  links = marked(without(stack.wiring.links, varying), :plain) + marked(varying, :varying)
  sheets = stack.members.size - 1
  behind: Text = if sheets == 0 { "" } else { ", with {sheets} more behind it" }
  Panel {
    heading: "{title}: {stack.members.size.with_noun("group", "groups")}",
    note: "Drawn as {wording.group_name(front.group)}{behind}",
    diagram: Diagram { ..wired(hall, finding, nodes, links), sheets },
    items: stack.members.map(member => Item { text: member_line(hall, finding, member) }),
  }
}

// Names a group by the first and last of its lowest switches, as in "group 2: leaf5 … leaf8".
fn member_line(hall: Hall, finding: Finding, member: Member) -> Text {
  switches = member.switches.sorted_by(switch => (finding.survey.tiers[switch], switch))
  lowest = switches.chunks_by(switch => finding.survey.tiers[switch])[0]
  remark = if finding.references.has(member.group) { " (reference)" } else { "" }
  "{wording.group_name(member.group)}: {span(hall, lowest)}{remark}"
}

fn span(hall: Hall, switches: [Switch]) -> Text {
  first = wording.name(hall, switches[0])
  if switches.size == 1 {
    first
  } else {
    "{first} … {wording.name(hall, switches[switches.size - 1])}"
  }
}

// An exception's switches are in the pattern's places, so the two diagrams line up.
fn exception_panel(hall: Hall, finding: Finding, exception: Exception, patterns: [Stack]) -> Panel {
  pattern = patterns[exception.pattern]
  found = exception.departures
  names = wording.seat_names(hall, exception, pattern)
  nodes = List.filled_by(names.size, place => match found.seats[place] {
    none => Node { label: names[place], tier: pattern.wiring.tiers[place], role: :absent }
    some(switch) => {
      switch_node(
        hall,
        finding,
        switch,
        if place < pattern.wiring.size() { :member } else { :spare },
      )
    }
  })

  extra = wording.extra_links(hall, finding, exception, pattern)
  links = marked(without(pattern.wiring.links, found.missing), :plain)
    + marked(found.missing, :missing)
    + marked(extra, :extra)
  Panel {
    heading: "{wording.exception_title(patterns, exception)}: {wording.group_name(exception.group)}",
    note: wording.tally(exception, pattern),
    diagram: wired(hall, finding, nodes, links),
    items: items(wording.link_lines(hall, names, found.missing), "missing ", :missing)
      + items(wording.link_lines(hall, names, extra), "extra ", :extra),
  }
}

fn marked(links: [Link], mark: Mark) -> List<MarkedLink> {
  links.map(link => MarkedLink { link, mark })
}

fn switch_node(hall: Hall, finding: Finding, switch: Switch, role: Role) -> Node {
  Node {
    label: wording.name(hall, switch),
    tier: finding.survey.tiers[switch],
    role,
    switches: [switch],
  }
}

// Makes a diagram from a node for each place, by adding the links and whatever they lead to.
fn wired(hall: Hall, finding: Finding, take nodes: List<Node>, links: [MarkedLink]) -> Diagram {
  var wires = List<Wire>(), elsewhere_by_tier = Map<Int, Int>()
  var cables_of = Map<Switch, List<(Int, Mark)>>()
  for each_link in links {
    (from, mark) = (each_link.link.from, each_link.mark)
    match each_link.link.to {
      :place(place) => wires.push(Wire { a: from, b: place, mark })
      :shared(switch) => cables_of.get_or_insert(switch, []).push((from, mark))
      :other_group => {
        tier = nodes[from].tier
        if not elsewhere_by_tier.has(tier) {
          elsewhere_by_tier[tier] = nodes.size
          nodes.push(Node { label: "another group", tier, role: :outsider })
        }

        wires.push(Wire { a: from, b: elsewhere_by_tier[tier], mark })
      }
    }
  }

  for bundle in bundles(finding, cables_of) {
    for (from, mark) in cables_of[bundle[0]] { wires.push(Wire { a: from, b: nodes.size, mark }) }
    first = switch_node(hall, finding, bundle[0], :outsider)
    label = "{span(hall, bundle)} ({bundle.size})"
    nodes.push(
      if bundle.size == 1 {
        first
      } else {
        Node { ..first, label, role: :bundle, switches: bundle }
      }
    )
  }

  Diagram { nodes, wires }
}

// The shared switches for each box, in order of name. One with a marked cable always has its own.
fn bundles(finding: Finding, cables_of: Map<Switch, List<(Int, Mark)>>) -> List<List<Switch>> {
  switches = cables_of.keys().sorted()
  switches
    .group_by(switch => {
      cables = cables_of[switch]
      is_alone = switches.size <= most_shared_boxes or cables.any(((_, mark)) => mark != :plain)
      (if is_alone { some(switch) } else { none }, finding.survey.tiers[switch], cables)
    })
    .values()
}
