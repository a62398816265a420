// The lines that the report and the picture both begin with.
import ./finding { Finding }
import ./hall { Hall }
import ./ignoring { Ignored }
import ./wording

pub data Summary { totals: Text, conclusion: Text, caveat: Text?, remarks: List<Remark> }

// A line that only some summaries have. The picture may wrap a list between any two of its parts,
// and puts a warning on a banner.
pub type Remark = list(List<Text>) | warning(Text)

pub fn Summary.new(hall: Hall, finding: Finding, ignored: Ignored) -> Summary {
  remarks = [
    unlisted_leaves(hall, finding),
    references(finding),
    overruled_majority(finding),
    ignored_switches(ignored),
  ]

  Summary {
    totals: totals(hall, finding),
    conclusion: conclusion(finding),
    caveat: caveat(hall, finding),
    remarks: remarks.filter_map(remark => remark),
  }
}

pub fn Summary.lines(self) -> List<Text> {
  var lines: List<Text> = [@totals, @conclusion]
  if @caveat is some(line) { lines.push(line) }
  lines + @remarks.map(remark => match remark {
    :list(parts) => parts.join(" ")
    :warning(line) => line
  })
}

fn totals(hall: Hall, finding: Finding) -> Text {
  switches = hall.names.size.with_noun("switch", "switches")
  tiers = (finding.survey.tiers.max() else 0).with_noun("tier", "tiers")
  groups = finding.survey.groups.size.with_noun("group", "groups")
  "{hall.cables.size.with_noun("cable", "cables")}, {switches}, {tiers}, {groups}"
}

fn conclusion(finding: Finding) -> Text {
  match finding.verdict {
    :patterns(patterns, exceptions) => {
      match_counts(patterns.sum(pattern => pattern.members.size), patterns.size, exceptions.size)
    }
    :variants([]) => "No customer-facing switch has a cable, so there's no pattern."
    :variants([_]) => "No group is repeated, so there's no pattern."
    :variants(variants) => {
      "No wiring has a majority. There are {variants.size.with_commas()} variants."
    }
  }
}

fn match_counts(copies: Int, patterns: Int, exceptions: Int) -> Text {
  if copies + exceptions == 1 { return "The only group is the reference." }

  matching = copies.with_noun("group matches", "groups match")
  named: Text = if patterns == 1 { "the pattern" } else { "the {patterns.with_commas()} patterns" }
  if exceptions == 0 { return "All {matching} {named}." }

  departing = exceptions.with_noun("departs", "depart")
  "{matching} {named}, and {departing} from {if patterns == 1 { "it" } else { "them" }}."
}

// Says what the conclusion leaves out, so that "all match" isn't taken for more than it is.
fn caveat(hall: Hall, finding: Finding) -> Text? {
  cables = finding.outside_groups.size

  // A listed switch that's above tier 1 is one that the groups share.
  hubs = hall.customer_facing.count(switch => finding.survey.tiers[switch] != 1)
  switches = finding.survey.ungrouped_leaves(hall).size + hubs
  var parts = List<Text>()
  if cables > 0 { parts.push(cables.with_noun("cable", "cables")) }
  if switches > 0 {
    parts.push(switches.with_noun("customer-facing switch", "customer-facing switches"))
  }

  if parts.is_empty() { none } else { "Not compared, being in no group: {parts.join(" and ")}." }
}

fn unlisted_leaves(hall: Hall, finding: Finding) -> Remark? {
  listed = Set.of(hall.customer_facing)
  leaves = hall.switches().filter(leaf => finding.survey.tiers[leaf] == 1 and not listed.has(leaf))
  if leaves.is_empty() { return none }

  headed("Cabled as a leaf, but not in the customer list:", wording.names_of(hall, leaves))
}

fn references(finding: Finding) -> Remark? {
  last = try finding.references.last()
  groups = finding.references.map(group => {
    Text("{wording.group_name(group)}{if group == last { "" } else { "," }}")
  })

  headed("Reference:", groups)
}

fn overruled_majority(finding: Finding) -> Remark? {
  count = try finding.overruled
  share = "{count.with_commas()} of the {finding.survey.groups.size.with_commas()}"
  :warning("Check the reference: {share} groups share a wiring that no reference has.")
}

fn ignored_switches(ignored: Ignored) -> Remark? {
  if ignored.names.is_empty() { return none }

  var parts = ignored.names.map(written => wording.quoted_if_odd(written))
  parts.push("({ignored.rows.cables.size.with_noun("cable", "cables")})")
  headed("Ignored:", parts)
}

fn headed(heading: Text, parts: [Text]) -> Remark { :list([heading] + parts) }
