import ./finding { examine }
import ./samples { Design, Sample, leaf_spine, pods }

fn report_of(sample: Sample) -> Text { write(sample.hall(), examine(sample.hall())) }

fn in_order(a: Str, b: Str) -> (Text, Text) {
  if a <= b { (a, b) } else { (b, a) }
}

// Rebuilds the cable list from the text, as a reader would, with none of the program's own types.
fn read_back(report: Str) -> List<(Text, Text)> {
  sections =
    report.split_text("\n\n").map(section => section.lines().map(line => Text(line.trim())))
  var cables = List<(Text, Text)>()
  for section in sections {
    if section[0].starts_with("Cables") { cables += cables_in(section, "") }
    if section[0].starts_with("Pattern") or section[0].starts_with("Variant") {
      for names in groups_in(section) { cables += renamed(section, names) }
    }

    if section[0].starts_with("Exception") {
      pattern =
        sections.first_where(other => other[0].starts_with("Pattern")) else panic("no pattern")
      var own = renamed(pattern, groups_in(section)[0])
      for cable in cables_in(section, "missing ") {
        _ = own.remove(own.find(cable) else panic("a missing cable isn't in the pattern"))
      }

      // An extra cable to another group is also under "Cables between groups".
      between =
        sections.filter(s => s[0] == "Cables between groups").flat_map(s => cables_in(s, ""))
      cables += own + cables_in(section, "extra ").filter(cable => not between.has(cable))
    }
  }

  cables.sorted()
}

fn groups_in(section: [Text]) -> List<List<Text>> {
  section
    .filter(line => line.starts_with("group "))
    .map(line => { line.words().list()[2..].map(word => Text(word)) })
}

fn cables_in(section: [Text], prefix: Str) -> List<(Text, Text)> {
  var cables = List<(Text, Text)>()
  for line in section.filter(line => line.contains(" -- ") and not line.contains("(another")) {
    words = (line.strip_prefix(prefix) else continue).words().list()
    count = if words.size == 3 { 1 } else { words[3].trim_chars(count_marks).to_int() else 0 }
    cables.grow_by(count, in_order(words[0], words[2]))
  }

  cables
}

const count_marks = ascii_set("(x)")

// A stack's cables, with these names in place of its first group's.
fn renamed(section: [Text], names: [Text]) -> List<(Text, Text)> {
  first = groups_in(section)[0]
  cables_in(section, "").map(((a, b)) => {
    [x, y] = [a, b].map(end => if first.find(end) is some(at) { copy names[at] } else { copy end })
      else panic("a cable has two ends")
    in_order(x, y)
  })
}

fn expect_reads_back(sample: Sample) {
  expect read_back(report_of(sample)) == sample.cables.map(((a, b)) => in_order(a, b)).sorted()
}

type Fault = unplug(u16) | plug(u16, u16)

test "a damaged hall's report gives back its cable list" (design: Design, faults: List<Fault>) {
  var sample = pods(design, 7)
  names = sample.hall().names + ["new1", "new2"]
  for fault in faults {
    match fault {
      :unplug(at) => if not sample.cables.is_empty() {
        _ = sample.cables.remove(at % sample.cables.size)
      }
      :plug(a, b) => sample = sample.plus(names[a % names.size], names[b % names.size])
    }
  }

  expect_reads_back(sample)
}

test "so does the report of a hall with no design at all" (pairs: List<(u8, u8)>, leaves: u8) {
  expect_reads_back(Sample {
    cables: pairs.map(((a, b)) => ("s{a % 14}", "s{b % 14}")),
    customer_facing: List.filled_by(1 + leaves % 9, leaf => "s{leaf}"),
  })
}

test "variants are listed without a word of blame" {
  expect report_of(leaf_spine(2, 2).minus("l2", "s2")) == """
    3 cables, 4 switches, 2 tiers, 2 groups
    No wiring has a majority. There are 2 variants.

    Variant 1: 1 group
      group 1: l1
      l1 -- s1
      l1 -- s2

    Variant 2: 1 group
      group 2: l2
      l2 -- s1

    Switches in no group
      tier 2: s1 s2

    """
}

test "an extra cable to another group names the far switch" {
  report = report_of(leaf_spine(5, 2).plus("l2", "l4"))
  expect report.contains("  extra l2 -- l4\n") and report.contains("  extra l4 -- l2\n")
}

test "a missing switch goes by the pattern's name for it, in brackets" {
  var sample = pods(:tree, 3).minus("p3-l5", "p3-a1")
  _ = sample.customer_facing.pop()
  expect report_of(sample).contains("""
    Exception: 1 switch missing, 1 cable missing
      group 3: p3-a1 p3-l1 p3-l2 p3-l3 p3-l4 [p1-l5]
      missing p3-a1 -- [p1-l5]
    """)
}

test "a name that could be misread is quoted" {
  expect report_of(leaf_spine(2, 1).plus("a b", "[c]")).contains(`  "[c]" -- "a b"`)
}

test "what's in no group is counted at the top, even if every group matches" {
  var sample = pods(:tiny, 3).plus("s1", "s2")
  sample.customer_facing.push("typo")
  expect report_of(sample).lines()[1..3].join("\n") == """
    All 3 groups match the pattern.
    Not compared, being in no group: 1 cable and 1 customer-facing switch.
    """
}
