import random
import ./blueprints { Blueprint }
import ./closest as model
import ./outputs { report_of }
import ./reading { lines_of, read_report, switch_end }
import ./samples {
  Design, Fault, Sample, leaf_spine, pods, ring_of_pods, small_pods, two_tiers, undesigned,
}

test "a reference gives a repair list where no wiring has a majority" {
  sample = small_pods(3, 2).minus("p1-leaf2", "p1-agg1").plus("p3-agg2", "spine1")
  expect report_of(sample, ["p2-leaf1"]) == """
    18 cables, 14 switches, 3 tiers, 3 groups
    1 group matches the pattern, and 2 depart from it.
    Reference: group 2

    Exception: 1 cable missing
      group 1: p1-agg1 p1-agg2 p1-leaf1 p1-leaf2
      missing p1-agg1 -- p1-leaf2

    Exception: 1 extra cable
      group 3: p3-agg1 p3-agg2 p3-leaf1 p3-leaf2
      extra p3-agg2 -- spine1

    Pattern: 1 group
      group 2: p2-agg1 p2-agg2 p2-leaf1 p2-leaf2
      p2-agg1 -- p2-leaf1
      p2-agg1 -- p2-leaf2
      p2-agg1 -- spine1
      p2-agg2 -- p2-leaf1
      p2-agg2 -- p2-leaf2
      p2-agg2 -- spine2

    Switches in no group
      tier 3: spine1 spine2

    """
}

test "the pattern has its first copy's names, though another is the reference" {
  sample = small_pods(5, 3).unplugged("p1-leaf3").plus("p3-leaf1", "p4-agg2")
  expect report_of(sample, ["p5-agg1"]) == """
    39 cables, 27 switches, 3 tiers, 5 groups
    2 groups match the pattern, and 3 depart from it.
    Not compared, being in no group: 1 customer-facing switch.
    Reference: group 5

    Exception: 1 switch missing, 2 cables missing
      group 1: p1-agg1 p1-agg2 p1-leaf1 p1-leaf2 [p2-leaf3]
      missing p1-agg1 -- [p2-leaf3]
      missing p1-agg2 -- [p2-leaf3]

    Exception: 1 extra cable
      group 3: p3-agg1 p3-agg2 p3-leaf1 p3-leaf2 p3-leaf3
      extra p3-leaf1 -- p4-agg2

    Exception: 1 extra cable
      group 4: p4-agg1 p4-agg2 p4-leaf1 p4-leaf2 p4-leaf3
      extra p4-agg2 -- p3-leaf1

    Pattern: 2 groups
      group 2: p2-agg1 p2-agg2 p2-leaf1 p2-leaf2 p2-leaf3
      group 5: p5-agg1 p5-agg2 p5-leaf1 p5-leaf2 p5-leaf3
      p2-agg1 -- p2-leaf1
      p2-agg1 -- p2-leaf2
      p2-agg1 -- p2-leaf3
      p2-agg1 -- spine1
      p2-agg2 -- p2-leaf1
      p2-agg2 -- p2-leaf2
      p2-agg2 -- p2-leaf3
      p2-agg2 -- spine2

    Cables between groups
      p3-leaf1 -- p4-agg2

    Switches in no group
      tier 1: p1-leaf3
      tier 3: spine1 spine2

    """
}

test "each design is a pattern, and each exception goes with the closest" {
  sample = small_pods(5, 3)
    .built_without(["p1-leaf3", "p4-leaf3", "p5-leaf3"])
    .minus("p3-leaf3", "p3-agg2")
    .minus("p5-leaf1", "p5-agg1")
  expect report_of(sample, ["p2-leaf3", "p4-leaf1"]) == """
    32 cables, 24 switches, 3 tiers, 5 groups
    3 groups match the 2 patterns, and 2 depart from them.
    Reference: group 2, group 4

    Exception to pattern 2: 1 cable missing
      group 3: p3-agg1 p3-agg2 p3-leaf1 p3-leaf2 p3-leaf3
      missing p3-agg2 -- p3-leaf3

    Exception to pattern 1: 1 cable missing
      group 5: p5-agg1 p5-agg2 p5-leaf1 p5-leaf2
      missing p5-agg1 -- p5-leaf1

    Pattern 1: 2 groups
      group 1: p1-agg1 p1-agg2 p1-leaf1 p1-leaf2
      group 4: p4-agg1 p4-agg2 p4-leaf1 p4-leaf2
      p1-agg1 -- p1-leaf1
      p1-agg1 -- p1-leaf2
      p1-agg1 -- spine1
      p1-agg2 -- p1-leaf1
      p1-agg2 -- p1-leaf2
      p1-agg2 -- spine2

    Pattern 2: 1 group
      group 2: p2-agg1 p2-agg2 p2-leaf1 p2-leaf2 p2-leaf3
      p2-agg1 -- p2-leaf1
      p2-agg1 -- p2-leaf2
      p2-agg1 -- p2-leaf3
      p2-agg1 -- spine1
      p2-agg2 -- p2-leaf1
      p2-agg2 -- p2-leaf2
      p2-agg2 -- p2-leaf3
      p2-agg2 -- spine2

    Switches in no group
      tier 3: spine1 spine2

    """
}

test "references that are wired alike give one pattern, and a tie goes to the lower number" {
  var sample = two_tiers(7).plus("leaf7", "spine1")
  for leaf in ["leaf1", "leaf2"] { sample = sample.plus(leaf, "spine1").plus(leaf, "spine2") }
  expect report_of(sample, ["leaf5", "leaf2", "leaf3", "leaf5"]) == """
    19 cables, 9 switches, 2 tiers, 7 groups
    6 groups match the 2 patterns, and 1 departs from them.
    Reference: group 2, group 3, group 5

    Exception to pattern 1: 1 cable missing
      group 7: leaf7
      missing leaf7 -- spine2

    Pattern 1: 2 groups
      group 1: leaf1
      group 2: leaf2
      leaf1 -- spine1 (x2)
      leaf1 -- spine2 (x2)

    Pattern 2: 4 groups
      group 3: leaf3
      group 4: leaf4
      group 5: leaf5
      group 6: leaf6
      leaf3 -- spine1
      leaf3 -- spine2

    Switches in no group
      tier 2: spine1 spine2

    """
}

test "a leaf that's left out of the customer list can name a reference" {
  var sample = small_pods(3, 2).minus("p2-leaf2", "p2-agg2")
  _ = sample.customer_facing.pop()
  expect report_of(sample, ["p3-leaf2"]) == """
    17 cables, 14 switches, 3 tiers, 3 groups
    2 groups match the pattern, and 1 departs from it.
    Cabled as a leaf, but not in the customer list: p3-leaf2
    Reference: group 3

    Exception: 1 cable missing
      group 2: p2-agg1 p2-agg2 p2-leaf1 p2-leaf2
      missing p2-agg2 -- p2-leaf2

    Pattern: 2 groups
      group 1: p1-agg1 p1-agg2 p1-leaf1 p1-leaf2
      group 3: p3-agg1 p3-agg2 p3-leaf1 p3-leaf2
      p1-agg1 -- p1-leaf1
      p1-agg1 -- p1-leaf2
      p1-agg1 -- spine1
      p1-agg2 -- p1-leaf1
      p1-agg2 -- p1-leaf2
      p1-agg2 -- spine2

    Switches in no group
      tier 3: spine1 spine2

    """
}

test "a tie in cables goes to the pattern with the fewest missing and extra switches" {
  // Pod 3 is a leaf and its cable over pod 1, and a cable short of pod 2.
  sample = small_pods(4, 4).built_without(["p1-leaf4"]).minus("p3-leaf4", "p3-agg2")
  expect report_of(sample, ["p1-leaf1", "p2-leaf1"])
    .contains("Exception to pattern 2: 1 cable missing\n  group 3:")

  // Pod 3 is a leaf and its cable short of pod 1, and a cable over pod 2.
  other = small_pods(4, 4)
    .built_without(["p2-leaf4", "p3-leaf4"])
    .minus("p1-leaf4", "p1-agg2")
    .plus("p1-agg1", "spine2")
    .plus("p3-agg1", "spine2")
  expect report_of(other, ["p1-leaf1", "p2-leaf1"])
    .contains("Exception to pattern 2: 1 extra cable\n  group 3:")
}

test "the second line has a form for each number of groups, patterns and exceptions" {
  sample = leaf_spine(4, 3).minus("l1", "s1")
  expect report_of(sample, ["l1", "l2"]).lines()[1] == "All 4 groups match the 2 patterns."
  expect report_of(leaf_spine(2, 2), ["l2"]).lines()[1] == "All 2 groups match the pattern."
  expect report_of(leaf_spine(1, 2), ["l1"]).lines()[1] == "The only group is the reference."
  expect report_of(leaf_spine(2, 2).minus("l1", "s1"), ["l2"]).lines()[1]
    == "1 group matches the pattern, and 1 departs from it."
  expect report_of(leaf_spine(2000, 2).minus("l1", "s1"), ["l1", "l2000"]).lines()[1..3].join("\n")
    == "All 2,000 groups match the 2 patterns.\nReference: group 1, group 2000"
}

test "a reference that most groups disagree with still decides, with a warning" {
  expect report_of(two_tiers(4).plus("leaf3", "spine1"), ["leaf3"]) == """
    9 cables, 6 switches, 2 tiers, 4 groups
    1 group matches the pattern, and 3 depart from it.
    Reference: group 3
    Check the reference: 3 of the 4 groups share a wiring that no reference has.

    Exception: 1 cable missing
      group 1: leaf1
      missing leaf1 -- spine1

    Exception: 1 cable missing
      group 2: leaf2
      missing leaf2 -- spine1

    Exception: 1 cable missing
      group 4: leaf4
      missing leaf4 -- spine1

    Pattern: 1 group
      group 3: leaf3
      leaf3 -- spine1 (x2)
      leaf3 -- spine2

    Switches in no group
      tier 2: spine1 spine2

    """
}

test "the warning takes over half of the groups, and a wiring that no reference has" {
  sample = leaf_spine(5, 3).minus("l1", "s1").minus("l2", "s2")
  expect report_of(sample, ["l1", "l2"]).contains("\nCheck the reference: 3 of the 5 groups ")
  expect not report_of(sample, ["l1", "l5"]).contains("Check")

  half = leaf_spine(4, 3).minus("l1", "s1").minus("l2", "s2")
  expect not report_of(half, ["l1"]).contains("Check")
  expect report_of(leaf_spine(1001, 2).minus("l1", "s1"), ["l1"]).lines()[3]
    == "Check the reference: 1,000 of the 1,001 groups share a wiring that no reference has."
}

test "a switch that's in no group can't name a reference, even if it's in the customer list" {
  var sample = small_pods(3, 2)
  if each(false, true) { sample.customer_facing.push("spine2") }
  expect examine(sample.hall(), ["p1-leaf1", "spine2"]) fails Refused {
    name: "spine2",
    problem: :ungrouped,
  }
}

test "nor can a dead leaf, whether or not it's a group" {
  expect examine(two_tiers(4).unplugged("leaf3").hall(), ["leaf3"]) fails Refused {
    name: "leaf3",
    problem: :uncabled,
  }

  expect examine(small_pods(3, 2).unplugged("p1-leaf2").hall(), ["p1-leaf2"]) fails Refused {
    name: "p1-leaf2",
    problem: :uncabled,
  }
}

// The report has to give back the cable list, with true repairs, and with no reference among them.
fn expect_reads_back(sample: Sample, picks: [u16]) {
  names = sample.picked(picks)
  if names.is_empty() { return }

  written = report_of(sample, names)
  told = read_report(written)
  expect told.cables() == lines_of(sample)
  told.expect_true_repairs(sample)
  expect told.exceptions.all(group => group.missing.size + group.extra.size > 0)
  expect written == report_of(sample, names.reversed() + names)

  holders = told.groups().filter(group => names.any(name => group.places.has(switch_end(name))))
  expect told.references.sorted() == holders.map(group => group.name).sorted()
  expect not told.exceptions.any(group => told.references.has(group.name))
  expect told.stacks.all(stack => stack.any(group => told.references.has(group.name)))

  // Each group has the number and the switches that it has without the option.
  expect members(told) == members(read_report(report_of(sample, [])))
}

fn members(told: reading.Reading) -> Map<Text, Set<Text>> {
  Map.of(told.groups(), group => {
    (copy group.name, Set.of(group.places.filter(end => not reading.is_absent(end))))
  })
}

test "whatever the references, the report gives back the cable list" (
  plan: Blueprint,
  faults: [Fault; 3],
  picks: [u16; 3],
) {
  expect_reads_back(plan.built().damaged(faults), picks)
}

test "so it does in a ring, and with odd names" (faults: [Fault; 2], picks: [u16; 2], first: u8) {
  expect_reads_back(ring_of_pods(7).damaged(faults).oddly_named(first), picks)
}

test "and in a hall with no design at all" (pairs: List<(u8, u8)>, leaves: u8, picks: [u16; 2]) {
  expect_reads_back(undesigned(pairs, leaves), picks)
}

test "naming copies of the majority's pattern only adds the Reference line" (
  design: Design,
  faults: [Fault; 2],
  picks: [u8; 2],
) {
  sample = pods(design, 7).damaged(faults)
  hall = sample.hall()
  :patterns([copies], _) = search.examine(hall).verdict else return
  chosen = picks.map(pick => copies.members[pick % copies.members.size])
  names = chosen.map(member => copy hall.names[member.switches[0]])
  numbers = Set.of(chosen.map(member => member.group + 1)).keys().sorted()
  line: Text = "Reference: {numbers.map(number => Text("group {number}")).join(", ")}"

  plain = report_of(sample, [])
  summary = plain.cut_text("\n\n").0
  expect report_of(sample, names) == "{summary}\n{line}{plain[summary.size..]}"
}

// The model tries every pairing, so it's too slow for groups that faults have fused.
const largest_for_model = 7

test "each exception goes with the pattern that a slow model finds closest" (
  faults: [Fault; 4],
  picks: [u16; 3],
) {
  sample = small_pods(7, 3).built_without(["p2-leaf3", "p3-leaf3", "p7-leaf3"]).damaged(faults)
  hall = sample.hall()
  found = examine(hall, sample.picked(picks))
  if found.survey.groups.any(group => group.size > largest_for_model) { return }

  :patterns(patterns, exceptions) = found.verdict else panic("references leave no variants")
  firsts = patterns.map(pattern => pattern.members[0].group)
  expect firsts.is_sorted() and exceptions.map(exception => exception.group).is_sorted()
  for exception in exceptions {
    distances = firsts.map(first => model.distance(hall, found.survey, first, exception.group))
    expect distances.find_min_by(distance => distance) == exception.pattern
    expect exception.departures.count() == distances[exception.pattern].0
  }

  for at, first in firsts {
    expect firsts[..at].all(other => model.distance(hall, found.survey, other, first) != (0, 0))
  }
}

test "in eight pods of 160 cables, a good one shows just the six wrong cables" (seed: u16) {
  var sample = Sample {}, rng = random.new(seed)
  for pod in 1..=8 {
    for leaf in 1..=32 {
      sample.customer_facing.push("p{pod}-leaf{leaf}")
      for agg in 1..=4 { sample.cables.push(("p{pod}-leaf{leaf}", "p{pod}-agg{agg}")) }
    }

    for spine in 0..32 {
      sample.cables.push(("p{pod}-agg{spine / 8 + 1}", "spine{spine + 1}"))
    }
  }

  // Each of six pods has a cable unplugged or doubled.
  var missing = List<reading.Line>(), extra = List<reading.Line>(), damaged = copy sample
  for pod in 0..6 {
    (a, b) = sample.cables[160 * pod + rng.below(160)]
    line = reading.line_between(switch_end(a), switch_end(b))
    if rng.below(2) == 0 {
      damaged = damaged.minus(a, b)
      missing.push(line)
    } else {
      damaged = damaged.plus(a, b)
      extra.push(line)
    }
  }

  told = read_report(report_of(damaged, ["p8-agg2"]))
  expect told.exceptions.flat_map(group => group.missing) == missing
  expect told.exceptions.flat_map(group => group.extra) == extra
}
