import ./blueprints { Blueprint }
import ./outputs { report_of }
import ./reading { lines_of, read_name, read_report, words_in }
import ./references
import ./report
import ./samples { Fault, Sample, ring_of_pods, small_pods, two_tiers, undesigned }

fn Sample.ignoring(self, names: [Text]) -> (Hall, Ignored) {
  set_aside(@cables, @customer_facing, names)
}

test "an ignored switch leaves no trace in the hall, even if it's in the customer list" {
  var sample = small_pods(3, 2).managed_by("mgmt1")
  if each(false, true) { sample.customer_facing.push("mgmt1") }
  (hall, ignored) = sample.ignoring(["mgmt1"])
  expect hall == small_pods(3, 2).hall()
  expect ignored.names == ["mgmt1"] and ignored.rows.cables.size == 6
}

test "with no name, nothing is set aside" {
  expect two_tiers(3).ignoring([]) == (two_tiers(3).hall(), nothing)
}

test "each ignored switch is named once, in the order that people count" {
  sample = two_tiers(2).managed_by("m10").managed_by("m2")
  expect sample.ignoring(["m10", "m2", "m10"]).1.names == ["m2", "m10"]
}

test "a switch with cables only to ignored ones is a dead leaf if it's listed, and otherwise gone" {
  bare = two_tiers(3).unplugged("leaf2")
  expect bare.managed_by("mgmt1").plus("pdu1", "mgmt1").ignoring(["mgmt1"]).0 == bare.hall()
}

test "a name has to be in one of the files" {
  sample = two_tiers(3).unplugged("leaf2")
  expect sample.ignoring(["leaf2", "spine1"]).1.names == ["leaf2", "spine1"]
  expect sample.ignoring(["spine1", "Leaf1"]) fails Refused { name: "Leaf1", problem: :unknown }
}

test "without the management switch, the pods are found and the fault is named" {
  sample = small_pods(3, 2).minus("p2-leaf2", "p2-agg1").managed_by("mgmt1")
  expect report_of(sample, ignored: ["mgmt1"]) == """
    17 cables, 14 switches, 3 tiers, 3 groups
    2 groups match the pattern, and 1 departs from it.
    Ignored: mgmt1 (6 cables)

    Exception: 1 cable missing
      group 2: p2-agg1 p2-agg2 p2-leaf1 p2-leaf2
      missing p2-agg1 -- p2-leaf2

    Pattern: 2 groups
      group 1: p1-agg1 p1-agg2 p1-leaf1 p1-leaf2
      group 3: p3-agg1 p3-agg2 p3-leaf1 p3-leaf2
      p1-agg1 -- p1-leaf1
      p1-agg1 -- p1-leaf2
      p1-agg1 -- spine1
      p1-agg2 -- p1-leaf1
      p1-agg2 -- p1-leaf2
      p1-agg2 -- spine2

    Switches in no group
      tier 3: spine1 spine2

    Cables of ignored switches
      mgmt1 -- p1-leaf1
      mgmt1 -- p1-leaf2
      mgmt1 -- p2-leaf1
      mgmt1 -- p2-leaf2
      mgmt1 -- p3-leaf1
      mgmt1 -- p3-leaf2

    """
}

test "a cable between two ignored switches is set aside once, and isn't under Not compared" {
  var sample = two_tiers(4).plus("spine1", "spine2").plus("spine1", "mgmt2")
  sample.cables += [
    ("leaf1", "mgmt2"),
    ("mgmt2", "leaf2"),
    ("leaf3", "mgmt10"),
    ("leaf4", "mgmt10"),
  ]
  sample.cables += [("mgmt2", "mgmt10"), ("mgmt10", "mgmt2")]
  expect report_of(sample, ignored: ["mgmt10", "mgmt2", "mgmt10"]) == """
    9 cables, 6 switches, 2 tiers, 4 groups
    All 4 groups match the pattern.
    Not compared, being in no group: 1 cable.
    Ignored: mgmt2 mgmt10 (7 cables)

    Pattern: 4 groups
      group 1: leaf1
      group 2: leaf2
      group 3: leaf3
      group 4: leaf4
      leaf1 -- spine1
      leaf1 -- spine2

    Cables outside the groups
      spine1 -- spine2

    Switches in no group
      tier 2: spine1 spine2

    Cables of ignored switches
      leaf1 -- mgmt2
      leaf2 -- mgmt2
      leaf3 -- mgmt10
      leaf4 -- mgmt10
      mgmt2 -- mgmt10 (x2)
      mgmt2 -- spine1

    """
}

test "a listed switch can be ignored, and a reference named" {
  var sample =
    small_pods(3, 2).minus("p2-leaf2", "p2-agg1").plus("p3-agg2", "spine1").managed_by("oob1")
  sample.customer_facing.push("oob1")
  expect report_of(sample, ["p1-leaf1"], ignored: ["oob1"]) == """
    18 cables, 14 switches, 3 tiers, 3 groups
    1 group matches the pattern, and 2 depart from it.
    Reference: group 1
    Ignored: oob1 (6 cables)

    Exception: 1 cable missing
      group 2: p2-agg1 p2-agg2 p2-leaf1 p2-leaf2
      missing p2-agg1 -- p2-leaf2

    Exception: 1 extra cable
      group 3: p3-agg1 p3-agg2 p3-leaf1 p3-leaf2
      extra p3-agg2 -- spine1

    Pattern: 1 group
      group 1: p1-agg1 p1-agg2 p1-leaf1 p1-leaf2
      p1-agg1 -- p1-leaf1
      p1-agg1 -- p1-leaf2
      p1-agg1 -- spine1
      p1-agg2 -- p1-leaf1
      p1-agg2 -- p1-leaf2
      p1-agg2 -- spine2

    Switches in no group
      tier 3: spine1 spine2

    Cables of ignored switches
      oob1 -- p1-leaf1
      oob1 -- p1-leaf2
      oob1 -- p2-leaf1
      oob1 -- p2-leaf2
      oob1 -- p3-leaf1
      oob1 -- p3-leaf2

    """
}

test "a leaf with only an ignored cable is reported as dead" {
  sample = two_tiers(4).unplugged("leaf3").managed_by("mgmt1").plus("pdu1", "mgmt1")
  expect report_of(sample, ignored: ["mgmt1"]) == """
    6 cables, 6 switches, 2 tiers, 4 groups
    3 groups match the pattern, and 1 departs from it.
    Ignored: mgmt1 (5 cables)

    Exception: 2 cables missing
      group 3: leaf3
      missing leaf3 -- spine1
      missing leaf3 -- spine2

    Pattern: 3 groups
      group 1: leaf1
      group 2: leaf2
      group 4: leaf4
      leaf1 -- spine1
      leaf1 -- spine2

    Switches in no group
      tier 2: spine1 spine2

    Cables of ignored switches
      leaf1 -- mgmt1
      leaf2 -- mgmt1
      leaf3 -- mgmt1
      leaf4 -- mgmt1
      mgmt1 -- pdu1

    """
}

test "an ignored spine takes its missing cable with it" {
  expect report_of(two_tiers(3).minus("leaf2", "spine2"), ignored: ["spine2"]) == """
    3 cables, 4 switches, 2 tiers, 3 groups
    All 3 groups match the pattern.
    Ignored: spine2 (2 cables)

    Pattern: 3 groups
      group 1: leaf1
      group 2: leaf2
      group 3: leaf3
      leaf1 -- spine1

    Switches in no group
      tier 2: spine1

    Cables of ignored switches
      leaf1 -- spine2
      leaf3 -- spine2

    """
}

test "one ignored cable is counted in the singular" {
  expect report_of(two_tiers(4).plus("tester", "leaf2"), ignored: ["tester"]) == """
    8 cables, 6 switches, 2 tiers, 4 groups
    All 4 groups match the pattern.
    Ignored: tester (1 cable)

    Pattern: 4 groups
      group 1: leaf1
      group 2: leaf2
      group 3: leaf3
      group 4: leaf4
      leaf1 -- spine1
      leaf1 -- spine2

    Switches in no group
      tier 2: spine1 spine2

    Cables of ignored switches
      leaf2 -- tester

    """
}

test "an ignored switch with no cables adds no section" {
  var sample = two_tiers(4)
  sample.customer_facing.push("spare")
  expect report_of(sample, ignored: ["spare"]) == """
    8 cables, 6 switches, 2 tiers, 4 groups
    All 4 groups match the pattern.
    Ignored: spare (0 cables)

    Pattern: 4 groups
      group 1: leaf1
      group 2: leaf2
      group 3: leaf3
      group 4: leaf4
      leaf1 -- spine1
      leaf1 -- spine2

    Switches in no group
      tier 2: spine1 spine2

    """
}

test "the Ignored line ends the summary, quotes an odd name, and has commas in its count" {
  sample = two_tiers(2000).plus("leaf1", "spine1").managed_by("mgmt (old)")
  expect report_of(sample, ["leaf1"], ignored: ["mgmt (old)"])
      .cut_text("\n\n").0
      .lines()[2..]
      .join("\n")
    == """
      Reference: group 1
      Check the reference: 1,999 of the 2,000 groups share a wiring that no reference has.
      Ignored: "mgmt (old)" (2,000 cables)
      """
}

test "every leaf can be ignored, and so can every switch" {
  expect report_of(two_tiers(1).plus("spine1", "spine2"), ignored: ["leaf1"]) == """
    1 cable, 2 switches, 0 tiers, 0 groups
    No customer-facing switch has a cable, so there's no pattern.
    Not compared, being in no group: 1 cable.
    Ignored: leaf1 (2 cables)

    Cables outside the groups
      spine1 -- spine2

    Switches in no group
      no tier: spine1 spine2

    Cables of ignored switches
      leaf1 -- spine1
      leaf1 -- spine2

    """
  expect report_of(two_tiers(1), ignored: ["leaf1", "spine1", "spine2"])
    .starts_with("0 cables, 0 switches, 0 tiers, 0 groups\n")
}

// The report has to give back the whole cable list, and to be that of the edited files but for the
// Ignored line and the last section. The numbers pick the ignored switches and the references.
fn expect_as_if_deleted(sample: Sample, picks: [u16], trusted_picks: [u16]) {
  all = sample.hall().names
  names = picks.map(pick => copy all[pick % all.size])
  edited = sample.built_without(names)
  trusted = edited.picked(trusted_picks)
  written = report_of(sample, trusted, ignored: names)
  told = read_report(written)
  expect told.cables() == lines_of(sample)
  told.expect_true_repairs(edited)

  summary = written.cut_text("\n\n").0.lines()
  last = summary[summary.size - 1]
  words = words_in(last)
  expect words[0] == "Ignored:"
  expect words[1..words.size - 1].map(word => read_name(word))
    == all.filter(name => names.has(name))
  count = sample.cables.size - edited.cables.size
  expect words.last() == "({count.with_noun("cable", "cables")})" and told.ignored.size == count

  rest = written.cut_text("\nCables of ignored switches\n").0.replace("{last}\n", "")
  expect rest == report.write(edited.hall(), references.examine(edited.hall(), trusted))

  turned = Sample { ..sample, cables: sample.cables.reversed().map(((a, b)) => (b, a)) }
  expect report_of(turned, trusted, ignored: names.reversed() + names) == written
}

test "ignoring a management switch is like deleting its rows" (
  plan: Blueprint,
  faults: [Fault; 2],
  is_listed: Bool,
  trusted_pick: u16?,
) {
  // Its name sorts first, so 0 picks it.
  var sample = plan.built().damaged(faults).managed_by("admin").plus("pdu", "admin")
  if is_listed { sample.customer_facing.push("admin") }
  expect_as_if_deleted(sample, [0], if trusted_pick is some(pick) { [pick] } else { [] })
}

test "so is ignoring any other switches" (plan: Blueprint, fault: Fault, picks: [u16; 2]) {
  expect_as_if_deleted(plan.built().damaged([fault]), picks, [])
}

test "so it is in a ring, and with odd names" (picks: [u16; 3], trusted_pick: u16, first: u8) {
  expect_as_if_deleted(ring_of_pods(7).oddly_named(first), picks, [trusted_pick])
}

test "and in a hall with no design at all" (pairs: List<(u8, u8)>, leaves: u8, picks: [u16; 3]) {
  expect_as_if_deleted(undesigned(pairs, leaves), picks, [])
}
