import ./blueprints { Blueprint }
import ./outputs { report_of }
import ./reading { lines_of, read_report }
import ./samples {
  Design, Fault, Sample, leaf_spine, odd_names, pods, ring_of_pods, small_pods, two_tiers,
  undesigned,
}
import ./search { examine }

// The report has to give back the cable list, and each of its repairs has to be a true one.
fn expect_reads_back(sample: Sample) {
  reading = read_report(report_of(sample))
  expect reading.cables() == lines_of(sample)
  reading.expect_true_repairs(sample)

  // A group that departs in nothing belongs in the stack.
  expect reading.exceptions.all(group => group.missing.size + group.extra.size > 0)
}

test "a damaged hall's report gives back its cable list" (design: Design, faults: List<Fault>) {
  set_time_limit(5m)  // Hundreds of faults can take the search many seconds.
  sample = pods(design, 7).damaged(faults)
  expect_reads_back(sample)
  expect_reads_back(sample.oddly_named(faults.size))
}

// With so few faults, there's often a pattern, and so a repair list.
test "so does that of a hall of any shape with two faults" (plan: Blueprint, faults: [Fault; 2]) {
  expect_reads_back(plan.built().damaged(faults))
}

test "so does the report of a hall with no design at all" (pairs: List<(u8, u8)>, leaves: u8) {
  expect_reads_back(undesigned(pairs, leaves))
}

test "so does a ring of pods, whose pattern has cables to other groups" (faults: [Fault; 2]) {
  expect_reads_back(ring_of_pods(9).damaged(faults))
}

test "a cable to another group can be planned, missing or extra" {
  damaged = ring_of_pods(7).minus("p1-a1", "p2-a2").plus("p1-a2", "p4-l1")
  for line in ["  p3-a1", "missing p2-a2", "extra p1-a2"] {
    expect report_of(damaged).contains("{line} -- (another group)\n")
  }

  expect_reads_back(damaged)
}

test "an odd name reads back in any place, even that of an absent switch" {
  sample = pods(:tiny, 5).unplugged("p2-a1").plus("p3-l1", "s1").plus("s1", "s2")
  expect_reads_back(sample.oddly_named(each(0..odd_names.size)))
}

test "variants are listed without a word of blame" {
  expect report_of(leaf_spine(2, 2).minus("l2", "s2")) == """
    3 cables, 4 switches, 2 tiers, 2 groups
    No wiring has a majority. There are 2 variants.

    Variant 1: 1 group
      group 1: l1
      l1 -- s1
      l1 -- s2

    Variant 2: 1 group
      group 2: l2
      l2 -- s1

    Switches in no group
      tier 2: s1 s2

    """
}

test "an extra cable to another group names the far switch" {
  report = report_of(leaf_spine(5, 2).plus("l2", "l4"))
  expect report.contains("  extra l2 -- l4\n") and report.contains("  extra l4 -- l2\n")
}

test "a missing switch goes by the pattern's name for it, in brackets" {
  var sample = pods(:tree, 3).minus("p3-l5", "p3-a1")
  _ = sample.customer_facing.pop()
  expect report_of(sample).contains("""
    Exception: 1 switch missing, 1 cable missing
      group 3: p3-a1 p3-l1 p3-l2 p3-l3 p3-l4 [p1-l5]
      missing p3-a1 -- [p1-l5]
    """)
}

test "a name that could be misread is quoted" {
  expect report_of(leaf_spine(2, 1).plus("a b", "[c]")).contains(`  "[c]" -- "a b"`)
  expect report_of(leaf_spine(2, 1).plus("a\u{a0}b", "c")).contains("  \"a\u{a0}b\" -- c\n")
}

test "what's in no group is counted at the top, even if every group matches" {
  var sample = pods(:tiny, 3).plus("s1", "s2")
  sample.customer_facing.push("typo")
  expect report_of(sample).lines()[1..3].join("\n") == """
    All 3 groups match the pattern.
    Not compared, being in no group: 1 cable and 1 customer-facing switch.
    """
}

test "the second line's counts take commas" {
  sample = leaf_spine(1001, 2)
  expect report_of(sample).lines()[1] == "All 1,001 groups match the pattern."
  expect report_of(sample.minus("l1", "s1")).lines()[1]
    == "1,000 groups match the pattern, and 1 departs from it."

  hall = leaf_spine(1, 2).hall()
  found = examine(hall)
  :variants([variant]) = found.verdict else panic("one group is no pattern")
  many = Finding { ..found, verdict: :variants(List.filled(1000, variant)) }
  expect Summary(hall, many, ignoring.nothing).conclusion
    == "No wiring has a majority. There are 1,000 variants."
}

test "variants go from the most common to the least, and half of the groups is no majority" {
  sample = two_tiers(6).minus("leaf4", "spine2").minus("leaf5", "spine2").minus("leaf6", "spine1")
  expect report_of(sample) == """
    9 cables, 8 switches, 2 tiers, 6 groups
    No wiring has a majority. There are 3 variants.

    Variant 1: 3 groups
      group 1: leaf1
      group 2: leaf2
      group 3: leaf3
      leaf1 -- spine1
      leaf1 -- spine2

    Variant 2: 2 groups
      group 4: leaf4
      group 5: leaf5
      leaf4 -- spine1

    Variant 3: 1 group
      group 6: leaf6
      leaf6 -- spine2

    Switches in no group
      tier 2: spine1 spine2

    """
}

test "a stray between two pods is extra in both, and is listed once between groups" {
  expect report_of(small_pods(5, 2).plus("p4-agg1", "p2-leaf2")) == """
    31 cables, 22 switches, 3 tiers, 5 groups
    3 groups match the pattern, and 2 depart from it.

    Exception: 1 extra cable
      group 2: p2-agg1 p2-agg2 p2-leaf1 p2-leaf2
      extra p2-leaf2 -- p4-agg1

    Exception: 1 extra cable
      group 4: p4-agg1 p4-agg2 p4-leaf1 p4-leaf2
      extra p4-agg1 -- p2-leaf2

    Pattern: 3 groups
      group 1: p1-agg1 p1-agg2 p1-leaf1 p1-leaf2
      group 3: p3-agg1 p3-agg2 p3-leaf1 p3-leaf2
      group 5: p5-agg1 p5-agg2 p5-leaf1 p5-leaf2
      p1-agg1 -- p1-leaf1
      p1-agg1 -- p1-leaf2
      p1-agg1 -- spine1
      p1-agg2 -- p1-leaf1
      p1-agg2 -- p1-leaf2
      p1-agg2 -- spine2

    Cables between groups
      p2-leaf2 -- p4-agg1

    Switches in no group
      tier 3: spine1 spine2

    """
}

test "a ring's cables are part of the pattern, and are listed with both ends" {
  expect report_of(small_pods(4, 2).with_ring(4, "p#-agg1", "p#-agg2")) == """
    28 cables, 18 switches, 3 tiers, 4 groups
    All 4 groups match the pattern.

    Pattern: 4 groups
      group 1: p1-agg1 p1-agg2 p1-leaf1 p1-leaf2
      group 2: p2-agg1 p2-agg2 p2-leaf1 p2-leaf2
      group 3: p3-agg1 p3-agg2 p3-leaf1 p3-leaf2
      group 4: p4-agg1 p4-agg2 p4-leaf1 p4-leaf2
      p1-agg1 -- p1-leaf1
      p1-agg1 -- p1-leaf2
      p1-agg1 -- (another group)
      p1-agg1 -- spine1
      p1-agg2 -- p1-leaf1
      p1-agg2 -- p1-leaf2
      p1-agg2 -- (another group)
      p1-agg2 -- spine2

    Cables between groups
      p1-agg1 -- p2-agg2
      p1-agg2 -- p4-agg1
      p2-agg1 -- p3-agg2
      p3-agg1 -- p4-agg2

    Switches in no group
      tier 3: spine1 spine2

    """
}

test "a leaf too many is an extra switch, and switches that no leaf reaches have no tier" {
  sample = small_pods(4, 2).with_leaf("p3-leaf3", ["p3-agg1", "p3-agg2"]).plus("lab1", "lab2")
  expect report_of(sample) == """
    27 cables, 21 switches, 3 tiers, 4 groups
    3 groups match the pattern, and 1 departs from it.
    Not compared, being in no group: 1 cable.

    Exception: 1 extra switch, 2 extra cables
      group 3: p3-agg1 p3-agg2 p3-leaf1 p3-leaf2 p3-leaf3
      extra p3-agg1 -- p3-leaf3
      extra p3-agg2 -- p3-leaf3

    Pattern: 3 groups
      group 1: p1-agg1 p1-agg2 p1-leaf1 p1-leaf2
      group 2: p2-agg1 p2-agg2 p2-leaf1 p2-leaf2
      group 4: p4-agg1 p4-agg2 p4-leaf1 p4-leaf2
      p1-agg1 -- p1-leaf1
      p1-agg1 -- p1-leaf2
      p1-agg1 -- spine1
      p1-agg2 -- p1-leaf1
      p1-agg2 -- p1-leaf2
      p1-agg2 -- spine2

    Cables outside the groups
      lab1 -- lab2

    Switches in no group
      no tier: lab1 lab2
      tier 3: spine1 spine2

    """
}
