// A leaf that has lost all of its cables mustn't get any others called wrong.
import ./blueprints { Blueprint, Layer, Unit, is_hidden_by_a_ring }
import ./outputs { report_of }
import ./repair_checks { repair_counts }
import ./samples { Sample, named, pairs, two_tiers }
import ./search { examine }

test "a dead leaf of a pair is in no group, and its partner is the one exception" {
  expect report_of(pairs(4, cables: 2).unplugged("leaf3")) == """
    20 cables, 10 switches, 2 tiers, 4 groups
    3 groups match the pattern, and 1 departs from it.
    Not compared, being in no group: 1 customer-facing switch.

    Exception: 1 switch missing, 4 cables missing
      group 2: leaf4 [leaf2]
      missing leaf4 -- [leaf2] (x2)
      missing [leaf2] -- spine1
      missing [leaf2] -- spine2

    Pattern: 3 groups
      group 1: leaf1 leaf2
      group 3: leaf5 leaf6
      group 4: leaf7 leaf8
      leaf1 -- leaf2 (x2)
      leaf1 -- spine1
      leaf1 -- spine2
      leaf2 -- spine1
      leaf2 -- spine2

    Switches in no group
      tier 1: leaf3
      tier 2: spine1 spine2

    """
}

test "a dead leaf doesn't hide a fault in another pair" {
  expect report_of(pairs(6, cables: 2).unplugged("leaf12").minus("leaf3", "spine2")) == """
    31 cables, 14 switches, 2 tiers, 6 groups
    4 groups match the pattern, and 2 depart from it.
    Not compared, being in no group: 1 customer-facing switch.

    Exception: 1 cable missing
      group 2: leaf3 leaf4
      missing leaf3 -- spine2

    Exception: 1 switch missing, 4 cables missing
      group 6: leaf11 [leaf2]
      missing leaf11 -- [leaf2] (x2)
      missing [leaf2] -- spine1
      missing [leaf2] -- spine2

    Pattern: 4 groups
      group 1: leaf1 leaf2
      group 3: leaf5 leaf6
      group 4: leaf7 leaf8
      group 5: leaf9 leaf10
      leaf1 -- leaf2 (x2)
      leaf1 -- spine1
      leaf1 -- spine2
      leaf2 -- spine1
      leaf2 -- spine2

    Switches in no group
      tier 1: leaf12
      tier 2: spine1 spine2

    """
}

test "the partners of two dead leaves aren't made into a pair" {
  report = report_of(pairs(8, cables: 2).unplugged("leaf3").unplugged(each("leaf6", "leaf8")))
  expect report.lines()[1] == "6 groups match the pattern, and 2 depart from it."
  expect report.count("Exception: 1 switch missing, 4 cables missing\n") == 2
}

test "where the pattern is a single leaf, a dead leaf is an exception" {
  expect report_of(two_tiers(4).unplugged("leaf3")) == """
    6 cables, 6 switches, 2 tiers, 4 groups
    3 groups match the pattern, and 1 departs from it.

    Exception: 2 cables missing
      group 3: leaf3
      missing leaf3 -- spine1
      missing leaf3 -- spine2

    Pattern: 3 groups
      group 1: leaf1
      group 2: leaf2
      group 4: leaf4
      leaf1 -- spine1
      leaf1 -- spine2

    Switches in no group
      tier 2: spine1 spine2

    """
}

test "in any regular hall, a dead leaf adds no group and calls for no more cables than it had" (
  plan: Blueprint,
  which: u8,
  seed: u8,
) {
  sample = plan.built().scrambled(seed)
  leaf = sample.customer_facing[which % sample.customer_facing.size]
  damaged = sample.unplugged(leaf)
  found = examine(damaged.hall())
  expect found.survey.group_of.has(named(damaged.hall(), leaf)) == (plan.unit == :leaf)

  // A pod goes with its only leaf, since nothing is left to say that it was one.
  is_lost = plan.unit is :twig | :fork
  had = sample.cables.size - damaged.cables.size
  expect found.survey.groups.size == plan.count - (if is_lost { 1 } else { 0 })
  expect repair_counts(found) == (if is_lost { 0 } else { had }, 0)
}

test "nor do dead leaves in two groups remove one, or call for other cables" (
  plan: Blueprint,
  which: [u8; 2],
) {
  // These pods go with their only leaves.
  if plan.unit is :twig | :fork { return }

  larger = Blueprint { ..plan, count: max(plan.count, 5) }
  sample = larger.built()
  leaves = sample.customer_facing.size / larger.count
  damaged = sample.unplugged("g2-l{which[0] % leaves + 1}").unplugged("g3-l{which[1] % leaves + 1}")
  found = examine(damaged.hall())
  expect found.survey.groups.size == larger.count
  expect repair_counts(found) == (sample.cables.size - damaged.cables.size, 0)
}

test "rule 7 holds with just two whole groups, even if the dead leaf cuts the third apart" {
  spines = Layer { uplinks: each(1, 4), has_planes: each(false, true) }
  unit: Unit = each(:pair, :chain, :horseshoe, :zigzag, :double_pod)
  sample = Blueprint(unit, 3, spines, cores: spines).built()
  damaged = sample.unplugged("g2-l2")
  found = examine(damaged.hall())
  expect found.survey.groups.size == 3
  expect repair_counts(found) == (sample.cables.size - damaged.cables.size, 0)
}

test "spare leaves with no cables don't outvote the groups" {
  var sample = Blueprint(each(:pair, :pod), 3).built()
  for spare in 1..=20 { sample.customer_facing.push("spare{spare}") }
  expect report_of(sample).lines()[1] == "All 3 groups match the pattern."
}

test "nor do they outvote single leaves, or hide a fault in one" {
  var sample = two_tiers(4).minus("leaf1", "spine2")
  spares = each(2, 5)
  for spare in 1..=spares { sample.customer_facing.push("spare{spare}") }
  expect report_of(sample).starts_with("""
    7 cables, {6 + spares} switches, 2 tiers, 4 groups
    3 groups match the pattern, and 1 departs from it.
    Not compared, being in no group: {spares} customer-facing switches.

    Exception: 1 cable missing
      group 1: leaf1
      missing leaf1 -- spine2
    """)
}

test "a customer list that matches no cable doesn't make a faultless hall" {
  sample = Sample { ..two_tiers(2), customer_facing: ["LEAF1", "LEAF2"] }
  expect report_of(sample).starts_with("""
    4 cables, 6 switches, 1 tier, 0 groups
    No customer-facing switch has a cable, so there's no pattern.
    Not compared, being in no group: 4 cables and 2 customer-facing switches.
    """)
}

test "in a ring too, a dead leaf adds no group, and only its own cables are called missing" (
  plan: Blueprint,
  which: u8,
) {
  // A single leaf is on the ring itself, so its death touches three groups.
  if is_hidden_by_a_ring(plan.unit) or plan.unit == :leaf { return }

  sample = plan.in_a_ring()
  damaged = sample.unplugged(sample.customer_facing[which % sample.customer_facing.size])
  found = examine(damaged.hall())

  // What's left of one of three twigs is cabled to both of the others, as a spine is.
  if plan.unit == :twig and plan.count == 3 {
    expect found.survey.groups.size == 2 and repair_counts(found) == (0, 0)
    return
  }

  expect found.survey.groups.size == plan.count
  expect repair_counts(found) == (sample.cables.size - damaged.cables.size, 0)
}

test "a dead leaf is only counted once where most leaves are cabled to other leaves" {
  cables: List<(Text, Text)> = [("s4", "s0"), ("s0", "s5"), ("s2", "s7"), ("s3", "s1")]
  sample = Sample { cables, customer_facing: ["s0", "s1", "s2", "s3", "s4", "s5", "s6"] }
  expect examine(sample.hall()).survey.groups.size == 7
}

test "a pod's only leaf can die without the ring's cables being blamed" {
  ring = Blueprint(:twig, 6).in_a_ring()
  expect report_of(ring.unplugged("g2-l1")).contains("""
    5 groups match the pattern, and 1 departs from it.
    Not compared, being in no group: 1 customer-facing switch.

    Exception: 1 switch missing, 1 cable missing
      group 2: g2-a1 [g1-l1]
    """)
}
