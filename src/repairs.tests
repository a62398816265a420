// A hall with one thing wrong has to get a repair list with just that on it.
import ./blueprints { Blueprint, Layer, Unit, common, is_hidden_by_a_ring, planes }
import ./outputs { picture_of, report_of }
import ./repair_checks { repair_counts }
import ./samples { Sample, add_pod, named, pairs, pods_under_cores, two_tiers }
import ./search { examine }

test "a dead leaf of a pair is in no group, and its partner is the one exception" {
  expect report_of(pairs(4, cables: 2).unplugged("leaf3")) == """
    20 cables, 10 switches, 2 tiers, 4 groups
    3 groups match the pattern, and 1 departs from it.
    Not compared, being in no group: 1 customer-facing switch.

    Exception: 1 switch missing, 4 cables missing
      group 2: leaf4 [leaf2]
      missing leaf4 -- [leaf2] (x2)
      missing [leaf2] -- spine1
      missing [leaf2] -- spine2

    Pattern: 3 groups
      group 1: leaf1 leaf2
      group 3: leaf5 leaf6
      group 4: leaf7 leaf8
      leaf1 -- leaf2 (x2)
      leaf1 -- spine1
      leaf1 -- spine2
      leaf2 -- spine1
      leaf2 -- spine2

    Switches in no group
      tier 1: leaf3
      tier 2: spine1 spine2

    """
}

test "a dead leaf doesn't hide a fault in another pair" {
  expect report_of(pairs(6, cables: 2).unplugged("leaf12").minus("leaf3", "spine2")) == """
    31 cables, 14 switches, 2 tiers, 6 groups
    4 groups match the pattern, and 2 depart from it.
    Not compared, being in no group: 1 customer-facing switch.

    Exception: 1 cable missing
      group 2: leaf3 leaf4
      missing leaf3 -- spine2

    Exception: 1 switch missing, 4 cables missing
      group 6: leaf11 [leaf2]
      missing leaf11 -- [leaf2] (x2)
      missing [leaf2] -- spine1
      missing [leaf2] -- spine2

    Pattern: 4 groups
      group 1: leaf1 leaf2
      group 3: leaf5 leaf6
      group 4: leaf7 leaf8
      group 5: leaf9 leaf10
      leaf1 -- leaf2 (x2)
      leaf1 -- spine1
      leaf1 -- spine2
      leaf2 -- spine1
      leaf2 -- spine2

    Switches in no group
      tier 1: leaf12
      tier 2: spine1 spine2

    """
}

test "the partners of two dead leaves aren't made into a pair" {
  report = report_of(pairs(8, cables: 2).unplugged("leaf3").unplugged(each("leaf6", "leaf8")))
  expect report.lines()[1] == "6 groups match the pattern, and 2 depart from it."
  expect report.count("Exception: 1 switch missing, 4 cables missing\n") == 2
}

test "a pair that has only lost the cables between its leaves is one group" {
  expect report_of(pairs(4, cables: 2).minus("leaf3", "leaf4").minus("leaf3", "leaf4")) == """
    22 cables, 10 switches, 2 tiers, 4 groups
    3 groups match the pattern, and 1 departs from it.

    Exception: 2 cables missing
      group 2: leaf3 leaf4
      missing leaf3 -- leaf4 (x2)

    Pattern: 3 groups
      group 1: leaf1 leaf2
      group 3: leaf5 leaf6
      group 4: leaf7 leaf8
      leaf1 -- leaf2 (x2)
      leaf1 -- spine1
      leaf1 -- spine2
      leaf2 -- spine1
      leaf2 -- spine2

    Switches in no group
      tier 2: spine1 spine2

    """
}

test "where the pattern is a single leaf, a dead leaf is an exception" {
  expect report_of(two_tiers(4).unplugged("leaf3")) == """
    6 cables, 6 switches, 2 tiers, 4 groups
    3 groups match the pattern, and 1 departs from it.

    Exception: 2 cables missing
      group 3: leaf3
      missing leaf3 -- spine1
      missing leaf3 -- spine2

    Pattern: 3 groups
      group 1: leaf1
      group 2: leaf2
      group 4: leaf4
      leaf1 -- spine1
      leaf1 -- spine2

    Switches in no group
      tier 2: spine1 spine2

    """
}

test "in any regular hall, a dead leaf adds no group and calls for no more cables than it had" (
  plan: Blueprint,
  which: u8,
  seed: u8,
) {
  sample = plan.built().scrambled(seed)
  leaf = sample.customer_facing[which % sample.customer_facing.size]
  damaged = sample.unplugged(leaf)
  found = examine(damaged.hall())
  expect found.survey.group_of.has(named(damaged.hall(), leaf)) == (plan.unit == :leaf)

  // A pod goes with its only leaf, since nothing is left to say that it was one.
  is_lost = plan.unit is :twig | :fork
  had = sample.cables.size - damaged.cables.size
  expect found.survey.groups.size == plan.count - (if is_lost { 1 } else { 0 })
  expect repair_counts(found) == (if is_lost { 0 } else { had }, 0)
}

test "nor do dead leaves in two groups remove one, or call for other cables" (
  plan: Blueprint,
  which: [u8; 2],
) {
  // These pods go with their only leaves.
  if plan.unit is :twig | :fork { return }

  larger = Blueprint { ..plan, count: max(plan.count, 5) }
  sample = larger.built()
  leaves = sample.customer_facing.size / larger.count
  damaged = sample.unplugged("g2-l{which[0] % leaves + 1}").unplugged("g3-l{which[1] % leaves + 1}")
  found = examine(damaged.hall())
  expect found.survey.groups.size == larger.count
  expect repair_counts(found) == (sample.cables.size - damaged.cables.size, 0)
}

test "rule 7 holds with just two whole groups, even if the dead leaf cuts the third apart" {
  spines = Layer { uplinks: each(1, 4), has_planes: each(false, true) }
  unit: Unit = each(:pair, :chain, :horseshoe, :zigzag, :double_pod)
  sample = Blueprint(unit, 3, spines, cores: spines).built()
  damaged = sample.unplugged("g2-l2")
  found = examine(damaged.hall())
  expect found.survey.groups.size == 3
  expect repair_counts(found) == (sample.cables.size - damaged.cables.size, 0)
}

test "spare leaves with no cables don't outvote the groups" {
  var sample = Blueprint(each(:pair, :pod), 3).built()
  for spare in 1..=20 { sample.customer_facing.push("spare{spare}") }
  expect report_of(sample).lines()[1] == "All 3 groups match the pattern."
}

test "nor do they outvote single leaves, or hide a fault in one" {
  var sample = two_tiers(4).minus("leaf1", "spine2")
  spares = each(2, 5)
  for spare in 1..=spares { sample.customer_facing.push("spare{spare}") }
  expect report_of(sample).starts_with("""
    7 cables, {6 + spares} switches, 2 tiers, 4 groups
    3 groups match the pattern, and 1 departs from it.
    Not compared, being in no group: {spares} customer-facing switches.

    Exception: 1 cable missing
      group 1: leaf1
      missing leaf1 -- spine2
    """)
}

test "a customer list that matches no cable doesn't make a faultless hall" {
  sample = Sample { ..two_tiers(2), customer_facing: ["LEAF1", "LEAF2"] }
  expect report_of(sample).starts_with("""
    4 cables, 6 switches, 1 tier, 0 groups
    No customer-facing switch has a cable, so there's no pattern.
    Not compared, being in no group: 4 cables and 2 customer-facing switches.
    """)
}

fn superpods() -> Sample {
  var sample = Sample {}
  for unit in 1..=3 {
    for pod in 1..=3 { add_pod(edit sample, "u{unit}-p{pod}", 4, "u{unit}-") }
    for core in 1..=8 {
      sample = sample.plus("u{unit}-spine{(core + 1) / 2}", "core{core}")
    }
  }

  sample
}

test "a stray cable from a leaf to a core is the only departure" {
  expect report_of(pods_under_cores().plus("p3-leaf2", "core1")) == """
    49 cables, 26 switches, 4 tiers, 4 groups
    3 groups match the pattern, and 1 departs from it.
    Not compared, being in no group: 8 cables.

    Exception: 1 extra cable
      group 3: p3-agg1 p3-agg2 p3-leaf1 p3-leaf2 p3-leaf3
      extra p3-leaf2 -- core1

    Pattern: 3 groups
      group 1: p1-agg1 p1-agg2 p1-leaf1 p1-leaf2 p1-leaf3
      group 2: p2-agg1 p2-agg2 p2-leaf1 p2-leaf2 p2-leaf3
      group 4: p4-agg1 p4-agg2 p4-leaf1 p4-leaf2 p4-leaf3
      p1-agg1 -- p1-leaf1
      p1-agg1 -- p1-leaf2
      p1-agg1 -- p1-leaf3
      p1-agg1 -- spine1
      p1-agg1 -- spine2
      p1-agg2 -- p1-leaf1
      p1-agg2 -- p1-leaf2
      p1-agg2 -- p1-leaf3
      p1-agg2 -- spine3
      p1-agg2 -- spine4

    Cables outside the groups
      core1 -- spine1
      core1 -- spine2
      core1 -- spine3
      core1 -- spine4
      core2 -- spine1
      core2 -- spine2
      core2 -- spine3
      core2 -- spine4

    Switches in no group
      tier 3: spine1 spine2 spine3 spine4
      tier 4: core1 core2

    """
}

test "an uplink that was moved to a core is one cable missing and one extra" {
  sample = pods_under_cores().minus("p3-leaf2", "p3-agg2").plus("p3-leaf2", "core2")
  expect report_of(sample) == """
    48 cables, 26 switches, 4 tiers, 4 groups
    3 groups match the pattern, and 1 departs from it.
    Not compared, being in no group: 8 cables.

    Exception: 1 cable missing, 1 extra cable
      group 3: p3-agg1 p3-agg2 p3-leaf1 p3-leaf2 p3-leaf3
      missing p3-agg2 -- p3-leaf2
      extra p3-leaf2 -- core2

    Pattern: 3 groups
      group 1: p1-agg1 p1-agg2 p1-leaf1 p1-leaf2 p1-leaf3
      group 2: p2-agg1 p2-agg2 p2-leaf1 p2-leaf2 p2-leaf3
      group 4: p4-agg1 p4-agg2 p4-leaf1 p4-leaf2 p4-leaf3
      p1-agg1 -- p1-leaf1
      p1-agg1 -- p1-leaf2
      p1-agg1 -- p1-leaf3
      p1-agg1 -- spine1
      p1-agg1 -- spine2
      p1-agg2 -- p1-leaf1
      p1-agg2 -- p1-leaf2
      p1-agg2 -- p1-leaf3
      p1-agg2 -- spine3
      p1-agg2 -- spine4

    Cables outside the groups
      core1 -- spine1
      core1 -- spine2
      core1 -- spine3
      core1 -- spine4
      core2 -- spine1
      core2 -- spine2
      core2 -- spine3
      core2 -- spine4

    Switches in no group
      tier 3: spine1 spine2 spine3 spine4
      tier 4: core1 core2

    """
}

test "a stray cable to a core is the only departure in a hall of superpods too" {
  expect report_of(superpods().plus("u2-p3-leaf2", "core1")) == """
    133 cables, 74 switches, 4 tiers, 3 groups
    2 groups match the pattern, and 1 departs from it.

    Exception: 1 extra cable
      group 2: u2-p1-agg1 u2-p1-agg2 u2-p1-leaf1 u2-p1-leaf2 u2-p1-leaf3 u2-p1-leaf4 u2-p2-agg1 u2-p2-agg2 u2-p2-leaf1 u2-p2-leaf2 u2-p2-leaf3 u2-p2-leaf4 u2-p3-agg1 u2-p3-agg2 u2-p3-leaf1 u2-p3-leaf2 u2-p3-leaf3 u2-p3-leaf4 u2-spine1 u2-spine2 u2-spine3 u2-spine4
      extra u2-p3-leaf2 -- core1

    Pattern: 2 groups
      group 1: u1-p1-agg1 u1-p1-agg2 u1-p1-leaf1 u1-p1-leaf2 u1-p1-leaf3 u1-p1-leaf4 u1-p2-agg1 u1-p2-agg2 u1-p2-leaf1 u1-p2-leaf2 u1-p2-leaf3 u1-p2-leaf4 u1-p3-agg1 u1-p3-agg2 u1-p3-leaf1 u1-p3-leaf2 u1-p3-leaf3 u1-p3-leaf4 u1-spine1 u1-spine2 u1-spine3 u1-spine4
      group 3: u3-p1-agg1 u3-p1-agg2 u3-p1-leaf1 u3-p1-leaf2 u3-p1-leaf3 u3-p1-leaf4 u3-p2-agg1 u3-p2-agg2 u3-p2-leaf1 u3-p2-leaf2 u3-p2-leaf3 u3-p2-leaf4 u3-p3-agg1 u3-p3-agg2 u3-p3-leaf1 u3-p3-leaf2 u3-p3-leaf3 u3-p3-leaf4 u3-spine1 u3-spine2 u3-spine3 u3-spine4
      u1-p1-agg1 -- u1-p1-leaf1
      u1-p1-agg1 -- u1-p1-leaf2
      u1-p1-agg1 -- u1-p1-leaf3
      u1-p1-agg1 -- u1-p1-leaf4
      u1-p1-agg1 -- u1-spine1
      u1-p1-agg1 -- u1-spine2
      u1-p1-agg2 -- u1-p1-leaf1
      u1-p1-agg2 -- u1-p1-leaf2
      u1-p1-agg2 -- u1-p1-leaf3
      u1-p1-agg2 -- u1-p1-leaf4
      u1-p1-agg2 -- u1-spine3
      u1-p1-agg2 -- u1-spine4
      u1-p2-agg1 -- u1-p2-leaf1
      u1-p2-agg1 -- u1-p2-leaf2
      u1-p2-agg1 -- u1-p2-leaf3
      u1-p2-agg1 -- u1-p2-leaf4
      u1-p2-agg1 -- u1-spine1
      u1-p2-agg1 -- u1-spine2
      u1-p2-agg2 -- u1-p2-leaf1
      u1-p2-agg2 -- u1-p2-leaf2
      u1-p2-agg2 -- u1-p2-leaf3
      u1-p2-agg2 -- u1-p2-leaf4
      u1-p2-agg2 -- u1-spine3
      u1-p2-agg2 -- u1-spine4
      u1-p3-agg1 -- u1-p3-leaf1
      u1-p3-agg1 -- u1-p3-leaf2
      u1-p3-agg1 -- u1-p3-leaf3
      u1-p3-agg1 -- u1-p3-leaf4
      u1-p3-agg1 -- u1-spine1
      u1-p3-agg1 -- u1-spine2
      u1-p3-agg2 -- u1-p3-leaf1
      u1-p3-agg2 -- u1-p3-leaf2
      u1-p3-agg2 -- u1-p3-leaf3
      u1-p3-agg2 -- u1-p3-leaf4
      u1-p3-agg2 -- u1-spine3
      u1-p3-agg2 -- u1-spine4
      u1-spine1 -- core1
      u1-spine1 -- core2
      u1-spine2 -- core3
      u1-spine2 -- core4
      u1-spine3 -- core5
      u1-spine3 -- core6
      u1-spine4 -- core7
      u1-spine4 -- core8

    Switches in no group
      tier 4: core1 core2 core3 core4 core5 core6 core7 core8

    """
}

test "several strays to the cores, and other faults beside them, are each listed as they are" {
  sample = pods_under_cores().plus("p3-leaf2", "core1")
  expect repair_counts(examine(sample.plus("p3-leaf2", "core1").hall())) == (0, 2)
  expect repair_counts(examine(sample.plus("p3-leaf1", "core2").hall())) == (0, 2)
  expect repair_counts(examine(sample.minus("spine1", "core1").hall())) == (0, 1)

  var larger = copy sample
  add_pod(edit larger, "p5", 3, "")
  expect repair_counts(examine(larger.plus("p1-leaf1", each("core1", "core2")).hall())) == (0, 2)
  expect repair_counts(examine(larger.unplugged("p1-leaf1").hall())) == (2, 1)
  one_downlink = larger.minus("p1-leaf1", "p1-agg1").minus("p1-leaf2", "p1-agg1")
  expect repair_counts(examine(one_downlink.hall())) == (2, 1)
}

test "a core with a stray doesn't take the place of another pod's dead switch" (seed: u8) {
  var sample = pods_under_cores().plus("p3-leaf2", "core1")
  add_pod(edit sample, "p5", 3, "")
  expect repair_counts(examine(sample.unplugged("p1-agg1").scrambled(seed).hall())) == (5, 1)
}

test "a switch that a pod really has too many of is still extra" {
  var sample = pods_under_cores().plus("p3-agg3", "spine1").plus("p3-agg3", "spine2")
  leaves = each(1..=3)
  for leaf in 1..=leaves { sample = sample.plus("p3-leaf{leaf}", "p3-agg3") }
  expect report_of(sample).contains("Exception: 1 extra switch, {leaves + 2} extra cables\n")
}

fn with_cores(unit: Unit) -> Sample { Blueprint(unit, 4, cores: common(2)).built() }

test "if the cables can't tell a core from an aggregation switch, the names do" {
  expect report_of(
    with_cores(:tiny_pod)
      .minus("g2-l1", "g2-a1")
      .plus("g2-l1", "core")
      .plus("core", "s1")
      .plus("core", "s2")
  ).contains("  missing g2-a1 -- g2-l1\n  extra g2-l1 -- core\n")
}

test "a switch that has lost all of its downlinks isn't called absent, though there are cores" (
  seed: u8,
) {
  var in_planes = pods_under_cores(), alike = with_cores(:pod)
  for leaf in 1..=3 {
    in_planes = in_planes.minus("p2-leaf{leaf}", "p2-agg1")
    alike = alike.minus("g2-l{leaf}", "g2-a1")
  }

  expect report_of(in_planes.scrambled(seed)).contains("Exception: 3 cables missing\n")

  // Here it's cabled just like a core, so it takes its name to tell.
  expect report_of(alike).contains("Exception: 3 cables missing\n  group 2: g2-a1 g2-a2 ")
}

test "a pod that's cut off from its superpod isn't called absent" {
  var sample = Sample {}
  for unit in 1..=3 {
    sample = sample.plus("u{unit}-top", "spine")
    for pod in 1..=3 {
      sample = sample.plus("u{unit}-p{pod}-agg", "u{unit}-top")
      for leaf in 1..=4 {
        sample = sample.plus("u{unit}-p{pod}-leaf{leaf}", "u{unit}-p{pod}-agg")
        sample.customer_facing.push("u{unit}-p{pod}-leaf{leaf}")
      }
    }
  }

  report = report_of(sample.minus("u2-p3-agg", "u2-top"))
  expect report.contains("Exception: 1 cable missing\n")
  expect report.contains("  missing u2-p3-agg -- u2-top\n")
}

test "a leaf whose only uplink was moved to a core doesn't make a pod of the two" {
  report = report_of(with_cores(:tree).minus("g2-l3", "g2-a1").plus("g2-l3", "t1"))
  expect report.contains("4 tiers, 4 groups\n") and report.contains("  tier 4: t1 t2\n")
  expect report.contains("Exception: 1 switch missing, 1 cable missing\n")
}

test "the picture marks just what the report lists" {
  with_dead = picture_of(pairs(4, cables: 2).unplugged("leaf3"))
  expect with_dead.count(">Exception: ") == 1 and with_dead.contains(">leaf3<")

  with_stray = picture_of(pods_under_cores().plus("p3-leaf2", "core1"))
  expect with_stray.contains(">extra p3-leaf2 -- core1<")
    and not with_stray.contains("switch spare")

  // The legend has one line of each kind.
  expect with_dead.count("class='cable missing'") == 1 + 4
  expect with_dead.count("class='cable extra'") == 1
  expect with_stray.count("class='cable missing'") == 1
  expect with_stray.count("class='cable extra'") == 1 + 1
}

// The stray runs from any switch of a group to one in each tier in turn.
test "in any regular hall, one stray cable is the only departure, and moves no switch" (
  plan: Blueprint,
  from: u8,
  to: u8,
  seed: u8,
) {
  sample = plan.built().scrambled(seed)
  names = sample.hall().names
  before = examine(sample.hall()).survey
  near = before.groups[0][from % before.groups[0].size]
  for _, row in List
      .filled_by(names.size, switch => switch)
      .group_by(switch => before.tiers[switch]) {
    far = row[to % row.size]
    touched = if before.group_of.get(far) is some(group) and group != 0 { 2 } else { 1 }
    if 2 * touched >= plan.count { continue }

    found = examine(sample.plus(names[near], names[far]).hall())
    expect repair_counts(found) == (0, touched)
    expect found.survey.groups.size == plan.count

    // Two switches that the stray leaves cabled alike may trade places, but no tier changes size.
    expect found.survey.tiers.sorted() == before.tiers.sorted()
  }
}

test "so it is in a ring of groups" (plan: Blueprint, from: u8, to: u16, seed: u8) {
  if is_hidden_by_a_ring(plan.unit) { return }

  sample = plan.in_a_ring()
  names = sample.hall().names
  own = names.filter(name => name.starts_with("g1-"))
  far = names[to % names.size]
  touched = if far.contains("-") and not own.has(far) { 2 } else { 1 }
  if 2 * touched >= plan.count { return }

  found = examine(sample.plus(own[from % own.size], far).scrambled(seed).hall())
  expect repair_counts(found) == (0, touched) and found.survey.groups.size == plan.count
}

test "in a ring too, a dead leaf adds no group, and only its own cables are called missing" (
  plan: Blueprint,
  which: u8,
) {
  // A single leaf is on the ring itself, so its death touches three groups.
  if is_hidden_by_a_ring(plan.unit) or plan.unit == :leaf { return }

  sample = plan.in_a_ring()
  damaged = sample.unplugged(sample.customer_facing[which % sample.customer_facing.size])
  found = examine(damaged.hall())

  // What's left of one of three twigs is cabled to both of the others, as a spine is.
  if plan.unit == :twig and plan.count == 3 {
    expect found.survey.groups.size == 2 and repair_counts(found) == (0, 0)
    return
  }

  expect found.survey.groups.size == plan.count
  expect repair_counts(found) == (sample.cables.size - damaged.cables.size, 0)
}

test "a dead leaf is only counted once where most leaves are cabled to other leaves" {
  cables: List<(Text, Text)> = [("s4", "s0"), ("s0", "s5"), ("s2", "s7"), ("s3", "s1")]
  sample = Sample { cables, customer_facing: ["s0", "s1", "s2", "s3", "s4", "s5", "s6"] }
  expect examine(sample.hall()).survey.groups.size == 7
}

test "a pod's only leaf can die without the ring's cables being blamed" {
  ring = Blueprint(:twig, 6).in_a_ring()
  expect report_of(ring.unplugged("g2-l1")).contains("""
    5 groups match the pattern, and 1 departs from it.
    Not compared, being in no group: 1 customer-facing switch.

    Exception: 1 switch missing, 1 cable missing
      group 2: g2-a1 [g1-l1]
    """)
}

test "a stray doesn't draw a pair of leaves into another pod of a ring" {
  var ring = Sample {}
  for pod in 1..=6 {
    add_pod(edit ring, "p{pod}", 4, "")
    ring = ring.plus("p{pod}-leaf1", "p{pod}-leaf2").plus("p{pod}-leaf3", "p{pod}-leaf4")
  }

  ring = ring.with_ring(6, "p#-agg1", "p#-agg2")
  expect repair_counts(examine(ring.plus("p1-leaf1", "p4-leaf1").hall())) == (0, 2)
}

test "a stray doesn't fuse two small pods that are neighbors in a ring" {
  ring = Blueprint(:twig, 6, planes(2), cores: planes(2)).in_a_ring()
  expect repair_counts(examine(ring.plus("g2-l1", "g3-a1").hall())) == (0, 2)
}

// Pods on six spines, under a switch on the first `count` of them, and under a core on
// `other_count`.
fn under_partial_cores(unit: Unit, count: Int, other_count: Int) -> Sample {
  var sample = Blueprint(unit, 4, planes(3)).built()
  for spine in 1..=count { sample = sample.plus("s{spine}", "top") }
  for spine in 1..=other_count { sample = sample.plus("s{spine}", "core") }
  sample
}

test "rule 8 holds for a core with over half of another's downlinks, or alone on most spines" (
  seed: u8,
) {
  (unit, near) = each((Unit.pod, "g2-l1"), (Unit.superpod, "g2-l1"), (Unit.superpod, "g2-a1"))
  (count, other_count) = each((4, 0), (6, 0), (4, 6), (3, 5), (2, 3), (1, 1))
  sample = under_partial_cores(unit, count, other_count).plus(near, "top")
  expect repair_counts(examine(sample.scrambled(seed).hall())) == (0, 1)
}

// If this one fails because the limit has gone, then rule 8 and README.md can drop it too.
test "with half or fewer, it's taken for an extra switch, and all of its cables are extra" {
  (unit, near) = each((Unit.pod, "g2-l1"), (Unit.superpod, "g2-a1"))
  (count, other_count) = each((3, 0), (3, 6), (2, 4))
  sample = under_partial_cores(unit, count, other_count).plus(near, "top")
  expect report_of(sample).contains("Exception: 1 extra switch, {count + 1} extra cables\n")
}
