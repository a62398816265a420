// A stray cable is the only one called extra, even if it skips tiers or comes beside another fault.
import ./blueprints { Blueprint, Unit, common, is_hidden_by_a_ring, planes }
import ./outputs { picture_of, report_of }
import ./repair_checks { repair_counts }
import ./samples { Sample, add_pod, pairs, pods_under_cores }
import ./search { examine }

fn superpods() -> Sample {
  var sample = Sample {}
  for unit in 1..=3 {
    for pod in 1..=3 { add_pod(edit sample, "u{unit}-p{pod}", 4, "u{unit}-") }
    for core in 1..=8 {
      sample = sample.plus("u{unit}-spine{(core + 1) / 2}", "core{core}")
    }
  }

  sample
}

test "a stray cable from a leaf to a core is the only departure" {
  expect report_of(pods_under_cores().plus("p3-leaf2", "core1")) == """
    49 cables, 26 switches, 4 tiers, 4 groups
    3 groups match the pattern, and 1 departs from it.
    Not compared, being in no group: 8 cables.

    Exception: 1 extra cable
      group 3: p3-agg1 p3-agg2 p3-leaf1 p3-leaf2 p3-leaf3
      extra p3-leaf2 -- core1

    Pattern: 3 groups
      group 1: p1-agg1 p1-agg2 p1-leaf1 p1-leaf2 p1-leaf3
      group 2: p2-agg1 p2-agg2 p2-leaf1 p2-leaf2 p2-leaf3
      group 4: p4-agg1 p4-agg2 p4-leaf1 p4-leaf2 p4-leaf3
      p1-agg1 -- p1-leaf1
      p1-agg1 -- p1-leaf2
      p1-agg1 -- p1-leaf3
      p1-agg1 -- spine1
      p1-agg1 -- spine2
      p1-agg2 -- p1-leaf1
      p1-agg2 -- p1-leaf2
      p1-agg2 -- p1-leaf3
      p1-agg2 -- spine3
      p1-agg2 -- spine4

    Cables outside the groups
      core1 -- spine1
      core1 -- spine2
      core1 -- spine3
      core1 -- spine4
      core2 -- spine1
      core2 -- spine2
      core2 -- spine3
      core2 -- spine4

    Switches in no group
      tier 3: spine1 spine2 spine3 spine4
      tier 4: core1 core2

    """
}

test "an uplink that was moved to a core is one cable missing and one extra" {
  sample = pods_under_cores().minus("p3-leaf2", "p3-agg2").plus("p3-leaf2", "core2")
  expect report_of(sample) == """
    48 cables, 26 switches, 4 tiers, 4 groups
    3 groups match the pattern, and 1 departs from it.
    Not compared, being in no group: 8 cables.

    Exception: 1 cable missing, 1 extra cable
      group 3: p3-agg1 p3-agg2 p3-leaf1 p3-leaf2 p3-leaf3
      missing p3-agg2 -- p3-leaf2
      extra p3-leaf2 -- core2

    Pattern: 3 groups
      group 1: p1-agg1 p1-agg2 p1-leaf1 p1-leaf2 p1-leaf3
      group 2: p2-agg1 p2-agg2 p2-leaf1 p2-leaf2 p2-leaf3
      group 4: p4-agg1 p4-agg2 p4-leaf1 p4-leaf2 p4-leaf3
      p1-agg1 -- p1-leaf1
      p1-agg1 -- p1-leaf2
      p1-agg1 -- p1-leaf3
      p1-agg1 -- spine1
      p1-agg1 -- spine2
      p1-agg2 -- p1-leaf1
      p1-agg2 -- p1-leaf2
      p1-agg2 -- p1-leaf3
      p1-agg2 -- spine3
      p1-agg2 -- spine4

    Cables outside the groups
      core1 -- spine1
      core1 -- spine2
      core1 -- spine3
      core1 -- spine4
      core2 -- spine1
      core2 -- spine2
      core2 -- spine3
      core2 -- spine4

    Switches in no group
      tier 3: spine1 spine2 spine3 spine4
      tier 4: core1 core2

    """
}

test "a stray cable to a core is the only departure in a hall of superpods too" {
  expect report_of(superpods().plus("u2-p3-leaf2", "core1")) == """
    133 cables, 74 switches, 4 tiers, 3 groups
    2 groups match the pattern, and 1 departs from it.

    Exception: 1 extra cable
      group 2: u2-p1-agg1 u2-p1-agg2 u2-p1-leaf1 u2-p1-leaf2 u2-p1-leaf3 u2-p1-leaf4 u2-p2-agg1 u2-p2-agg2 u2-p2-leaf1 u2-p2-leaf2 u2-p2-leaf3 u2-p2-leaf4 u2-p3-agg1 u2-p3-agg2 u2-p3-leaf1 u2-p3-leaf2 u2-p3-leaf3 u2-p3-leaf4 u2-spine1 u2-spine2 u2-spine3 u2-spine4
      extra u2-p3-leaf2 -- core1

    Pattern: 2 groups
      group 1: u1-p1-agg1 u1-p1-agg2 u1-p1-leaf1 u1-p1-leaf2 u1-p1-leaf3 u1-p1-leaf4 u1-p2-agg1 u1-p2-agg2 u1-p2-leaf1 u1-p2-leaf2 u1-p2-leaf3 u1-p2-leaf4 u1-p3-agg1 u1-p3-agg2 u1-p3-leaf1 u1-p3-leaf2 u1-p3-leaf3 u1-p3-leaf4 u1-spine1 u1-spine2 u1-spine3 u1-spine4
      group 3: u3-p1-agg1 u3-p1-agg2 u3-p1-leaf1 u3-p1-leaf2 u3-p1-leaf3 u3-p1-leaf4 u3-p2-agg1 u3-p2-agg2 u3-p2-leaf1 u3-p2-leaf2 u3-p2-leaf3 u3-p2-leaf4 u3-p3-agg1 u3-p3-agg2 u3-p3-leaf1 u3-p3-leaf2 u3-p3-leaf3 u3-p3-leaf4 u3-spine1 u3-spine2 u3-spine3 u3-spine4
      u1-p1-agg1 -- u1-p1-leaf1
      u1-p1-agg1 -- u1-p1-leaf2
      u1-p1-agg1 -- u1-p1-leaf3
      u1-p1-agg1 -- u1-p1-leaf4
      u1-p1-agg1 -- u1-spine1
      u1-p1-agg1 -- u1-spine2
      u1-p1-agg2 -- u1-p1-leaf1
      u1-p1-agg2 -- u1-p1-leaf2
      u1-p1-agg2 -- u1-p1-leaf3
      u1-p1-agg2 -- u1-p1-leaf4
      u1-p1-agg2 -- u1-spine3
      u1-p1-agg2 -- u1-spine4
      u1-p2-agg1 -- u1-p2-leaf1
      u1-p2-agg1 -- u1-p2-leaf2
      u1-p2-agg1 -- u1-p2-leaf3
      u1-p2-agg1 -- u1-p2-leaf4
      u1-p2-agg1 -- u1-spine1
      u1-p2-agg1 -- u1-spine2
      u1-p2-agg2 -- u1-p2-leaf1
      u1-p2-agg2 -- u1-p2-leaf2
      u1-p2-agg2 -- u1-p2-leaf3
      u1-p2-agg2 -- u1-p2-leaf4
      u1-p2-agg2 -- u1-spine3
      u1-p2-agg2 -- u1-spine4
      u1-p3-agg1 -- u1-p3-leaf1
      u1-p3-agg1 -- u1-p3-leaf2
      u1-p3-agg1 -- u1-p3-leaf3
      u1-p3-agg1 -- u1-p3-leaf4
      u1-p3-agg1 -- u1-spine1
      u1-p3-agg1 -- u1-spine2
      u1-p3-agg2 -- u1-p3-leaf1
      u1-p3-agg2 -- u1-p3-leaf2
      u1-p3-agg2 -- u1-p3-leaf3
      u1-p3-agg2 -- u1-p3-leaf4
      u1-p3-agg2 -- u1-spine3
      u1-p3-agg2 -- u1-spine4
      u1-spine1 -- core1
      u1-spine1 -- core2
      u1-spine2 -- core3
      u1-spine2 -- core4
      u1-spine3 -- core5
      u1-spine3 -- core6
      u1-spine4 -- core7
      u1-spine4 -- core8

    Switches in no group
      tier 4: core1 core2 core3 core4 core5 core6 core7 core8

    """
}

test "several strays to the cores, and other faults beside them, are each listed as they are" {
  sample = pods_under_cores().plus("p3-leaf2", "core1")
  expect repair_counts(examine(sample.plus("p3-leaf2", "core1").hall())) == (0, 2)
  expect repair_counts(examine(sample.plus("p3-leaf1", "core2").hall())) == (0, 2)
  expect repair_counts(examine(sample.minus("spine1", "core1").hall())) == (0, 1)

  var larger = copy sample
  add_pod(edit larger, "p5", 3, "")
  expect repair_counts(examine(larger.plus("p1-leaf1", each("core1", "core2")).hall())) == (0, 2)
  expect repair_counts(examine(larger.unplugged("p1-leaf1").hall())) == (2, 1)
  one_downlink = larger.minus("p1-leaf1", "p1-agg1").minus("p1-leaf2", "p1-agg1")
  expect repair_counts(examine(one_downlink.hall())) == (2, 1)
}

test "a core with a stray doesn't take the place of another pod's dead switch" (seed: u8) {
  var sample = pods_under_cores().plus("p3-leaf2", "core1")
  add_pod(edit sample, "p5", 3, "")
  expect repair_counts(examine(sample.unplugged("p1-agg1").scrambled(seed).hall())) == (5, 1)
}

test "a switch that a pod really has too many of is still extra" {
  var sample = pods_under_cores().plus("p3-agg3", "spine1").plus("p3-agg3", "spine2")
  leaves = each(1..=3)
  for leaf in 1..=leaves { sample = sample.plus("p3-leaf{leaf}", "p3-agg3") }
  expect report_of(sample).contains("Exception: 1 extra switch, {leaves + 2} extra cables\n")
}

fn with_cores(unit: Unit) -> Sample { Blueprint(unit, 4, cores: common(2)).built() }

test "if the cables can't tell a core from an aggregation switch, the names do" {
  expect report_of(
    with_cores(:tiny_pod)
      .minus("g2-l1", "g2-a1")
      .plus("g2-l1", "core")
      .plus("core", "s1")
      .plus("core", "s2")
  ).contains("  missing g2-a1 -- g2-l1\n  extra g2-l1 -- core\n")
}

test "a leaf whose only uplink was moved to a core doesn't make a pod of the two" {
  report = report_of(with_cores(:tree).minus("g2-l3", "g2-a1").plus("g2-l3", "t1"))
  expect report.contains("4 tiers, 4 groups\n") and report.contains("  tier 4: t1 t2\n")
  expect report.contains("Exception: 1 switch missing, 1 cable missing\n")
}

test "the picture marks just what the report lists" {
  with_dead = picture_of(pairs(4, cables: 2).unplugged("leaf3"))
  expect with_dead.count(">Exception: ") == 1 and with_dead.contains(">leaf3<")

  with_stray = picture_of(pods_under_cores().plus("p3-leaf2", "core1"))
  expect with_stray.contains(">extra p3-leaf2 -- core1<")
    and not with_stray.contains("switch spare")

  // The legend has one line of each kind.
  expect with_dead.count("class='cable missing'") == 1 + 4
  expect with_dead.count("class='cable extra'") == 1
  expect with_stray.count("class='cable missing'") == 1
  expect with_stray.count("class='cable extra'") == 1 + 1
}

// The stray runs from any switch of a group to one in each tier in turn.
test "in any regular hall, one stray cable is the only departure, and moves no switch" (
  plan: Blueprint,
  from: u8,
  to: u8,
  seed: u8,
) {
  sample = plan.built().scrambled(seed)
  names = sample.hall().names
  before = examine(sample.hall()).survey
  near = before.groups[0][from % before.groups[0].size]
  for _, row in List
      .filled_by(names.size, switch => switch)
      .group_by(switch => before.tiers[switch]) {
    far = row[to % row.size]
    touched = if before.group_of.get(far) is some(group) and group != 0 { 2 } else { 1 }
    if 2 * touched >= plan.count { continue }

    found = examine(sample.plus(names[near], names[far]).hall())
    expect repair_counts(found) == (0, touched)
    expect found.survey.groups.size == plan.count

    // Two switches that the stray leaves cabled alike may trade places, but no tier changes size.
    expect found.survey.tiers.sorted() == before.tiers.sorted()
  }
}

test "so it is in a ring of groups" (plan: Blueprint, from: u8, to: u16, seed: u8) {
  if is_hidden_by_a_ring(plan.unit) { return }

  sample = plan.in_a_ring()
  names = sample.hall().names
  own = names.filter(name => name.starts_with("g1-"))
  far = names[to % names.size]
  touched = if far.contains("-") and not own.has(far) { 2 } else { 1 }
  if 2 * touched >= plan.count { return }

  found = examine(sample.plus(own[from % own.size], far).scrambled(seed).hall())
  expect repair_counts(found) == (0, touched) and found.survey.groups.size == plan.count
}

test "a stray doesn't draw a pair of leaves into another pod of a ring" {
  var ring = Sample {}
  for pod in 1..=6 {
    add_pod(edit ring, "p{pod}", 4, "")
    ring = ring.plus("p{pod}-leaf1", "p{pod}-leaf2").plus("p{pod}-leaf3", "p{pod}-leaf4")
  }

  ring = ring.with_ring(6, "p#-agg1", "p#-agg2")
  expect repair_counts(examine(ring.plus("p1-leaf1", "p4-leaf1").hall())) == (0, 2)
}

test "a stray doesn't fuse two small pods that are neighbors in a ring" {
  ring = Blueprint(:twig, 6, planes(2), cores: planes(2)).in_a_ring()
  expect repair_counts(examine(ring.plus("g2-l1", "g3-a1").hall())) == (0, 2)
}

// Pods on six spines, under a switch on the first `count` of them, and under a core on
// `other_count`.
fn under_partial_cores(unit: Unit, count: Int, other_count: Int) -> Sample {
  var sample = Blueprint(unit, 4, planes(3)).built()
  for spine in 1..=count { sample = sample.plus("s{spine}", "top") }
  for spine in 1..=other_count { sample = sample.plus("s{spine}", "core") }
  sample
}

test "rule 8 holds for a core with over half of another's downlinks, or alone on most spines" (
  seed: u8,
) {
  (unit, near) = each((Unit.pod, "g2-l1"), (Unit.superpod, "g2-l1"), (Unit.superpod, "g2-a1"))
  (count, other_count) = each((4, 0), (6, 0), (4, 6), (3, 5), (2, 3), (1, 1))
  sample = under_partial_cores(unit, count, other_count).plus(near, "top")
  expect repair_counts(examine(sample.scrambled(seed).hall())) == (0, 1)
}

// If this one fails because the limit has gone, then rule 8 and README.md can drop it too.
test "with half or fewer, it's taken for an extra switch, and all of its cables are extra" {
  (unit, near) = each((Unit.pod, "g2-l1"), (Unit.superpod, "g2-a1"))
  (count, other_count) = each((3, 0), (3, 6), (2, 4))
  sample = under_partial_cores(unit, count, other_count).plus(near, "top")
  expect report_of(sample).contains("Exception: 1 extra switch, {count + 1} extra cables\n")
}
