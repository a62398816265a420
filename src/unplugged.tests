// An unplugged cable, or a dead switch above the leaves, calls for just the cables that were lost.
import ./blueprints { Blueprint, Layer, Unit, common, is_leaf, is_own, planes }
import ./outputs { report_of }
import ./reading
import ./repair_checks { expect_repairs }
import ./samples { Sample, pods_under_cores }

// What's left of a group whose leaves are all dead isn't known to have been one.
fn expect_group_lost(plan: Blueprint, damaged: Sample) {
  lines = report_of(damaged).lines().map(line => Text(line))
  expect lines[1] == "All {plan.count - 1} groups match the pattern."
  expect lines[2].starts_with("Not compared") and lines[2].contains("customer-facing")
}

// The cables that touch the second group, or no group.
fn cables_to_damage(sample: Sample) -> List<(Text, Text)> {
  sample.cables.filter(((lower, _)) => lower.starts_with("g2-") or not is_own(lower))
}

// Three groups with one of them cut into equal halves are also six groups with two strays.
fn is_halved(plan: Blueprint, a: Str, b: Str) -> Bool {
  has_equal_halves = plan.unit is :pair | :horseshoe and not plan.spines.has_planes
  plan.count == 3 and has_equal_halves and is_leaf(a) and is_leaf(b)
}

test "in any three groups, an unplugged cable is called missing at its own ends" (
  spines: Layer,
  cores: Layer?,
) {
  sample = Blueprint(each(Unit.all), 3, spines, cores).built()
  for (a, b) in sample.cables.filter(
    ((lower, upper)) => lower.starts_with("g2-") and is_own(upper)
  ) {
    // A dead leaf is in no group, so it goes by the pattern's name for it.
    damaged = sample.minus(a, b)
    if not damaged.hall().dead_leaves.is_empty() { continue }

    told = reading.read_report(report_of(damaged))
    ends = told.exceptions.flat_map(group => group.missing).flat_map(((near, far)) => [near, far])
    expect ends.filter(end => end != reading.another_group).sorted()
      == [a, b].map(name => reading.switch_end(name)).sorted()
    expect told.exceptions.all(group => group.extra.is_empty())
  }
}

// Whether it's the last cable that the upper switch has to a leaf.
fn is_last_downlink(sample: Sample, lower: Str, upper: Str) -> Bool {
  is_leaf(lower)
    and not is_leaf(upper)
    and is_own(upper)
    and sample.cables.count(((a, b)) => is_leaf(a) and b == upper) == 1
}

test "in any regular hall, an unplugged cable is the only departure" (
  plan: Blueprint,
  which: u16,
  seed: u8,
) {
  sample = plan.built()
  cables = cables_to_damage(sample)
  (a, b) = cables[which % cables.size]
  damaged = sample.minus(a, b)
  if plan.unit == :twig and is_leaf(a) { return expect_group_lost(plan, damaged) }
  if is_halved(plan, a, b) { return }

  missing = if is_own(a) { 1 } else { 0 }
  expect_repairs(plan, damaged, missing, 0)

  // A switch with no downlink may be cabled just like a core, and then it needs its name.
  if plan.cores is none and plan.summit is none or not is_last_downlink(sample, a, b) {
    expect_repairs(plan, damaged.scrambled(seed), missing, 0)
  }
}

type SpareCount = Int where 0 <= it <= 20

test "however many spare leaves there are, the cabled ones get the same repairs" (
  plan: Blueprint,
  which: u16,
  spares: SpareCount,
) {
  cables = cables_to_damage(plan.built())
  (a, b) = cables[which % cables.size]

  if is_halved(plan, a, b) { return }

  // This leaves a dead leaf, which is a spare itself.
  if plan.unit == :leaf and plan.built().cables.count(((lower, _)) => lower == a) == 1 { return }

  var damaged = plan.built().minus(a, b)
  before = reading.read_report(report_of(damaged))
  for spare in 1..=spares { damaged.customer_facing.push("spare{spare}") }
  after = reading.read_report(report_of(damaged))
  expect after.stacks == before.stacks
  expect after.exceptions.filter(group => not group.places[0].contains("spare"))
    == before.exceptions
}

test "a group that's cut apart is still one of three" {
  chains = Blueprint(:chain, 3, each(common(2), planes(2)))
  expect_repairs(chains, chains.built().minus("g2-l1", "g2-l2"), 1, 0)
}

test "if it's cut in half, the halves are the groups, and the cable is missing from both" {
  plan = Blueprint(:horseshoe, 3)
  told = reading.read_report(report_of(plan.built().minus("g2-l1", "g2-l2")))
  expect told.groups().size == 6 and told.exceptions.all(group => group.extra.is_empty())
  expect told.exceptions.flat_map(group => group.missing)
    == ["g2-l1", "g2-l2"].map(leaf => (reading.switch_end(leaf), copy reading.another_group))
}

test "if the halves are leaves whose names run on, or are on separate spines, it's one of three" {
  pairs = Blueprint(:pair, 3, each(common(2), planes(2)))
  expect_repairs(pairs, pairs.built().minus("g2-l1", "g2-l2"), 1, 0)
}

test "in any regular hall, a dead switch above the leaves calls for just the cables that it had" (
  plan: Blueprint,
  which: u16,
) {
  sample = plan.built()
  uppers =
    cables_to_damage(sample).map(((_, upper)) => copy upper).filter(name => not is_leaf(name))
  dead = uppers[which % uppers.size]
  damaged = sample.unplugged(dead)
  if plan.unit == :leaf and not damaged.cables.any(((lower, _)) => is_leaf(lower)) {
    expect report_of(damaged).contains(" 0 groups\nNo customer-facing switch has a cable")
    return
  }

  if not is_own(dead) { return expect_repairs(plan, damaged, 0, 0) }
  is_only_top = plan.unit.tops == dead[3..]
  if is_only_top { return expect_group_lost(plan, damaged) }

  expect_repairs(plan, damaged, sample.cables.size - damaged.cables.size, 0)
}

test "whichever switches of the groups die, no shared one is put in a group" (
  plan: Blueprint,
  which: List<u8>,
) {
  var damaged = plan.built()
  own = damaged.hall().names.filter(name => is_own(name) and not is_leaf(name))

  // Most groups are left untouched.
  for at in which.first_items(if own.is_empty() { 0 } else { (plan.count - 1) / 2 }) {
    damaged = damaged.unplugged(own[at % own.size])
  }

  expect reading.read_report(report_of(damaged)).grouped.all(end => is_own(end))
}

test "two cores aren't taken for the dead switches of two pods" {
  plan = Blueprint(:pod, 6, cores: common(2))
  told = reading.read_report(report_of(plan.built().unplugged("g2-a1").unplugged("g5-a2")))
  expect told.exceptions.map(group => group.places.count(end => reading.is_absent(end))) == [1, 1]
  expect told.exceptions.map(group => group.missing.size) == [5, 5]
}

test "a core isn't taken for a dead switch if it has a tier above it" {
  plan = Blueprint(:pod, 4, common(3), cores: common(1), summit: common(1))
  expect_repairs(plan, plan.built().unplugged("g2-a1"), 6, 0)
}

test "nor because the dead switch has left a leaf's place empty too" {
  plan = Blueprint(:zigzag, 3, planes(1), cores: planes(1))
  expect_repairs(plan, plan.built().unplugged("g2-a1"), 3, 0)
}

test "a switch that has lost all of its downlinks isn't called absent, though there are cores" (
  seed: u8,
) {
  var in_planes = pods_under_cores(), alike = Blueprint(:pod, 4, cores: common(2)).built()
  for leaf in 1..=3 {
    in_planes = in_planes.minus("p2-leaf{leaf}", "p2-agg1")
    alike = alike.minus("g2-l{leaf}", "g2-a1")
  }

  expect report_of(in_planes.scrambled(seed)).contains("Exception: 3 cables missing\n")

  // Here it's cabled just like a core, so it takes its name to tell.
  expect report_of(alike).contains("Exception: 3 cables missing\n  group 2: g2-a1 g2-a2 ")
}

test "a pod that's cut off from its superpod isn't called absent" {
  var sample = Sample {}
  for unit in 1..=3 {
    sample = sample.plus("u{unit}-top", "spine")
    for pod in 1..=3 {
      sample = sample.plus("u{unit}-p{pod}-agg", "u{unit}-top")
      for leaf in 1..=4 {
        sample = sample.plus("u{unit}-p{pod}-leaf{leaf}", "u{unit}-p{pod}-agg")
        sample.customer_facing.push("u{unit}-p{pod}-leaf{leaf}")
      }
    }
  }

  report = report_of(sample.minus("u2-p3-agg", "u2-top"))
  expect report.contains("Exception: 1 cable missing\n")
  expect report.contains("  missing u2-p3-agg -- u2-top\n")
}
