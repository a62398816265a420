// A mistake in the customer list mustn't get good cables called wrong.
import ./finding { examine }
import ./report
import ./samples { Sample }

fn report_of(sample: Sample) -> Text { report.write(sample.hall(), examine(sample.hall())) }

// Each pod's leaves are on two aggregation switches, and each of those has a spine.
fn small_pods(count: Int, leaves: Int) -> Sample {
  var sample = Sample {}
  for pod in 1..=count {
    for leaf in 1..=leaves {
      name = "p{pod}-leaf{leaf}"
      sample.customer_facing.push(name)
      sample = sample.plus(name, "p{pod}-agg1").plus(name, "p{pod}-agg2")
    }

    sample = sample.plus("p{pod}-agg1", "spine1").plus("p{pod}-agg2", "spine2")
  }

  sample
}

fn two_tiers(leaves: Int) -> Sample {
  var sample = Sample {}
  for leaf in 1..=leaves {
    sample.customer_facing.push("leaf{leaf}")
    sample = sample.plus("leaf{leaf}", "spine1").plus("leaf{leaf}", "spine2")
  }

  sample
}

// Adds a switch with a cable to each of the others.
fn Sample.with_switch(self, name: Str, others: [Text]) -> Sample {
  Sample { ..self, cables: @cables + others.map(other => (Text(name), copy other)) }
}

fn Sample.under_cores(self) -> Sample {
  @with_switch("core1", ["spine1", "spine2"]).with_switch("core2", ["spine1", "spine2"])
}

fn Sample.not_listing(self, names: [Text]) -> Sample {
  Sample { ..self, customer_facing: @customer_facing.filter(name => not names.has(name)) }
}

test "a leaf that's left out of the list keeps its place in its pod" {
  expect report_of(small_pods(3, 2).not_listing(["p2-leaf2"])) == """
    18 cables, 14 switches, 3 tiers, 3 groups
    All 3 groups match the pattern.
    Cabled as a leaf, but not in the customer list: p2-leaf2

    Pattern: 3 groups
      group 1: p1-agg1 p1-agg2 p1-leaf1 p1-leaf2
      group 2: p2-agg1 p2-agg2 p2-leaf1 p2-leaf2
      group 3: p3-agg1 p3-agg2 p3-leaf1 p3-leaf2
      p1-agg1 -- p1-leaf1
      p1-agg1 -- p1-leaf2
      p1-agg1 -- spine1
      p1-agg2 -- p1-leaf1
      p1-agg2 -- p1-leaf2
      p1-agg2 -- spine2

    Switches in no group
      tier 3: spine1 spine2

    """
}

test "so do leaves that are left out of most pods" {
  sample = small_pods(4, 3).not_listing(["p1-leaf3", "p2-leaf3", "p3-leaf1", "p3-leaf2"])
  expect report_of(sample) == """
    32 cables, 22 switches, 3 tiers, 4 groups
    All 4 groups match the pattern.
    Cabled as a leaf, but not in the customer list: p1-leaf3 p2-leaf3 p3-leaf1 p3-leaf2

    Pattern: 4 groups
      group 1: p1-agg1 p1-agg2 p1-leaf1 p1-leaf2 p1-leaf3
      group 2: p2-agg1 p2-agg2 p2-leaf1 p2-leaf2 p2-leaf3
      group 3: p3-agg1 p3-agg2 p3-leaf1 p3-leaf2 p3-leaf3
      group 4: p4-agg1 p4-agg2 p4-leaf1 p4-leaf2 p4-leaf3
      p1-agg1 -- p1-leaf1
      p1-agg1 -- p1-leaf2
      p1-agg1 -- p1-leaf3
      p1-agg1 -- spine1
      p1-agg2 -- p1-leaf1
      p1-agg2 -- p1-leaf2
      p1-agg2 -- p1-leaf3
      p1-agg2 -- spine2

    Switches in no group
      tier 3: spine1 spine2

    """
}

test "so does one leaf of a pair" {
  var sample = two_tiers(8).under_cores()
  for pair in 1..=4 {
    sample.cables.grow_by(2, ("leaf{2 * pair - 1}", "leaf{2 * pair}"))
  }

  expect report_of(sample.not_listing(["leaf4"])) == """
    28 cables, 12 switches, 3 tiers, 4 groups
    All 4 groups match the pattern.
    Not compared, being in no group: 4 cables.
    Cabled as a leaf, but not in the customer list: leaf4

    Pattern: 4 groups
      group 1: leaf1 leaf2
      group 2: leaf3 leaf4
      group 3: leaf5 leaf6
      group 4: leaf7 leaf8
      leaf1 -- leaf2 (x2)
      leaf1 -- spine1
      leaf1 -- spine2
      leaf2 -- spine1
      leaf2 -- spine2

    Cables outside the groups
      core1 -- spine1
      core1 -- spine2
      core2 -- spine1
      core2 -- spine2

    Switches in no group
      tier 2: spine1 spine2
      tier 3: core1 core2

    """
}

test "an unlisted leaf's missing cable is the only departure" {
  sample = small_pods(3, 2).minus("p2-leaf2", "p2-agg2").not_listing(["p2-leaf2"])
  expect report_of(sample) == """
    17 cables, 14 switches, 3 tiers, 3 groups
    2 groups match the pattern, and 1 departs from it.
    Cabled as a leaf, but not in the customer list: p2-leaf2

    Exception: 1 cable missing
      group 2: p2-agg1 p2-agg2 p2-leaf1 p2-leaf2
      missing p2-agg2 -- p2-leaf2

    Pattern: 2 groups
      group 1: p1-agg1 p1-agg2 p1-leaf1 p1-leaf2
      group 3: p3-agg1 p3-agg2 p3-leaf1 p3-leaf2
      p1-agg1 -- p1-leaf1
      p1-agg1 -- p1-leaf2
      p1-agg1 -- spine1
      p1-agg2 -- p1-leaf1
      p1-agg2 -- p1-leaf2
      p1-agg2 -- spine2

    Switches in no group
      tier 3: spine1 spine2

    """
}

test "an unlisted switch that's cabled only to shared ones could be a core" {
  expect report_of(two_tiers(4).not_listing(["leaf4"])) == """
    8 cables, 6 switches, 3 tiers, 3 groups
    All 3 groups match the pattern.
    Not compared, being in no group: 2 cables.

    Pattern: 3 groups
      group 1: leaf1
      group 2: leaf2
      group 3: leaf3
      leaf1 -- spine1
      leaf1 -- spine2

    Cables outside the groups
      leaf4 -- spine1
      leaf4 -- spine2

    Switches in no group
      tier 2: spine1 spine2
      tier 3: leaf4

    """
}

test "border leaves that are left out of the list stay in no group" {
  var sample = small_pods(3, 2).under_cores()
  for border in ["border1", "border2"] { sample = sample.with_switch(border, ["core1", "core2"]) }
  expect report_of(sample) == """
    26 cables, 18 switches, 5 tiers, 3 groups
    All 3 groups match the pattern.
    Not compared, being in no group: 8 cables.

    Pattern: 3 groups
      group 1: p1-agg1 p1-agg2 p1-leaf1 p1-leaf2
      group 2: p2-agg1 p2-agg2 p2-leaf1 p2-leaf2
      group 3: p3-agg1 p3-agg2 p3-leaf1 p3-leaf2
      p1-agg1 -- p1-leaf1
      p1-agg1 -- p1-leaf2
      p1-agg1 -- spine1
      p1-agg2 -- p1-leaf1
      p1-agg2 -- p1-leaf2
      p1-agg2 -- spine2

    Cables outside the groups
      border1 -- core1
      border1 -- core2
      border2 -- core1
      border2 -- core2
      core1 -- spine1
      core1 -- spine2
      core2 -- spine1
      core2 -- spine2

    Switches in no group
      tier 3: spine1 spine2
      tier 4: core1 core2
      tier 5: border1 border2

    """
}
