// A switch on one leaf of each pod, such as a clock, is shared as a spine is.
import ./faults { report_of }
import ./samples { Sample, small_pods }

fn with_clock(count: Int) -> Sample {
  small_pods(count, 2).with_switch("clock", List.filled_by(count, at => Text("p{at + 1}-leaf1")))
}

test "a clock on one leaf of each pod is in no group, and its cable is part of the pattern" {
  expect report_of(with_clock(4)) == """
    28 cables, 19 switches, 3 tiers, 4 groups
    All 4 groups match the pattern.

    Pattern: 4 groups
      group 1: p1-agg1 p1-agg2 p1-leaf1 p1-leaf2
      group 2: p2-agg1 p2-agg2 p2-leaf1 p2-leaf2
      group 3: p3-agg1 p3-agg2 p3-leaf1 p3-leaf2
      group 4: p4-agg1 p4-agg2 p4-leaf1 p4-leaf2
      p1-agg1 -- p1-leaf1
      p1-agg1 -- p1-leaf2
      p1-agg1 -- spine1
      p1-agg2 -- p1-leaf1
      p1-agg2 -- p1-leaf2
      p1-agg2 -- spine2
      p1-leaf1 -- clock

    Switches in no group
      tier 2: clock
      tier 3: spine1 spine2

    """
}

test "a missing cable to the clock is named with both ends" {
  expect report_of(with_clock(5).minus("p3-leaf1", "clock")).starts_with("""
    34 cables, 23 switches, 3 tiers, 5 groups
    4 groups match the pattern, and 1 departs from it.

    Exception: 1 cable missing
      group 3: p3-agg1 p3-agg2 p3-leaf1 p3-leaf2
      missing p3-leaf1 -- clock

    Pattern: 4 groups
    """)
}
