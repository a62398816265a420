// A switch on one leaf of each pod, such as a clock, is shared as a spine is.
import ./blueprints { Blueprint }
import ./outputs { report_of }
import ./repair_checks { expect_repairs }
import ./samples { Sample, numbered, small_pods }

fn with_clock(count: Int) -> Sample {
  small_pods(count, 2).with_switch("clock", numbered(count, "p#-leaf1"))
}

test "a clock on one leaf of each pod is in no group, and its cable is part of the pattern" {
  expect report_of(with_clock(4)) == """
    28 cables, 19 switches, 3 tiers, 4 groups
    All 4 groups match the pattern.

    Pattern: 4 groups
      group 1: p1-agg1 p1-agg2 p1-leaf1 p1-leaf2
      group 2: p2-agg1 p2-agg2 p2-leaf1 p2-leaf2
      group 3: p3-agg1 p3-agg2 p3-leaf1 p3-leaf2
      group 4: p4-agg1 p4-agg2 p4-leaf1 p4-leaf2
      p1-agg1 -- p1-leaf1
      p1-agg1 -- p1-leaf2
      p1-agg1 -- spine1
      p1-agg2 -- p1-leaf1
      p1-agg2 -- p1-leaf2
      p1-agg2 -- spine2
      p1-leaf1 -- clock

    Switches in no group
      tier 2: clock
      tier 3: spine1 spine2

    """
}

test "a missing cable to the clock is named with both ends" {
  expect report_of(with_clock(5).minus("p3-leaf1", "clock")).starts_with("""
    34 cables, 23 switches, 3 tiers, 5 groups
    4 groups match the pattern, and 1 departs from it.

    Exception: 1 cable missing
      group 3: p3-agg1 p3-agg2 p3-leaf1 p3-leaf2
      missing p3-leaf1 -- clock

    Pattern: 4 groups
    """)
}

// The numbers pick the leaf that has the clock, and the one that has a second clock, if any does.
test "in any hall of pods, a clock on most of them is shared, and just its missing cables are named" (
  plan: Blueprint,
  which: u8,
  second: u8?,
  has_uplink: Bool,
  lacking: u8,
  seed: u8,
) {
  var sample = plan.built()
  per_group = sample.customer_facing.size / plan.count

  // It stays on over half of the pods, and on three.
  missing = lacking % (plan.count - max(3, plan.count / 2 + 1) + 1)
  on_leaf = numbered(plan.count, "g#-l{which % per_group + 1}")
  sample = sample.with_switch("clock", on_leaf[missing..])
  if second is some(other) {
    sample = sample.with_switch("clock2", numbered(plan.count, "g#-l{other % per_group + 1}"))
  }

  if has_uplink { sample = sample.plus("clock", "antenna") }

  expect report_of(sample).cut_text("\nSwitches in no group\n").1 is some(rest)
    and rest.starts_with("  tier 2: clock")
  expect_repairs(plan, sample.scrambled(seed), missing, 0)
}

test "a clock is shared beside edge leaves and firewalls, and with a listed spine, or if it's listed" {
  var sample = with_clock(5).minus("p3-leaf1", "clock").under_cores()
  for pod in 1..=5 { sample = sample.plus("p{pod}-agg1", "p{pod}-probe") }
  for edge in 1..=each(0, 8) {
    sample = sample.with_leaf("edge{edge}", ["spine1", "spine2"])
  }

  written = report_of(sample.also_listing([each("p1-leaf1", "spine1", "clock")]))
  expect written.contains("""
    Exception: 1 cable missing
      group 3: p3-agg1 p3-agg2 p3-leaf1 p3-leaf2 p3-probe
      missing p3-leaf1 -- clock

    Pattern: 4 groups
    """)
}

test "a stray to the clock is extra" {
  written = report_of(with_clock(4).plus("p2-leaf2", "clock"))
  expect written.contains("Exception: 1 extra cable\n")
    and written.contains(" -- clock\n\nPattern: 3")
}
