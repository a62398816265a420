// A pair of leaves stays a pair, whichever of its cables are out.
import ./blueprints { Blueprint, Unit }
import ./outputs { report_of }
import ./repair_checks { expect_repairs }
import ./samples { pairs, small_pods }

test "a pair with its own cable and an uplink out is one exception" {
  expect report_of(pairs(32).minus("leaf17", "leaf18").minus("leaf18", "spine2")).starts_with("""
    158 cables, 66 switches, 2 tiers, 32 groups
    31 groups match the pattern, and 1 departs from it.

    Exception: 2 cables missing
      group 9: leaf17 leaf18
      missing leaf17 -- leaf18
      missing leaf18 -- spine2

    Pattern: 31 groups
    """)
}

// The numbers pick the pairs that are cut, and how many uplinks each of their leaves loses.
test "while no leaf is dead, cut pairs get just their own cables called missing" (
  drawn: Blueprint,
  is_doubled: Bool,
  cuts: [(u8, u8, u8); 2],
) {
  unit = if is_doubled { Unit.doubled_pair } else { Unit.pair }
  plan = Blueprint { ..drawn, unit }
  sound = plan.built()
  var damaged = copy sound

  // Most pairs are left whole.
  for group, (_, first, second) in Map.of(
    cuts.first_items((plan.count - 1) / 2),
    cut => (cut.0 % plan.count + 1, cut),
  ) {
    damaged.cables.retain(((a, b)) => a != "g{group}-l1" or b != "g{group}-l2")
    for (leaf, lost) in [(1, first), (2, second)] {
      uplinks = damaged.cables.filter(((lower, _)) => lower == "g{group}-l{leaf}")
      for (a, b) in uplinks.last_items(lost % uplinks.size) { damaged = damaged.minus(a, b) }
    }
  }

  expect_repairs(plan, damaged, sound.cables.size - damaged.cables.size, 0)
}

test "two cut pairs in a row aren't mixed up" {
  damaged = pairs(6).minus("leaf3", "leaf4").minus("leaf5", "leaf6").minus("leaf3", "spine1")
  written = report_of(damaged.minus("leaf6", "spine2"))
  expect written.contains("group 2: leaf3 leaf4\n") and written.contains("group 3: leaf5 leaf6\n")
}

test "leaves of two pods aren't paired, though their names run on" {
  var sample = small_pods(3, 6)
  for pod in 1..=3 {
    sample = sample.plus("p{pod}-leaf2", "p{pod}-leaf3").plus("p{pod}-leaf4", "p{pod}-leaf5")
  }

  expect report_of(sample).lines()[1] == "All 3 groups match the pattern."
}

test "a pair that has only lost the cables between its leaves is one group" {
  expect report_of(pairs(4, cables: 2).minus("leaf3", "leaf4").minus("leaf3", "leaf4")) == """
    22 cables, 10 switches, 2 tiers, 4 groups
    3 groups match the pattern, and 1 departs from it.

    Exception: 2 cables missing
      group 2: leaf3 leaf4
      missing leaf3 -- leaf4 (x2)

    Pattern: 3 groups
      group 1: leaf1 leaf2
      group 3: leaf5 leaf6
      group 4: leaf7 leaf8
      leaf1 -- leaf2 (x2)
      leaf1 -- spine1
      leaf1 -- spine2
      leaf2 -- spine1
      leaf2 -- spine2

    Switches in no group
      tier 2: spine1 spine2

    """
}
