// A pair of leaves stays a pair, whichever of its cables are out.
import ./faults { report_of }
import ./samples { pairs }

test "a pair with its own cable and an uplink out is one exception" {
  expect report_of(pairs(32).minus("leaf17", "leaf18").minus("leaf18", "spine2")).starts_with("""
    158 cables, 66 switches, 2 tiers, 32 groups
    31 groups match the pattern, and 1 departs from it.

    Exception: 2 cables missing
      group 9: leaf17 leaf18
      missing leaf17 -- leaf18
      missing leaf18 -- spine2

    Pattern: 31 groups
    """)
}
