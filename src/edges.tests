// Leaves that are straight on the spines mustn't change what's said of the pods.
import ./faults { report_of }
import ./samples { Sample, small_pods }

// Adds the listed leaves edge1, edge2…, each with a cable to each of these spines.
fn Sample.with_edges(self, count: Int, spines: [Text]) -> Sample {
  var sample = copy self
  for edge in 1..=count {
    sample = sample.with_switch("edge{edge}", spines).also_listing(["edge{edge}"])
  }

  sample
}

test "beside eight edge leaves, a miscabled pod is the one exception" {
  var sample = small_pods(4, 4)
  for pod in 1..=4 {
    sample = sample.plus("p{pod}-agg1", "spine2").plus("p{pod}-agg2", "spine1")
  }

  sample = sample.minus("p3-agg1", "spine1").plus("p3-agg1", "spine2")

  written = report_of(sample.with_edges(8, ["spine1", "spine2"]))
  expect written.starts_with("""
    64 cables, 34 switches, 3 tiers, 4 groups
    3 groups match the pattern, and 1 departs from it.
    Not compared, being in no group: 16 cables and 8 customer-facing switches.

    Exception: 1 cable missing, 1 extra cable
      group 3: p3-agg1 p3-agg2 p3-leaf1 p3-leaf2 p3-leaf3 p3-leaf4
      missing p3-agg1 -- spine1
      extra p3-agg1 -- spine2

    Pattern: 3 groups
    """)
  expect written.ends_with("""
    Switches in no group
      tier 1: edge1 edge2 edge3 edge4 edge5 edge6 edge7 edge8
      tier 3: spine1 spine2

    """)
}
