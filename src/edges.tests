// Leaves that are straight on the spines mustn't change what's said of the pods.
import ./blueprints { Blueprint, common, is_own, planes }
import ./outputs { report_of }
import ./reading { lines_of, read_report }
import ./samples { Sample, small_pods }

// Adds the listed leaves edge1, edge2…, each with a cable to each of these spines.
fn Sample.with_edges(self, count: Int, spines: [Text]) -> Sample {
  var sample = copy self
  for edge in 1..=count { sample = sample.with_leaf("edge{edge}", spines) }

  sample
}

test "beside eight edge leaves, a miscabled pod is the one exception" {
  var sample = small_pods(4, 4)
  for pod in 1..=4 {
    sample = sample.plus("p{pod}-agg1", "spine2").plus("p{pod}-agg2", "spine1")
  }

  sample = sample.minus("p3-agg1", "spine1").plus("p3-agg1", "spine2")

  written = report_of(sample.with_edges(8, ["spine1", "spine2"]))
  expect written.starts_with("""
    64 cables, 34 switches, 3 tiers, 4 groups
    3 groups match the pattern, and 1 departs from it.
    Not compared, being in no group: 16 cables and 8 customer-facing switches.

    Exception: 1 cable missing, 1 extra cable
      group 3: p3-agg1 p3-agg2 p3-leaf1 p3-leaf2 p3-leaf3 p3-leaf4
      missing p3-agg1 -- spine1
      extra p3-agg1 -- spine2

    Pattern: 3 groups
    """)
  expect written.ends_with("""
    Switches in no group
      tier 1: edge1 edge2 edge3 edge4 edge5 edge6 edge7 edge8
      tier 3: spine1 spine2

    """)
}

// The numbers pick how many edge leaves there are, how many spines they're on, and a cable to move.
test "while most leaves are in pods, edge leaves change no group and no repair" (
  plan: Blueprint,
  count: u8,
  spread: u8,
  which: u8,
  are_paired: Bool,
) {
  // The other units aren't pods, or have a tier of their own where the spines would be.
  if not plan.unit.tops.starts_with("a") { return }

  sound = plan.built()
  spines = sound.hall().names.filter(name => name.starts_with("s"))
  uplinks = sound.cables.filter(((lower, upper)) => lower.starts_with("g2-") and not is_own(upper))
  (agg, spine) = uplinks[which % uplinks.size]
  pods = each(sound, sound.plus(agg, spine), sound.minus(agg, spine).plus(agg, spines[0]))

  edges = 1 + count % (pods.customer_facing.size - 1)
  var sample = pods.with_edges(edges, spines[..1 + spread % spines.size])
  if are_paired {
    for edge in 1..edges by 2 { sample = sample.plus("edge{edge}", "edge{edge + 1}") }
  }

  written = report_of(sample)
  (told, alone) = (read_report(written), read_report(report_of(pods)))
  expect told.stacks == alone.stacks and told.exceptions == alone.exceptions
  expect told.cables() == lines_of(sample)
  expect written.lines()[2].contains(" and {edges} customer-facing switch")
}

test "so it is with two pods, in a ring, and with each edge leaf on one spine" {
  ring = small_pods(4, 3).with_ring(4, "p#-agg1", "p#-agg2")
  pods = each(small_pods(2, 6), small_pods(4, 3).under_cores(), ring)
  var sample = copy pods
  for edge in 1..=11 {
    sample = sample.with_leaf("edge{edge}", ["spine{1 + edge % 2}"])
  }

  expect read_report(report_of(sample)).stacks == read_report(report_of(pods)).stacks
}

test "an edge leaf's stray to a pod is the only departure, and its customer stays in tier 2" {
  sample = small_pods(4, 4).with_edges(8, ["spine1", "spine2"]).plus("edge2", "router")
  written = report_of(sample.plus("edge1", "p2-agg1"))
  expect written.contains("3 groups match the pattern, and 1 departs from it.\n")
  expect written.contains("p2-leaf4\n  extra p2-agg1 -- edge1\n\n")
  expect written.ends_with("  tier 2: router\n  tier 3: spine1 spine2\n")
}

test "a listed spine is still shared beside edge leaves" {
  sample = small_pods(4, 4).with_edges(8, ["spine1", "spine2"]).also_listing(["spine1"])
  expect report_of(sample.under_cores()).lines()[1] == "All 4 groups match the pattern."
  expect report_of(sample).starts_with("""
    56 cables, 34 switches, 3 tiers, 4 groups
    All 4 groups match the pattern.
    Not compared, being in no group: 16 cables and 9 customer-facing switches.
    """)
}

test "a leaf on a superpod's own spines is in that superpod" {
  var sample = Blueprint(:superpod, 3).built()
  for group in 1..=3 {
    sample = sample.with_leaf("e{group}", ["g{group}-m1", "g{group}-m2"])
  }

  expect report_of(sample).contains("All 3 groups match the pattern.\n\nPattern: 3 groups\n")
}

test "half of each pod isn't taken for spines, though it has more leaves next to it than they do" {
  pods = Blueprint(:double_pod, 5, planes(2)).built()
  expect report_of(pods.with_edges(9, ["s1", "s2", "s3"])).lines()[1]
    == "All 5 groups match the pattern."
}

test "a spine that's left on just two pods is still one" {
  pods = Blueprint(:double_pod, 3, planes(1)).built()
  written = report_of(pods.minus("g2-a2", "s2").plus("g2-a2", "s1").with_edges(8, ["s1", "s2"]))
  expect written.contains("\n  missing g2-a2 -- s2\n  extra g2-a2 -- s1\n\nPattern: 2 groups\n")
}

test "a stray to the only spine doesn't make an edge leaf of a pod's only leaf" {
  plan = Blueprint(:twig, 6, common(1))
  expect report_of(plan.in_a_ring().plus("g2-l1", "s1"))
    .contains("\n  extra g2-l1 -- s1\n\nPattern: 5")
}

test "a pod in a ring of four isn't taken for a spine, after a stray or with the spine listed" {
  ring = Blueprint(each(:twig, :tree), 4, common(1)).in_a_ring()
  expect report_of(ring.also_listing(["s1"])).lines()[1] == "All 4 groups match the pattern."
  expect report_of(ring.plus("g1-l1", "s1"))
    .contains("\n  extra g1-l1 -- s1\n\nPattern: 3 groups\n")
}
