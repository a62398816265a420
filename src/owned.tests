// A switch that serves one group alone, such as a firewall or a probe, is one of that group's.
import ./reading { read_report }
import ./faults { report_of }
import ./references
import ./report
import ./samples { Sample, small_pods }

fn with_firewalls(count: Int) -> Sample {
  var sample = small_pods(count, 2)
  for pod in 1..=count {
    sample = sample.with_switch("p{pod}-fw1", ["p{pod}-agg1", "p{pod}-agg2", "p{pod}-fw2"])
    sample = sample.with_switch("p{pod}-fw2", ["p{pod}-agg1", "p{pod}-agg2"])
  }

  sample
}

test "each pod's firewalls are in its line, and their cables are compared" {
  expect report_of(with_firewalls(3).minus("p2-agg2", "p2-fw1")) == """
    32 cables, 20 switches, 3 tiers, 3 groups
    2 groups match the pattern, and 1 departs from it.

    Exception: 1 cable missing
      group 2: p2-agg1 p2-agg2 p2-fw1 p2-fw2 p2-leaf1 p2-leaf2
      missing p2-agg2 -- p2-fw1

    Pattern: 2 groups
      group 1: p1-agg1 p1-agg2 p1-fw1 p1-fw2 p1-leaf1 p1-leaf2
      group 3: p3-agg1 p3-agg2 p3-fw1 p3-fw2 p3-leaf1 p3-leaf2
      p1-agg1 -- p1-fw1
      p1-agg1 -- p1-fw2
      p1-agg1 -- p1-leaf1
      p1-agg1 -- p1-leaf2
      p1-agg1 -- spine1
      p1-agg2 -- p1-fw1
      p1-agg2 -- p1-fw2
      p1-agg2 -- p1-leaf1
      p1-agg2 -- p1-leaf2
      p1-agg2 -- spine2
      p1-fw1 -- p1-fw2

    Switches in no group
      tier 3: spine1 spine2

    """
}

test "no pod is told to use the reference's firewalls, and a firewall can name the reference" {
  hall = with_firewalls(8).hall()
  told = read_report(report.write(hall, references.examine(hall, [each("p1-leaf1", "p1-fw2")])))
  expect told.exceptions.is_empty() and told.references == ["group 1"]
}
