// A switch that serves one group alone, such as a firewall or a probe, is one of that group's.
import ./blueprints { Blueprint }
import ./outputs { report_of }
import ./reading { read_report, switch_end }
import ./repair_checks { expect_repairs }
import ./samples { Sample, small_pods }

fn with_firewalls(count: Int) -> Sample {
  var sample = small_pods(count, 2)
  for pod in 1..=count {
    sample = sample.with_switch("p{pod}-fw1", ["p{pod}-agg1", "p{pod}-agg2", "p{pod}-fw2"])
    sample = sample.with_switch("p{pod}-fw2", ["p{pod}-agg1", "p{pod}-agg2"])
  }

  sample
}

test "each pod's firewalls are in its line, and their cables are compared" {
  expect report_of(with_firewalls(3).minus("p2-agg2", "p2-fw1")) == """
    32 cables, 20 switches, 3 tiers, 3 groups
    2 groups match the pattern, and 1 departs from it.

    Exception: 1 cable missing
      group 2: p2-agg1 p2-agg2 p2-fw1 p2-fw2 p2-leaf1 p2-leaf2
      missing p2-agg2 -- p2-fw1

    Pattern: 2 groups
      group 1: p1-agg1 p1-agg2 p1-fw1 p1-fw2 p1-leaf1 p1-leaf2
      group 3: p3-agg1 p3-agg2 p3-fw1 p3-fw2 p3-leaf1 p3-leaf2
      p1-agg1 -- p1-fw1
      p1-agg1 -- p1-fw2
      p1-agg1 -- p1-leaf1
      p1-agg1 -- p1-leaf2
      p1-agg1 -- spine1
      p1-agg2 -- p1-fw1
      p1-agg2 -- p1-fw2
      p1-agg2 -- p1-leaf1
      p1-agg2 -- p1-leaf2
      p1-agg2 -- spine2
      p1-fw1 -- p1-fw2

    Switches in no group
      tier 3: spine1 spine2

    """
}

test "no pod is told to use the reference's firewalls, and a firewall can name the reference" {
  told = read_report(report_of(with_firewalls(8), [each("p1-leaf1", "p1-fw2")]))
  expect told.exceptions.is_empty() and told.references == ["group 1"]
}

// What each group has of its own. t1 and t2 are the first and last of the switches with uplinks.
table Kit | cables: Str {
  probe   | "t1-f1"
  pair    | "t1-f1 t1-f2 t2-f1 t2-f2 f1-f2"
  bridge  | "t1-f1 t2-f2 f1-f2"
  chain   | "t1-f1 f1-f2"
}

// On a single aggregation switch, a probe is cabled just like a leaf, and is called one.
fn is_called_a_leaf(plan: Blueprint, kit: Kit) -> Bool {
  kit == :probe and plan.unit is :twig | :tree | :zigzag
}

fn Kit.in_group(self, plan: Blueprint, group: Int) -> List<(Text, Text)> {
  tops = plan.unit.tops.words().list()
  @cables.words().map(cable => {
    near = match cable[..2] {
      "t1" => tops[0]
      "t2" => tops[tops.size - 1]
      else => cable[..2]
    }

    (Text("g{group}-{near}"), Text("g{group}-{cable[3..]}"))
  })
}

fn fitted(plan: Blueprint, kit: Kit) -> Sample {
  var sample = plan.built()
  for group in 1..=plan.count { sample.cables += kit.in_group(plan, group) }
  sample
}

test "groups that differ only in their own switches' names are stacked together" (
  plan: Blueprint,
  kit: Kit,
  seed: u8,
) {
  sample = fitted(plan, kit)
  expect_repairs(plan, sample.scrambled(seed), 0, 0)

  written = report_of(sample)
  expect written.contains("Cabled as a leaf") == is_called_a_leaf(plan, kit)
  own = sample.hall().names.filter(name => name.starts_with("g2-")).map(name => switch_end(name))
  expect read_report(written).groups()[1].places.sorted() == own.sorted()
}

// A fault can move such a switch up a tier, cut it off, or leave it cabled just like a leaf.
test "an unplugged cable is the only departure in groups with switches of their own" (
  plan: Blueprint,
  kit: Kit,
  which: u8,
  seed: u8,
) {
  // A switch that loses its only cable is gone from the list.
  if kit == :probe { return }

  cables = kit.in_group(plan, 2)
  (a, b) = cables[which % cables.size]
  expect_repairs(plan, fitted(plan, kit).minus(a, b).scrambled(seed), 1, 0)
}

test "so is a stray from one of them to a spine, or to another group's" (
  plan: Blueprint,
  kit: Kit,
) {
  if is_called_a_leaf(plan, kit) { return }

  larger = Blueprint { ..plan, count: max(plan.count, 5) }
  expect_repairs(larger, fitted(larger, kit).plus("g2-f1", "s1"), 0, 1)
  expect_repairs(larger, fitted(larger, kit).plus("g2-f1", "g4-f1"), 0, 2)
}

test "a firewall pair isn't called leaves when the cable between them is out" {
  expect report_of(with_firewalls(3).minus("p2-fw1", "p2-fw2")) == """
    32 cables, 20 switches, 3 tiers, 3 groups
    2 groups match the pattern, and 1 departs from it.

    Exception: 1 cable missing
      group 2: p2-agg1 p2-agg2 p2-fw1 p2-fw2 p2-leaf1 p2-leaf2
      missing p2-fw1 -- p2-fw2

    Pattern: 2 groups
      group 1: p1-agg1 p1-agg2 p1-fw1 p1-fw2 p1-leaf1 p1-leaf2
      group 3: p3-agg1 p3-agg2 p3-fw1 p3-fw2 p3-leaf1 p3-leaf2
      p1-agg1 -- p1-fw1
      p1-agg1 -- p1-fw2
      p1-agg1 -- p1-leaf1
      p1-agg1 -- p1-leaf2
      p1-agg1 -- spine1
      p1-agg2 -- p1-fw1
      p1-agg2 -- p1-fw2
      p1-agg2 -- p1-leaf1
      p1-agg2 -- p1-leaf2
      p1-agg2 -- spine2
      p1-fw1 -- p1-fw2

    Switches in no group
      tier 3: spine1 spine2

    """
}

test "nor is it in one of just two pods, with the other as the reference" {
  written = report_of(with_firewalls(2).minus("p2-fw1", "p2-fw2"), ["p1-leaf1"])
  expect written.contains(" p2-leaf2\n  missing p2-fw1 -- p2-fw2\n\nPattern: 1 group\n")
}

test "but an unlisted leaf beside them still is one" {
  sample = each(with_firewalls(3), with_firewalls(3).minus("p2-fw1", "p2-fw2"))
  (summary, some(rest)) = report_of(sample).cut_text("\n\n") else panic("there's a group")
  expect report_of(sample.not_listing(["p2-leaf2"]))
    == "{summary}\nCabled as a leaf, but not in the customer list: p2-leaf2\n\n{rest}"
}

test "a probe that only one pod has stays in no group" {
  one = small_pods(5, 2).plus("p2-agg1", "probe2")
  expect report_of(one).contains("Exception: 1 extra cable\n")
  expect report_of(one.plus("p4-agg1", "probe4"))
      .count("Exception: 1 extra switch, 1 extra cable\n")
    == 2
}
