import ./blueprints { Blueprint }
import ./outputs { examined }
import ./samples { Fault, Sample, numbered, pairs, ring_of_pods, small_pods, two_tiers }

fn Sample.culprit(self, names: [Text], trusted: List<Text> = []) -> Text? {
  (hall, found, ignored) = examined(self, trusted, names)
  culprit(hall, found, ignored)
}

test "a management switch or a shared one can be ignored, whatever else is wrong" (
  plan: Blueprint,
  fault: Fault,
  is_listed: Bool,
  which: u8,
) {
  damaged = plan.built().damaged([fault])
  managed = damaged.managed_by("mgmt")
  expect (if is_listed { managed.also_listing(["mgmt"]) } else { managed }).culprit(["mgmt"])
    is none

  shared = plan.built().hall().names.filter(name => not name.starts_with("g"))
  expect plan.built().culprit([shared[which % shared.size]]) is none
}

test "so can the same switch in every group, a whole group, or every leaf" (
  plan: Blueprint,
  which: u8,
) {
  sample = plan.built()
  own = sample.hall().names.filter(name => name.starts_with("g2-"))
  place = own[which % own.size][2..]
  expect sample.culprit(sample.hall().names.filter(name => name.ends_with(place))) is none
  expect sample.culprit(own) is none
  expect sample.culprit(sample.customer_facing) is none
}

test "in a ring, a whole group can't, but the same switch in every group can" {
  count = each(3, 6)
  expect ring_of_pods(count).culprit(["p2-a1", "p2-a2", "p2-l1", "p2-l2"]) == "p2-a1"
  expect ring_of_pods(count).culprit(numbered(count, "p#-a1")) is none

  ring = two_tiers(count).with_ring(count, "leaf#", "leaf#")
  expect ring.culprit(["leaf2"]) == "leaf2"
  expect two_tiers(count).plus("leaf2", "leaf3").culprit(["leaf2"]) is none
}

test "the same switch in most pods can't, or the rest would be told to pull theirs" {
  expect small_pods(8, 3).culprit(numbered(7, "p#-leaf3")) == "p1-leaf3"
  expect small_pods(8, 3).minus("p8-agg1", "spine1").culprit(numbered(7, "p#-leaf3")) == "p1-leaf3"
}

test "nor can a switch in every pod, if it isn't the same one" {
  expect small_pods(5, 3).culprit(numbered(4, "p#-agg1") + ["p5-agg2"]) == "p5-agg2"
}

test "it's refused with no majority too, and whatever the switch is called" {
  sample = small_pods(3, 3).minus("p1-agg1", "spine1").minus("p3-leaf1", "p3-agg2")
  expect sample.culprit(["p2-agg1"]) == "p2-agg1"

  odd = small_pods(3, 2).unplugged("p2-agg1").with_switch("odd", ["p2-leaf1", "p2-leaf2", "spine1"])
  expect odd.culprit(["odd"]) == "odd"
}

test "the switch that's named is the one that's missed" {
  var sample = small_pods(4, 3)
  for pod in 1..=4 {
    sample = sample.with_switch("p{pod}-admin", ["p{pod}-leaf1", "p{pod}-leaf2", "p{pod}-leaf3"])
  }

  expect sample.culprit(numbered(4, "p#-admin")) is none
  expect sample.culprit(numbered(4, "p#-admin") + ["p2-agg2"]) == "p2-agg2"
  expect sample.culprit(["p3-admin"]) == "p3-admin"
}

test "an extra switch can be ignored, unless a reference has one too" {
  var sample = small_pods(6, 2)
  for pod in [2, 5] {
    sample = sample.with_leaf("p{pod}-leaf3", ["p{pod}-agg1", "p{pod}-agg2"])
  }

  expect sample.culprit([each("p2-leaf1", "p2-leaf3")]) is none
  expect sample.culprit(["p2-leaf3"], ["p5-leaf1"]) == "p2-leaf3"
}

test "a group that's short anyway doesn't stop a tester or a dead leaf from being ignored" {
  sample = small_pods(4, 3).unplugged("p2-agg1").plus("tester", "p2-leaf1")
  expect sample.culprit(["tester"]) is none
  expect pairs(4).unplugged("leaf3").culprit(["leaf3"]) is none
}
