import ./samples { Design, Sample, leaf_spine, pods }
import ./search { examine }

fn groups_of(sample: Sample) -> List<List<Text>> {
  hall = sample.hall()
  examine(hall).survey.groups.map(group => group.map(switch => copy hall.names[switch]))
}

test "a stray cable doesn't fuse two pods of any design" {
  sample = pods(each(Design.all), each(3, 5))
  expect groups_of(sample.plus(each("p1-l1", "p1-a1"), each("p2-l1", "p2-a1"))) == groups_of(sample)
}

test "nor does an uplink that's been moved to another pod" {
  sample = pods(each(:tiny, :ring), 4)
  expect groups_of(sample.minus("p2-l1", "p2-a1").plus("p2-l1", "p1-a1")) == groups_of(sample)
}

test "nor do two uplinks that have been swapped" {
  sample = pods(:tiny, 5)
  swapped = sample
    .minus("p1-l1", "p1-a1")
    .minus("p2-l1", "p2-a1")
    .plus("p1-l1", "p2-a1")
    .plus("p2-l1", "p1-a1")
  expect groups_of(swapped) == groups_of(sample)
}

test "two fused pairs don't outvote the one pod that's right" {
  sample = pods(:ring, 5)
  expect groups_of(sample.plus("p1-l1", "p2-a1").plus("p3-l1", "p4-a1")) == groups_of(sample)
}

test "nor does a dead leaf in that pod make the pairs look designed" {
  sample = pods(each(:tiny, :fat_tree, :tree), 5).unplugged("p5-l1")
  expect groups_of(sample.plus("p1-l1", "p2-l1").plus("p3-l1", "p4-l1")) == groups_of(sample)
}

test "a pod that's built twice as large stays whole" {
  var sample = pods(:tiny, 4)
  for leaf in ["l1", "l2"] {
    for agg in ["a1", "a2"] {
      sample = sample.plus("p1-{leaf}", "p2-{agg}").plus("p2-{leaf}", "p1-{agg}")
    }
  }

  expect groups_of(sample).map(group => group.size) == [8, 4, 4]
}

test "a pair of leaves is still a pair without the cable between them" {
  sample = leaf_spine(8, 2).plus("l1", "l2").plus("l5", "l6").plus("l7", "l8")
  expect groups_of(sample) == groups_of(sample.plus("l3", "l4"))
}

test "a switch that has lost all of its downlinks stays in its pod and its tier" {
  sample = pods(:tiny, 4)
  damaged = sample.minus("p3-l1", "p3-a2").minus("p3-l2", "p3-a2")
  expect examine(damaged.hall()).survey == examine(sample.hall()).survey
}

test "a real tier above the spines isn't raided for a missing switch" {
  var sample = pods(:tiny, 4)
  sample.cables.retain(((a, b)) => a != "p3-a2" and b != "p3-a2")
  for top in ["top1", "top2"] { sample = sample.plus(top, "s3").plus(top, "s4") }
  expect groups_of(sample).map(group => group.size) == [4, 4, 3, 4]
}

test "a leaf stays in the pod that needs it, though it has more cables to another" {
  sample = pods(:tree, 5)
  expect groups_of(sample.plus("p2-l1", "p1-a1").plus("p2-l1", "p1-a1")) == groups_of(sample)
}

test "a stray cable doesn't fuse two pods that have just two cables each" {
  var sample = Sample {}
  for pod in 1..=5 {
    sample.customer_facing.push("p{pod}-l1")
    sample = sample.plus("p{pod}-l1", "p{pod}-a1").plus("p{pod}-a1", "s1")
  }

  expect groups_of(sample.plus("p1-l1", "p2-a1")) == groups_of(sample)
}
