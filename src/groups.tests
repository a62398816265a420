import ./samples { Design, Sample, leaf_spine, pods }

fn groups_of(sample: Sample) -> List<Text> {
  hall = sample.hall()
  find(hall, tier_rules.infer(hall)).map(group => group.map(s => hall.names[s][..]).join(" "))
}

test "pods are groups, and spines are shared" {
  expect groups_of(pods(:tiny, 2)) == ["p1-a1 p1-a2 p1-l1 p1-l2", "p2-a1 p2-a2 p2-l1 p2-l2"]
}

test "each pod is one group, whatever its design" {
  design = each(Design.all)
  found = groups_of(pods(design, 5).scrambled(1))
  expect found.map(group => group.words().count()) == List.filled(5, design.leaves + design.aggs)
}

test "with two tiers, each leaf is a group" {
  expect groups_of(leaf_spine(3, 2)) == ["l1", "l2", "l3"]
}

test "leaves that are cabled in pairs are grouped in pairs" {
  expect groups_of(leaf_spine(4, 2).plus("l1", "l2").plus("l3", "l4")) == ["l1 l2", "l3 l4"]
}

// In a ring, no two switches share more than one leaf, so a stray looks like any other cable.
test "a stray cable between pods doesn't join them, if they're wired more densely than a ring" {
  sample = pods(each(Design.all.filter(design => design != :ring)), each(2, 4))
  expect groups_of(sample.plus(each("p1-l1", "p1-a1"), each("p2-l1", "p2-a1"))) == groups_of(sample)
}

test "a leaf with one uplink moved to another pod stays in its own" {
  sample = pods(:fat_tree, 4)
  expect groups_of(sample.minus("p2-l1", "p2-a1").plus("p2-l1", "p1-a1")) == groups_of(sample)
}

test "two leaves that are cabled equally to two pods go by their names" {
  sample = pods(:tree, 4)
  expect groups_of(sample.plus("p2-l1", "p1-a1").plus("p1-l5", "p2-a1")) == groups_of(sample)
}

test "an island beside the hall doesn't make the hall one group" {
  var sample = leaf_spine(5, 2).plus("lab", "lab-spine")
  sample.customer_facing.push("lab")
  expect groups_of(sample) == ["l1", "l2", "l3", "l4", "l5", "lab"]
}

test "a leaf that's in no pod is in no group" {
  var sample = pods(:tiny, 3)
  sample.customer_facing.push("spare")
  expect groups_of(sample) == groups_of(pods(:tiny, 3))
}

test "no switch is in two groups" (pairs: List<(u8, u8)>) {
  hall = Hall(pairs.map(((a, b)) => ("s{a % 16}", "s{b % 16}")), ["s0", "s1", "s2", "s3"])
  groups = find(hall, tier_rules.infer(hall))
  expect index(groups).size == groups.sum(group => group.size)
}
