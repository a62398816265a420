import ./samples { Design, Sample, leaf_spine, named, pods }

fn tiers_of(sample: Sample, names: [Str]) -> List<Int> {
  hall = sample.hall()
  tiers = infer(hall)
  names.map(name => tiers[named(hall, name)])
}

test "tiers count up from the customers" (design: Design) {
  expect tiers_of(pods(design, 3), ["p2-l1", "p3-a1", "s2"]) == [1, 2, 3]
}

test "a cable from a leaf to a spine moves no switch" {
  sample = pods(each(Design.all), each(3, 4, 9))
  expect infer(sample.plus("p1-l1", "s1").hall()) == infer(sample.hall())
}

test "a leaf that's cabled to every spine moves none of them" {
  var sample = pods(:tiny, 4)
  sample.customer_facing.push("border")
  for spine in 1..=4 { sample = sample.plus("border", "s{spine}") }
  expect tiers_of(sample, ["border", "p1-a1", "s1", "s4"]) == [1, 2, 3, 3]
}

test "switches that are all cabled sideways stay in their tier" {
  var sample = leaf_spine(1, 4)
  for spine in 1..=4 { sample = sample.plus("s{spine}", "s{spine % 4 + 1}") }
  expect tiers_of(sample, ["s1", "s2", "s3", "s4"]) == [2, 2, 2, 2]
}

test "a switch has no tier if no customer reaches it" {
  expect tiers_of(leaf_spine(2, 2).plus("x", "y"), ["x", "y", "s1"]) == [unreached, unreached, 2]
}

test "every neighbor of a switch with a tier has one too" (pairs: List<(u8, u8)>) {
  hall = Hall(pairs.map(((a, b)) => ("s{a % 16}", "s{b % 16}")), ["s0", "s1"])
  tiers = infer(hall)
  for cable in hall.cables {
    expect (tiers[cable.low] == unreached) == (tiers[cable.high] == unreached)
  }
}
