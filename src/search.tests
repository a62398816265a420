import ./samples { Design, Fault, Sample, leaf_spine, pods }

// The number of copies and each exception's departures, or else the size of each variant.
fn outline(sample: Sample) -> Text {
  match examine(sample.hall()).verdict {
    :variants(variants) => "variants {variants.map(variant => variant.members.size)}"
    :patterns(patterns, exceptions) => {
      [copies] = patterns else panic("only one wiring can have a majority")
      counts = exceptions.map(e => "-{e.departures.missing.size}+{e.departures.extra.size}")
      "{copies.members.size} copies {counts.sorted().join(" ")}".trim()
    }
  }
}

test "a hall that's built right has no exceptions" {
  count = each(2, 3, 8)
  expect outline(pods(each(Design.all), count).scrambled(count)) == "{count} copies"
}

test "any one missing cable is found" {
  sample = pods(each(:tiny, :fat_tree, :doubled, :striped, :ring), 4)
  (a, b) = sample.cables[each(0..sample.cables.size / 4)]
  expect outline(sample.minus(a, b).scrambled(1)) == "3 copies -1+0"
}

test "a cable between groups is extra in both" {
  expect outline(pods(:fat_tree, 5).plus("p1-l1", "p4-a2")) == "3 copies -0+1 -0+1"
}

test "an uplink to the wrong spine is one missing cable and one extra" {
  expect outline(pods(:fat_tree, 3).minus("p2-a1", "s1").plus("p2-a1", "s3")) == "2 copies -1+1"
}

test "a tie has no pattern, and nor does the largest of several minorities" {
  expect outline(leaf_spine(4, 3).minus("l1", "s1").minus("l2", "s1")) == "variants [2, 2]"
  expect outline(leaf_spine(4, 3).minus("l1", "s1").minus("l2", "s2")) == "variants [2, 1, 1]"
}

test "the majority is the pattern, even if it's the one with fewer cables" {
  expect outline(leaf_spine(3, 2).minus("l1", "s1").minus("l2", "s1")) == "2 copies -0+1"
}

test "one group alone is no pattern" { expect outline(leaf_spine(1, 2)) == "variants [1]" }

test "fewer departures win, any pattern beats none, and nothing wins a tie" {
  sound = leaf_spine(5, 2)
  ranked = [
    sound,
    sound.minus("l1", "s1"),
    sound.plus("l1", "l2"),
    sound.plus("l1", "l2").minus("l1", "s1"),
    sound.plus("l1", "l2").minus("l3", "s1").minus("l4", "s2"),
  ].map(sample => examine(sample.hall()))

  (a, b) = (each(0..ranked.size), each(0..ranked.size))
  expect ranked[a].beats(ranked[b]) == (a < b)
  expect ranked[a].is_faultless() == (a == 0)
  expect ranked[a].is_within_one_stray() == (a <= 2)
  expect ranked[a].has_pattern() == (a < 4)
}

type CableFault = Fault where it is not :kill(_)

// Two faults touch at most six of the thirteen pods, so the pattern keeps its majority.
test "two faults anywhere show as no more cables than were changed" (
  design: Design,
  faults: [CableFault; 2],
  seed: u8,
) {
  sample = pods(design, 13).scrambled(seed).damaged(faults.map(fault => fault), new_switches: 0)
  changed = faults.sum(fault => if fault is :move_end(_, _) { 2 } else { 1 })
  found = examine(sample.hall())
  :patterns([copies], exceptions) = found.verdict else panic("most pods are untouched")
  expect copies.wiring.size() == design.leaves + design.aggs and copies.members.size >= 7

  // A cable between groups is listed at both ends.
  expect exceptions.sum(e => e.departures.count()) - found.between_groups.size <= changed
}

// Pods with these cables. Leaves begin with l, and the spines, which are shared, with s.
fn copies_of(cables: [(Text, Text)], count: Int) -> Sample {
  var sample = Sample {}
  for pod in 1..=count {
    for (a, b) in cables {
      sample = sample.plus("p{pod}{a}", if b.starts_with("s") { b } else { "p{pod}{b}" })
      if a.starts_with("l") { sample.customer_facing.push("p{pod}{a}") }
    }
  }

  sample
}

fn pairs_in(text: Str) -> List<(Text, Text)> {
  text.words().map(word => (Text(word[..2]), Text(word[3..])))
}

test "a pod whose halves are barely joined is still one group" {
  pod = pairs_in("l0-a1 l1-a0 l2-a0 l3-a0 l4-a1 l5-a0 l5-a0 l5-a1 a0-s4 a1-s2")
  expect outline(copies_of(pod, 3)) == "3 copies"
}

test "a switch that leans sideways in every pod isn't taken for a spine" {
  pod = pairs_in("a0-a2 a1-a0 l0-a1 l1-a1 l1-a2 l2-a0 l2-a2 a0-s4 a0-s2 a1-s2 a2-s4 a2-s1")
  expect outline(copies_of(pod, 4)) == "4 copies"
}

type Few = Int where 0 <= it < 4

test "identical pods have no exceptions, however oddly they're designed" (
  downlinks: List<(Few, Few)>,
  sideways: List<(Few, Few)>,
  spines: [Few; 4],
  more_pods: Few,
) {
  // A zigzag through every switch holds the pod together.
  var pod = pairs_in("l0-a0 l1-a0 l1-a1 l2-a1 l2-a2 l3-a2 l3-a3")
  for (leaf, agg) in downlinks { pod.push(("l{leaf}", "a{agg}")) }
  for (a, b) in sideways { pod.push(("a{a}", "a{b}")) }
  for agg, spine in spines { pod.push(("a{agg}", "s{spine}")) }
  expect outline(copies_of(pod, 2 + more_pods)) == "{2 + more_pods} copies"
}
