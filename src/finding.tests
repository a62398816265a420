import ./samples { Design, Sample, leaf_spine, pods }

// The number of copies and each exception's departures, or else the size of each variant.
fn outline(sample: Sample) -> Text {
  match examine(sample.hall()).verdict {
    :variants(variants) => "variants {variants.map(variant => variant.members.size)}"
    :pattern(copies, exceptions) => {
      counts = exceptions.map(e => "-{e.departures.missing.size}+{e.departures.extra.size}")
      "{copies.members.size} copies {counts.sorted().join(" ")}".trim()
    }
  }
}

test "a hall that's built right has no exceptions" {
  count = each(2, 3, 8)
  expect outline(pods(each(Design.all), count).scrambled(count)) == "{count} copies"
}

test "any one missing cable is found" {
  sample = pods(each(:tiny, :fat_tree, :doubled, :striped, :ring), 4)
  (a, b) = sample.cables[each(0..sample.cables.size / 4)]
  expect outline(sample.minus(a, b).scrambled(1)) == "3 copies -1+0"
}

test "a cable between groups is extra in both" {
  expect outline(pods(:fat_tree, 5).plus("p1-l1", "p4-a2")) == "3 copies -0+1 -0+1"
}

test "an uplink to the wrong spine is one missing cable and one extra" {
  expect outline(pods(:fat_tree, 3).minus("p2-a1", "s1").plus("p2-a1", "s3")) == "2 copies -1+1"
}

test "a tie has no pattern, and nor does the largest of several minorities" {
  expect outline(leaf_spine(4, 3).minus("l1", "s1").minus("l2", "s1")) == "variants [2, 2]"
  expect outline(leaf_spine(4, 3).minus("l1", "s1").minus("l2", "s2")) == "variants [2, 1, 1]"
}

test "the majority is the pattern, even if it's the one with fewer cables" {
  expect outline(leaf_spine(3, 2).minus("l1", "s1").minus("l2", "s1")) == "2 copies -0+1"
}

test "one group alone is no pattern" { expect outline(leaf_spine(1, 2)) == "variants [1]" }

type Fault = unplug(u16) | plug(u16, u16) | move_end(u16, u16)

// Two faults touch at most six of the thirteen pods, so the pattern keeps its majority.
test "two faults anywhere show as no more cables than were changed" (
  design: Design,
  faults: [Fault; 2],
  seed: u8,
) {
  var sample = pods(design, 13).scrambled(seed), changed = 0
  names = copy sample.hall().names
  for fault in faults {
    match fault {
      :unplug(at) => _ = sample.cables.remove(at % sample.cables.size)
      :plug(a, b) => sample = sample.plus(names[a % names.size], names[b % names.size])
      :move_end(at, to) => sample.cables[at % sample.cables.size].1 = names[to % names.size]
    }

    changed += if fault is :move_end(_, _) { 2 } else { 1 }
  }

  found = examine(sample.hall())
  :pattern(copies, exceptions) = found.verdict else panic("most pods are untouched")
  expect copies.wiring.size() == design.leaves + design.aggs and copies.members.size >= 7

  // A cable between groups is listed at both ends.
  expect exceptions.sum(e => e.departures.count()) - found.between_groups.size <= changed
}
