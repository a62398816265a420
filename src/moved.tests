// A cable with one end in the wrong switch is one cable missing and one extra, and no more.
import graph
import ./blueprints { Blueprint, common, is_leaf, is_own, planes }
import ./outputs { report_of }
import ./reading
import ./repair_checks { expect_repairs }
import ./samples { Sample, named }

// Whether the second group is still in one piece, and has a cable to a spine.
fn holds_together(whole: Sample, damaged: Sample) -> Bool {
  own = damaged.cables.filter(((lower, _)) => lower.starts_with("g2-"))
  var joined = graph.UnionFind.new()
  hall = whole.hall()
  for (a, b) in own.filter(((_, upper)) => is_own(upper)) {
    _ = joined.union(named(hall, a), named(hall, b))
  }

  pieces =
    hall.names.filter(name => name.starts_with("g2-")).map(name => joined.find(named(hall, name)))
  Set.of(pieces).size == 1 and own.any(((_, upper)) => not is_own(upper))
}

fn tier_letter(name: Str) -> u8 { (name.cut('-').1 else name)[0] }

// Either end of the cable is moved, to a switch in each tier in turn.
test "in any regular hall, a moved end is one cable missing and one extra" (
  plan: Blueprint,
  which: u16,
  keeps_lower: Bool,
  to: u8,
  seed: u8,
) {
  sample = plan.built()
  cables = sample.cables.filter(((lower, _)) => lower.starts_with("g2-"))
  (lower, upper) = cables[which % cables.size]
  (kept, left) = if keeps_lower { (lower, upper) } else { (upper, lower) }
  unplugged = sample.minus(lower, upper)
  for _, row in sample.hall().names.group_by(name => tier_letter(name)) {
    far = row[to % row.size]
    reaches_another = is_own(far) and not far.starts_with("g2-")
    if far == left or (reaches_another and plan.count < 5) { continue }

    // The cable is extra in each group that it touches.
    touched = Set.of([kept, far].filter(end => is_own(end)).map(end => end[..2])).size

    moved = unplugged.plus(kept, far).scrambled(seed)
    reading.read_report(report_of(moved)).expect_true_repairs(moved)

    // In these two cases the list is true, but the search doesn't always find the shortest.
    if not holds_together(sample, unplugged) { continue }
    if plan.unit is :superpod | :tall_tree
        and (skips_a_tier(kept, far) or skips_a_tier(far, kept)) {
      continue
    }

    expect_repairs(plan, moved, 1, touched)
  }
}

fn skips_a_tier(from: Str, to: Str) -> Bool {
  is_leaf(from) and not is_leaf(to) and not to.contains("-a")
}

test "a superpod's top switch stays on top when one of its downlinks is moved to a leaf" {
  plan = Blueprint(:superpod, 5)
  unplugged = plan.built().minus("g2-a2", "g2-m2")
  expect_repairs(plan, unplugged.plus("g2-m2", "g2-l3"), 1, 1)
  expect_repairs(plan, unplugged.plus("g2-m2", "g4-l2"), 1, 2)
}

test "a switch that's left with more cables beside it than below isn't taken for a core" (
  seed: u8,
) {
  plan = Blueprint(:double_pod, 6, common(4), cores: planes(3))
  moved = plan.built().minus("g2-l2", "g2-a2").plus("g2-a2", "g2-a3")
  expect_repairs(plan, moved.scrambled(seed), 1, 1)
}
