import ./groups
import ./samples { Design, Sample, leaf_spine, pods }
import ./tiers

fn stacks_of(sample: Sample) -> List<Stack> {
  hall = sample.hall()
  found = tiers.infer(hall)
  collect(hall, Survey(found, groups.find(hall, found)))
}

fn heights(sample: Sample) -> List<Int> { stacks_of(sample).map(stack => stack.members.size) }

test "pods that are built alike make one stack, whatever their names" (design: Design, seed: u8) {
  expect heights(pods(design, 5).scrambled(seed)) == [5]
}

test "one parallel cable more or less is another wiring" {
  expect heights(pods(:doubled, 5).minus("p1-l1", "p1-a1").plus("p2-l1", "p2-a1")) == [3, 1, 1]
}

test "the same fault in different places is the same wiring" {
  expect heights(pods(:doubled, 5).minus("p1-l1", "p1-a1").minus("p2-l6", "p2-a2")) == [3, 2]
}

test "a cable to another group is part of both groups' wiring" {
  expect heights(leaf_spine(5, 2).plus("l1", "l2")) == [3, 2]
}

test "a majority is more than half, and more than one" {
  expect majority(stacks_of(leaf_spine(3, 2).minus("l1", "s1"))) == 0
  expect majority(stacks_of(leaf_spine(4, 2).minus("l1", "s1").minus("l2", "s2"))) is none
  expect majority(stacks_of(leaf_spine(1, 2))) is none
  expect majority([]) is none
}
