import random
import ./samples { Design, Sample, named, pods }

// Compares pod 2 with pod 1. The seed shuffles its switches, so that their order gives no hint.
fn second_pod(sample: Sample, seed: Int) -> Departures {
  hall = sample.hall()
  switches = List.filled_by(hall.names.size, switch => switch)
  first = switches.filter(switch => hall.names[switch].starts_with("p1-"))
  var second = switches.filter(switch => hall.names[switch].starts_with("p2-"))
  var rng = random.new(seed)
  rng.shuffle(edit second)

  survey = Survey(hall.names.map(name => if name.contains("-l") { 1 } else { 2 }), [first, second])
  find(hall, survey, survey.wiring(hall, first), second)
}

test "one of two parallel cables is missing" (seed: u8) {
  sample = pods(:doubled, 2).minus("p2-l3", "p2-a2")
  found = second_pod(sample, seed)
  [Link { from, to: :place(to) }] = found.missing else panic("one cable is missing")
  expect found.extra == []
  expect found.seats[from] == named(sample.hall(), "p2-a2")
  expect found.seats[to] == named(sample.hall(), "p2-l3")
}

test "a switch that the group lacks leaves its place empty" (seed: u8) {
  var sample = pods(:tree, 2).minus("p2-l3", "p2-a1")
  sample.customer_facing.retain(name => name != "p2-l3")
  found = second_pod(sample, seed)
  expect found.seats.size == 6 and found.seats.count(seat => seat is none) == 1
  expect found.missing.size == 1 and found.extra == []
}

test "a switch too many gets a place after the pattern's" (seed: u8) {
  sample = pods(:tiny, 2).plus("p2-l9", "p2-a1")
  found = second_pod(sample, seed)
  expect found.seats[4..] == [some(named(sample.hall(), "p2-l9"))]
  expect found.missing == [] and found.extra.size == 1
}

type FaultCount = Int where 1 <= it <= 3

test "there are no more departures than faults" (design: Design, faults: FaultCount, seed: u32) {
  var sample = pods(design, 2), rng = random.new(seed)
  for _ in 0..faults {
    if rng.below(2) == 0 {
      own = sample.cables.filter(((a, _)) => a.starts_with("p2-"))
      (a, b) = own[rng.below(own.size)]
      sample = sample.minus(a, b)
    } else {
      leaf = 1 + rng.below(design.leaves)
      sample = sample.plus("p2-l{leaf}", "p2-a{1 + rng.below(design.aggs)}")
    }
  }

  expect second_pod(sample, seed).count() <= faults
}
