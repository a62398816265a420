import random
import ./wiring { Link }

type Small = Int where 0 <= it < 5

fn wired(size: Int, pairs: [(Int, Int)]) -> Wiring {
  Wiring(
    List.filled(size, 1),
    pairs.map(((a, b)) => Link { from: min(a, b), to: :place(max(a, b)) }),
  )
}

// Rings of these lengths. Every place has two neighbors, so colors alone can't tell any apart.
fn rings(lengths: [Int], seed: Int) -> Wiring {
  var order = List.filled_by(lengths.sum(), at => at), rng = random.new(seed)
  rng.shuffle(edit order)
  var pairs = List<(Int, Int)>()
  for length in lengths {
    start = pairs.size
    for at in 0..length {
      pairs.push((order[start + at], order[start + (at + 1) % length]))
    }
  }

  wired(order.size, pairs)
}

fn normalized(pairs: [(Int, Int)], moves: [Int]) -> List<(Int, Int)> {
  pairs.map(((a, b)) => (min(moves[a], moves[b]), max(moves[a], moves[b]))).sorted()
}

fn every_order(size: Int) -> List<List<Int>> {
  if size == 0 { return [[]] }
  every_order(size - 1).flat_map(shorter => List.filled_by(size, at => {
    var order = copy shorter
    order.insert(at, size - 1)
    order
  }))
}

test "agrees with trying every order" (ends: List<(Small, Small)>, seed: u8, moved_end: Small?) {
  orders = every_order(5)
  left: List<(Int, Int)> = ends.map(((a, b)) => (Int(a), Int(b)))
  var right = normalized(left, orders[seed % 120])
  if moved_end is some(end) and not right.is_empty() { right[0].1 = end }

  target = normalized(right, [0, 1, 2, 3, 4])
  found = find(wired(5, left), wired(5, right))
  expect (found is not none) == orders.any(order => normalized(left, order) == target)
  if found is some(moves) {
    expect orders.has(moves) and normalized(left, moves) == target
    expect fingerprint(wired(5, left)) == fingerprint(wired(5, right))
  }
}

type Far = place(Small) | spine_a | spine_b | elsewhere

// A wiring written out in words, with each place moved as `moves` says.
fn spelled(tiers: [Bool], cables: [(Small, Far)], moves: [Int]) -> List<Text> {
  words = cables.map(((near, far)) => Text(match far {
    :place(other) => "{min(moves[near], moves[other])} to {max(moves[near], moves[other])}"
    else => "{moves[near]} to {far}"
  }))

  (words + List.filled_by(tiers.size, place => Text("{moves[place]} is {tiers[place]}"))).sorted()
}

fn built(tiers: [Bool], cables: [(Small, Far)], moves: [Int]) -> Wiring {
  var moved_tiers = List.filled(tiers.size, 0)
  for place, is_upper in tiers {
    moved_tiers[moves[place]] = if is_upper { 2 } else { 1 }
  }

  Wiring(moved_tiers, cables.map(((near, far)) => match far {
    :place(other) => Link {
      from: min(moves[near], moves[other]),
      to: :place(max(moves[near], moves[other])),
    }
    :spine_a => Link { from: moves[near], to: :shared(0) }
    :spine_b => Link { from: moves[near], to: :shared(1) }
    :elsewhere => Link { from: moves[near], to: :other_group }
  }))
}

type Cables = List<(Small, Far)> where it.size <= 10

test "so it does with tiers, shared switches and cables to other groups" (
  tiers: [Bool; 5],
  cables: Cables,
  seed: u8,
  changed_cable: (Small, Far)?,
  changed_tier: Small?,
) {
  var other_tiers = tiers, other_cables: List<(Small, Far)> = copy cables
  if changed_cable is some(cable) and not cables.is_empty() { other_cables[0] = cable }
  if changed_tier is some(place) { other_tiers[place] = not tiers[place] }

  orders = every_order(5)
  target = spelled(other_tiers, other_cables, orders[seed % 120])
  left = built(tiers, cables, [0, 1, 2, 3, 4])
  right = built(other_tiers, other_cables, orders[seed % 120])
  found = find(left, right)
  expect (found is not none) == orders.any(order => spelled(tiers, cables, order) == target)
  if found is some(moves) {
    expect spelled(tiers, cables, moves) == target and fingerprint(left) == fingerprint(right)
  }
}

test "wirings that colors can't tell apart are settled by search" (seed: u8) {
  expect find(rings([4, 4, 8], 0), rings([8, 4, 4], seed)) is not none
  expect find(rings([4, 4, 8], 0), rings([4, 6, 6], seed)) is none
}

test "many interchangeable parts don't take factorial time" {
  many = List.filled(12, 4)
  expect find(rings(many + [4, 4], 1), rings(many + [8], 2)) is none
}

test "tiers, shared switches and parallel cables all count" {
  link = Link { from: 0, to: :shared(7) }
  expect find(Wiring([1], [link]), Wiring([1], [link])) == [0]
  expect find(Wiring([1], [link]), Wiring([2], [link])) is none
  expect find(Wiring([1], [link]), Wiring([1], [link, link])) is none
  expect find(Wiring([1], [link]), Wiring([1], [Link { from: 0, to: :shared(8) }])) is none
}
