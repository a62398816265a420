import random
import ./wiring { Link }

type Small = Int where 0 <= it < 5

fn wired(size: Int, pairs: [(Int, Int)]) -> Wiring {
  Wiring(
    List.filled(size, 1),
    pairs.map(((a, b)) => Link { from: min(a, b), to: :place(max(a, b)) }),
  )
}

// Rings of these lengths. Every place has two neighbors, so colors alone can't tell any apart.
fn rings(lengths: [Int], seed: Int) -> Wiring {
  var order = List.filled_by(lengths.sum(), at => at), rng = random.new(seed)
  rng.shuffle(edit order)
  var pairs = List<(Int, Int)>()
  for length in lengths {
    start = pairs.size
    for at in 0..length {
      pairs.push((order[start + at], order[start + (at + 1) % length]))
    }
  }

  wired(order.size, pairs)
}

fn normalized(pairs: [(Int, Int)], moves: [Int]) -> List<(Int, Int)> {
  pairs.map(((a, b)) => (min(moves[a], moves[b]), max(moves[a], moves[b]))).sorted()
}

fn every_order(size: Int) -> List<List<Int>> {
  if size == 0 { return [[]] }
  every_order(size - 1).flat_map(shorter => List.filled_by(size, at => {
    var order = copy shorter
    order.insert(at, size - 1)
    order
  }))
}

test "agrees with trying every order" (ends: List<(Small, Small)>, seed: u8, moved_end: Small?) {
  orders = every_order(5)
  left: List<(Int, Int)> = ends.map(((a, b)) => (Int(a), Int(b)))
  var right = normalized(left, orders[seed % 120])
  if moved_end is some(end) and not right.is_empty() { right[0].1 = end }

  target = normalized(right, [0, 1, 2, 3, 4])
  found = find(wired(5, left), wired(5, right))
  expect (found is not none) == orders.any(order => normalized(left, order) == target)
  if found is some(moves) {
    expect orders.has(moves) and normalized(left, moves) == target
    expect fingerprint(wired(5, left)) == fingerprint(wired(5, right))
  }
}

test "wirings that colors can't tell apart are settled by search" (seed: u8) {
  expect find(rings([4, 4, 8], 0), rings([8, 4, 4], seed)) is not none
  expect find(rings([4, 4, 8], 0), rings([4, 6, 6], seed)) is none
}

test "many interchangeable parts don't take factorial time" {
  many = List.filled(12, 4)
  expect find(rings(many + [4, 4], 1), rings(many + [8], 2)) is none
}

test "tiers, shared switches and parallel cables all count" {
  link = Link { from: 0, to: :shared(7) }
  expect find(Wiring([1], [link]), Wiring([1], [link])) == [0]
  expect find(Wiring([1], [link]), Wiring([2], [link])) is none
  expect find(Wiring([1], [link]), Wiring([1], [link, link])) is none
  expect find(Wiring([1], [link]), Wiring([1], [Link { from: 0, to: :shared(8) }])) is none
}
