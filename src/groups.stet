// Groups switches by their neighbors. Groups grow a tier at a time, and the highest tier at which
// the hall still falls apart is the top of its groups. The switches above that are shared.
import graph
import ./hall { Hall, Switch }
import ./naming
import ./tiers as tier_rules

// A group's switches, sorted.
pub type Group = List<Switch>

// Returns the groups, in order of their first switches. No switch is in two of them, and a dead
// leaf is in none.
pub fn find(hall: Hall, tiers: [Int]) -> List<Group> {
  // In a hall of pods, two leaves that lack partners may well be in different ones.
  if with_cut_pairs(hall) is some(pairs) {
    found = grown_from(hall, tiers, pairs)
    if found.all(group => group.all(switch => tiers[switch] == 1)) { return found }
  }

  grown_from(hall, tiers, hall.live_leaves().map(switch => [switch]))
}

fn grown_from(hall: Hall, tiers: [Int], take blocks: List<Group>) -> List<Group> {
  var found = List<Group>()
  by_tier = hall.switches().group_by(switch => tiers[switch])
  for top in 1..=(tiers.max() else 0) {
    if top > 1 { blocks = add_tier(hall, blocks, by_tier[top]) }

    blocks = join_daisy_chains(hall, tiers, top, join_by_design(hall, tiers, top, blocks))
    complete = blocks.filter(group => group.any(switch => tiers[switch] == top))
    if top == 1 or falls_apart(hall, tiers, top, complete) { found = complete }
  }

  found.map(group => group.sorted()).sorted()
}

// Puts the leaves together in a hall of pairs with no dead leaf. There, two leaves that lack
// partners and are next to each other in the order of names are a pair, whatever else they've lost.
// That's none if there are no such two.
fn with_cut_pairs(hall: Hall) -> List<Group>? {
  pieces = connected_pieces(hall, hall.customer_facing)
  pairs = pieces.count(piece => piece.size == 2)
  alone = Set.of(pieces.filter(piece => piece.size == 1).map(piece => piece[0]))
  larger = pieces.size - pairs - alone.size
  if not hall.dead_leaves.is_empty() or pairs < 2 or 2 * pairs <= alone.size or pairs <= larger {
    return none
  }

  joined = pieces.filter(piece => piece.size > 1) + naming.paired_off(hall, alone)
  if joined.size < pieces.size { joined } else { none }
}

// The pods that the two lowest tiers make. No cable within tier 2 joins them, even by design.
pub fn lowest_pods(hall: Hall, tiers: [Int]) -> List<Group> {
  leaves: List<Group> = hall.live_leaves().map(switch => [switch])
  uppers = hall.switches().filter(switch => tiers[switch] == 2)
  join_daisy_chains(hall, tiers, 2, add_tier(hall, join_by_design(hall, tiers, 1, leaves), uppers))
}

// Says which group each switch is in.
pub fn index(groups: [Group]) -> Map<Switch, Int> {
  claim every group in groups {
    every switch in group { result.has(switch) }
  }

  var group_of = Map<Switch, Int>()
  for at, group in groups {
    for switch in group { group_of[switch] = at }
  }

  group_of
}

// Whether these groups divide up the hall, and aren't just the whole of it and a few leftovers.
fn falls_apart(hall: Hall, tiers: [Int], top: Int, groups: [Group]) -> Bool {
  grouped = groups.sum(group => group.size)
  live = tiers.count(tier => 1 <= tier <= top) - hall.dead_leaves.size
  if groups.size < 2 or 2 * grouped <= live { return false }

  groups.all(group => 4 * group.size <= 3 * grouped)
    or groups.all(group => group.any(switch => hall.far_ends[switch].any(far => tiers[far] > top)))
}

// Adds a tier's switches on top of the blocks below. Those that serve the same blocks go together,
// and each block joins the ones that it has the most cables to. So a stray cable joins nothing.
fn add_tier(hall: Hall, blocks: [Group], uppers: [Switch]) -> List<Group> {
  clusters = cluster_by_neighbors(hall, blocks, uppers)
  cluster_of = index(clusters)
  choices = blocks.map(block => most_cabled(hall, block, cluster_of))

  var grown = copy clusters
  for at, block in blocks {
    if choices[at] is [only] { grown[only].extend(block) }
  }

  // A leaf with one uplink in each of two pods goes to the pod that's short of one. If they're the
  // same size, the cables can't tell, and the names decide.
  for at, block in blocks {
    if choices[at].size == 1 { continue }
    choice = choices[at].min_by(c => (grown[c].size, -naming.likeness(hall, block[0], grown[c])))
    if choice is some(cluster) { grown[cluster].extend(block) } else { grown.push(block) }
  }

  grown
}

// Puts two switches together if they share over half as many blocks as one of them shares with its
// closest match, or has to itself.
fn cluster_by_neighbors(hall: Hall, blocks: [Group], uppers: [Switch]) -> List<Group> {
  block_of = index(blocks)
  served = uppers.map(upper => Set.of(hall.far_ends[upper].filter_map(far => block_of.get(far))))
  var servers = List.filled(blocks.size, List<Int>())
  for upper, its_blocks in served {
    for block in its_blocks { servers[block].push(upper) }
  }

  var clusters = graph.UnionFind.new()
  for upper, its_blocks in served {
    var overlaps = Map<Int, Int>()
    for block in its_blocks {
      for other in servers[block] {
        if other != upper { overlaps.increment(other) }
      }
    }

    own = its_blocks.count(block => servers[block].size == 1)
    closest = max(own, overlaps.values().max() else 0)
    for other, overlap in overlaps {
      if 2 * overlap > closest { _ = clusters.union(uppers[upper], uppers[other]) }
    }
  }

  uppers.group_by(upper => clusters.find(upper)).values()
}

// The clusters that the block has the most cables to. There are several if they tie.
pub fn most_cabled(hall: Hall, block: Group, cluster_of: Map<Switch, Int>) -> List<Int> {
  var cables = Map<Int, Int>()
  for switch in block {
    for far in hall.far_ends[switch] {
      if cluster_of.get(far) is some(cluster) { cables.increment(cluster) }
    }
  }

  most = cables.values().max() else return []
  cables.keys().filter(cluster => cables[cluster] == most)
}

// Leaves that hang on other leaves have no uplinks to take them into a block of the top tier. If
// most of those blocks have such a chain, each chain joins one that it has the most cables to.
fn join_daisy_chains(hall: Hall, tiers: [Int], top: Int, blocks: [Group]) -> List<Group> {
  var complete = blocks.filter(block => block.any(switch => tiers[switch] == top))
  block_of = index(complete)
  lower = blocks.filter(block => not block_of.has(block[0]))
  var left = List<Group>(), hosts = Set<Int>()
  for chain in connected_pieces(hall, lower.flat_map(block => block)) {
    if most_cabled(hall, chain, block_of) is [host, ..] {
      complete[host].extend(chain)
      hosts.add(host)
    } else {
      left.push(chain)
    }
  }

  if 2 * hosts.size > complete.size { complete + left } else { blocks }
}

// Divides the switches into the pieces that the cables among them hold together.
pub fn connected_pieces(hall: Hall, switches: [Switch]) -> List<List<Switch>> {
  among = Set.of(switches)
  var joined = graph.UnionFind.new()
  for switch in switches {
    for far in hall.far_ends[switch] {
      if among.has(far) { _ = joined.union(switch, far) }
    }
  }

  switches.group_by(switch => joined.find(switch)).values()
}

// Cables between blocks are strays, unless they join most of the hall into pieces of one size, as
// the cables between paired leaves do. Then those pieces are returned in place of the blocks.
fn join_by_design(hall: Hall, tiers: [Int], top: Int, blocks: [Group]) -> List<Group> {
  var connected = graph.UnionFind.new()
  for cable in hall.cables {
    if tiers[cable.low] != tier_rules.unreached
        and max(tiers[cable.low], tiers[cable.high]) <= top {
      _ = connected.union(cable.low, cable.high)
    }
  }

  pieces = blocks.group_by(block => connected.find(block[0])).values()
  joined = pieces.filter(piece => piece.size > 1).map(piece => piece.flat_map(block => block))

  // Two strays could make two pieces of one size by chance. So two only count if they're all, or if
  // the rest is what dead leaves have left of others, or is a third one that a fault has cut apart.
  // Six blocks that are alike are left alone, since two strays among those look just the same.
  switch_count = blocks.sum(block => block.size)
  is_by_design = joined.group_by(piece => piece.size).any((size, alike) => {
    rest = switch_count - size * alike.size
    leaves = tier_rules.leaf_count(tiers, alike[0])
    is_remains =
      rest <= hall.dead_leaves.size * (size - 1) and 3 * leaves <= hall.customer_facing.size
    is_third = 3 * leaves == hall.live_leaf_count()
      and (blocks.any(block => 2 * block.size != size) or join_two_planes(hall, tiers, top, pieces))
    size * alike.size > rest
      and (alike.size > 2 or (alike.size == 2 and (rest == 0 or is_remains or is_third)))
  })

  if is_by_design { pieces.map(piece => piece.flat_map(block => block)) } else { blocks }
}

// Whether the blocks are on two sets of higher switches, and each piece of several is on both.
fn join_two_planes(hall: Hall, tiers: [Int], top: Int, pieces: [List<Group>]) -> Bool {
  planes = pieces.map(piece => piece.map(block => {
    Set.of(block.flat_map(switch => hall.far_ends[switch].filter(far => tiers[far] > top)))
      .keys()
      .sorted()
  }))

  Set.of(planes.flat_map(own => own)).size == 2 and planes.all(own => Set.of(own).size == own.size)
}
