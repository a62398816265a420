// A hall's switches and cables, in a form that doesn't depend on the order they were listed in.

// A switch is its position in the hall's sorted names.
pub type Switch = Int

// A cable has no direction, so its ends are kept in order. They're equal in a loopback.
pub data Cable { low: Switch, high: Switch } where low <= high

pub Cable is Ordered

pub fn Cable.between(a: Switch, b: Switch) -> Cable { Cable { low: min(a, b), high: max(a, b) } }

pub type Hall {
  pub readonly names: List<Text>,
  // Sorted, with an item for each of several parallel cables.
  pub readonly cables: List<Cable>,
  // The switches that face customers, sorted.
  pub readonly customer_facing: List<Switch>,
  // For each switch, the far end of each of its cables, sorted. A loopback appears once.
  pub readonly far_ends: List<List<Switch>>,
  // The switches that face customers and have no cables, sorted.
  pub readonly dead_leaves: List<Switch>,
}
  // Each switch's far ends are those of its cables in the list, with none lost or made up.
  claim every a in 0..@far_ends.size {
    every b: Switch { @far_ends[a].count_of(b) == cables_between(@cables, a, b) }
  }

// How many of the cables join these two switches.
pub spec fn cables_between(cables: [Cable], a: Switch, b: Switch) -> Int {
  cables.count(
    cable => (cable.low == a and cable.high == b) or (cable.low == b and cable.high == a)
  )
}

pub fn Hall.new(named_cables: [(Text, Text)], customer_names: [Text]) -> Hall {
  // Between any two names, the hall has just as many cables as were listed.
  claim every a: Text, b: Text {
    result.cables.count(cable => runs_between(result.names, cable, a, b))
      == named_cables.count(ends => joins(ends.0, ends.1, a, b))
  }

  // Its switches are just those that either list names.
  claim every name: Text {
    result.names.has(name) == is_named(named_cables, customer_names, name)
  }

  var known = Set.of(customer_names)
  for at, (a, b) in named_cables {
    invariant every name: Text {
      known.has(name) == is_named(named_cables[..at], customer_names, name)
    }

    known.add(a)
    known.add(b)
  }

  names = known.keys().map(name => (natural_key(name), name)).sorted().map(pair => pair.1)
  var switches = Map<Text, Switch>()
  for switch, name in names {
    invariant every known_name, at in switches { 0 <= at < names.size and names[at] == known_name }

    switches[name] = switch
  }

  listed = named_cables.map(((a, b)) => Cable.between(switches[a], switches[b]))
  spec in_given_order = listed
  cables = listed.sorted()
  prove every a: Text, b: Text {
    cables.count(cable => runs_between(names, cable, a, b))
      == named_cables.count(ends => joins(ends.0, ends.1, a, b))
  } by {
    numbering_keeps_counts(names, named_cables, in_given_order, a, b)
  }

  customer_facing = Set.of(customer_names.map(name => switches[name])).keys().sorted()
  assemble(names, cables, customer_facing)
}

pub spec fn is_named(cables: [(Text, Text)], customers: [Text], name: Text) -> Bool {
  customers.has(name) or any ends in cables { ends.0 == name or ends.1 == name }
}

pub spec fn joins(from: Str, to: Str, a: Str, b: Str) -> Bool {
  (from == a and to == b) or (from == b and to == a)
}

pub spec fn runs_between(names: [Text], cable: Cable, a: Str, b: Str) -> Bool {
  0 <= cable.low and cable.high < names.size and joins(names[cable.low], names[cable.high], a, b)
}

proof fn numbering_keeps_counts(
  names: [Text],
  named: [(Text, Text)],
  listed: [Cable],
  a: Str,
  b: Str,
) {
  require listed.size == named.size
  require every at in 0..named.size { runs_between(names, listed[at], named[at].0, named[at].1) }
  claim listed.count(cable => runs_between(names, cable, a, b))
    == named.count(ends => joins(ends.0, ends.1, a, b))

  if named.size > 0 {
    numbering_keeps_counts(names, named[..named.size - 1], listed[..named.size - 1], a, b)
  }
}

// The same switches, with no cable left between the ends of any of these.
pub fn Hall.without(self, cables: [Cable]) -> Hall {
  left_out = Set.of(cables)
  assemble(@names, @cables.filter(cable => not left_out.has(cable)), @customer_facing)
}

// The same switches, with no cable left on any of these.
pub fn Hall.unplugged(self, switches: [Switch]) -> Hall {
  @without(switches.flat_map(switch => @far_ends[switch].map(far => Cable.between(switch, far))))
}

// The same hall, with another customer list.
pub fn Hall.facing(self, customers: [Switch]) -> Hall {
  assemble(@names, @cables, customers.sorted())
}

// The same hall, with these switches off the customer list.
pub fn Hall.not_facing(self, switches: [Switch]) -> Hall {
  left_out = Set.of(switches)
  @facing(@customer_facing.filter(switch => not left_out.has(switch)))
}

// The hall as if it had been built without these switches. They keep their numbers.
pub fn Hall.built_without(self, switches: [Switch]) -> Hall {
  @unplugged(switches).not_facing(switches)
}

fn assemble(names: [Text], cables: [Cable], customer_facing: [Switch]) -> Hall {
  claim result.names == names and result.cables == cables

  var far_ends = List.filled(names.size, List<Switch>())
  for at, cable in cables {
    invariant every a in 0..far_ends.size {
      every b: Switch {
        far_ends[a].count_of(b) == cables_between(cables[..at], a, b)
      }
    }

    far_ends[cable.low].push(cable.high)
    if cable.low != cable.high { far_ends[cable.high].push(cable.low) }
  }

  dead_leaves = customer_facing.filter(switch => far_ends[switch].is_empty())
  Hall { names, cables, customer_facing, far_ends, dead_leaves }
}

pub fn Hall.switches(self) -> List<Switch> { List.filled_by(@names.size, switch => switch) }

// The switches that face customers and have cables, sorted.
pub fn Hall.live_leaves(self) -> List<Switch> {
  @customer_facing.filter(switch => not @far_ends[switch].is_empty())
}

pub fn Hall.live_leaf_count(self) -> Int { @customer_facing.size - @dead_leaves.size }

// The other switches that this one is cabled to, each once.
pub fn Hall.neighbors(self, switch: Switch) -> List<Switch> {
  var neighbors = @far_ends[switch].filter(far => far != switch)
  neighbors.dedup()
  neighbors
}

// How many cables the switch at the far end of each of its cables has. Counterparts look alike.
pub fn Hall.look(self, switch: Switch) -> List<Int> {
  @far_ends[switch].map(far => @far_ends[far].size).sorted()
}

// A key that puts leaf2 before leaf10, by writing each number's length in front of it.
fn natural_key(name: Str) -> List<Int> {
  var key = List<Int>()
  for run in name.bytes.chunks_by(byte => byte.is_digit()) {
    if run[0].is_digit() { key.append([Int('0'), run.size]) }
    for byte in run { key.push(byte) }
  }

  key
}

test "switches are sorted as people count" {
  hall = Hall([("leaf10", "spine"), ("spine", "leaf2")], ["leaf9"])
  expect hall.names == ["leaf2", "leaf9", "leaf10", "spine"]
  expect hall.customer_facing == [1]
}

test "parallel cables and loopbacks are kept" {
  hall = Hall([("b", "a"), ("a", "a"), ("a", "b")], ["a", "a"])
  expect hall.cables == [Cable.between(0, 0), Cable.between(0, 1), Cable.between(0, 1)]
  expect hall.far_ends == [[0, 1, 1], [0, 0]]
  expect hall.neighbors(0) == [1]
}

test "the order and direction of the cables change nothing" (pairs: List<(u8, u8)>) {
  listed = pairs.map(((a, b)) => ("s{a % 12}", "s{b % 12}"))
  expect Hall(listed, ["s0", "s1"]) == Hall(listed.reversed().map(((a, b)) => (b, a)), ["s1", "s0"])
}
