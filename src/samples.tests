// Halls for the tests to start from, and ways to damage them.
import random
import ./hall { Hall, Switch }
import ./search

pub data Sample { cables: List<(Text, Text)> = [], customer_facing: List<Text> = [] }

pub fn Sample.hall(self) -> Hall { Hall(@cables, @customer_facing) }

pub fn Sample.plus(self, a: Str, b: Str) -> Sample {
  var changed = copy self
  changed.cables.push((a, b))
  changed
}

pub fn Sample.minus(self, a: Str, b: Str) -> Sample {
  at = @cables.find_where(((x, y)) => (x == a and y == b) or (x == b and y == a))
    else panic("there's no such cable")
  var changed = copy self
  _ = changed.cables.remove(at)
  changed
}

// The same hall, with all of one switch's cables gone. A leaf stays in the customer list.
pub fn Sample.unplugged(self, name: Str) -> Sample {
  Sample { ..self, cables: @cables.filter(((a, b)) => a != name and b != name) }
}

// Adds a switch with a cable to each of the others.
pub fn Sample.with_switch(self, name: Str, others: [Text]) -> Sample {
  Sample { ..self, cables: @cables + others.map(other => (Text(name), copy other)) }
}

// Adds such a switch, and lists it as facing customers.
pub fn Sample.with_leaf(self, name: Text, others: [Text]) -> Sample {
  @with_switch(name, others).also_listing([name])
}

pub fn Sample.managed_by(self, name: Str) -> Sample { @with_switch(name, @customer_facing) }

// The files as a person would leave them, after deleting each row that has one of these names.
pub fn Sample.built_without(self, names: [Text]) -> Sample {
  var sample = @not_listing(names)
  for name in names { sample = sample.unplugged(name) }
  sample
}

// The name with each of the numbers from 1 to `count` in place of its #.
pub fn numbered(count: Int, name: Str) -> List<Text> {
  List.filled_by(count, at => name.replace("#", "{at + 1}"))
}

// Adds a cable from each numbered switch to the next one's, and from the last to the first's.
pub fn Sample.with_ring(self, count: Int, from: Str, to: Str) -> Sample {
  (near, far) = (numbered(count, from), numbered(count, to))
  ring = List.filled_by(count, at => (copy near[at], copy far[(at + 1) % count]))
  Sample { ..self, cables: @cables + ring }
}

// Adds a cable between each two of the numbered switches.
pub fn Sample.with_mesh(self, count: Int, name: Str) -> Sample {
  names = numbered(count, name)
  var sample = copy self
  for at, near in names { sample = sample.with_switch(near, names[..at]) }
  sample
}

pub fn Sample.under_cores(self) -> Sample {
  @with_switch("core1", ["spine1", "spine2"]).with_switch("core2", ["spine1", "spine2"])
}

pub fn Sample.not_listing(self, names: [Text]) -> Sample {
  Sample { ..self, customer_facing: @customer_facing.filter(name => not names.has(name)) }
}

pub fn Sample.also_listing(self, names: [Text]) -> Sample {
  Sample { ..self, customer_facing: @customer_facing + names }
}

// The numbers pick a cable or a switch.
pub type Fault = unplug(u16) | plug(u16, u16) | move_end(u16, u16) | kill(u16)

// A cable may also be plugged into one of the new switches.
pub fn Sample.damaged(self, faults: [Fault], new_switches: Int = 2) -> Sample {
  names = @hall().names + numbered(new_switches, "new#")
  var sample = copy self
  for fault in faults {
    count = sample.cables.size
    match fault {
      :unplug(at) => if count > 0 { _ = sample.cables.remove(at % count) }
      :plug(a, b) => sample = sample.plus(names[a % names.size], names[b % names.size])
      :move_end(at, to) => if count > 0 { sample.cables[at % count].1 = names[to % names.size] }
      :kill(at) => sample = sample.unplugged(names[at % names.size])
    }
  }

  sample
}

// The same hall, with names that say nothing about where a switch belongs.
pub fn Sample.scrambled(self, seed: Int) -> Sample {
  var names = copy @hall().names, rng = random.new(seed)
  rng.shuffle(edit names)
  var new_names = Map<Text, Text>()
  for at, name in names { new_names[name] = "x{at}" }
  @renamed(new_names)
}

// Names that the input allows, and that could be taken for the report's own words or for markup.
pub const odd_names: List<Text> = [
  "a b",
  "a  b",
  "a\u{a0}b",
  "a\u{3000}--\u{3000}b",
  "a -- b",
  "--",
  "(x2)",
  "a (x2)",
  "(another group)",
  "another group",
  "[a]",
  "a]",
  `"a"`,
  `a"`,
  `a\`,
  `a \`,
  `\"`,
  "group",
  "1:",
  "missing",
  "extra",
  "a,b",
  "<g>",
  "&amp;",
  "it's",
  "é",
  "交换机",
  "…",
  "a … b (2)",
]

// The same hall, with the odd names in turn, starting at `first`.
pub fn Sample.oddly_named(self, first: Int) -> Sample {
  var new_names = Map<Text, Text>()
  for at, name in @hall().names {
    odd = odd_names[(first + at) % odd_names.size]
    new_names[name] = if at < odd_names.size { odd } else { "{odd}{at}" }
  }

  @renamed(new_names)
}

fn Sample.renamed(self, new_names: Map<Text, Text>) -> Sample {
  Sample {
    cables: @cables.map(((a, b)) => (copy new_names[a], copy new_names[b])),
    customer_facing: @customer_facing.map(name => copy new_names[name]),
  }
}

pub fn named(hall: Hall, name: Str) -> Switch {
  hall.names.find_where(each_name => each_name == name) else panic("there's no such switch")
}

// For each number, the name of a switch that can name a reference, if the hall has any.
pub fn Sample.picked(self, picks: [u16]) -> List<Text> {
  hall = @hall()
  grouped = search.examine(hall).survey.group_of.keys()
  cabled = grouped.filter(switch => not hall.far_ends[switch].is_empty())
  if cabled.is_empty() {
    []
  } else {
    picks.map(pick => copy hall.names[cabled[pick % cabled.size]])
  }
}

// Each of the leaves l1, l2… is cabled to each of the spines s1, s2…
pub fn leaf_spine(leaves: Int, spines: Int) -> Sample {
  var sample = Sample {}
  for leaf in 1..=leaves {
    sample.customer_facing.push("l{leaf}")
    for spine in 1..=spines { sample.cables.push(("l{leaf}", "s{spine}")) }
  }

  sample
}

// Fourteen switches that are cabled at random.
pub fn undesigned(pairs: [(u8, u8)], leaves: u8) -> Sample {
  Sample {
    cables: pairs.map(((a, b)) => ("s{a % 14}", "s{b % 14}")),
    customer_facing: List.filled_by(1 + leaves % 9, leaf => "s{leaf}"),
  }
}

// How a pod is built. Each leaf is cabled to `uplinks` aggregation switches in a row, starting one
// further on than the leaf before it. With planes, each of those has two spines of its own.
pub table Design | leaves: Int | aggs: Int | uplinks: Int | parallel: Int | has_planes: Bool {
  tiny           | 2           | 2         | 2            | 1             | true
  fat_tree       | 4           | 4         | 4            | 1             | true
  doubled        | 6           | 2         | 2            | 2             | false
  tree           | 5           | 1         | 1            | 1             | false
  striped        | 6           | 6         | 3            | 1             | false
  ring           | 6           | 6         | 2            | 1             | true
}

// Pod 1 has the leaves p1-l1, p1-l2… and the aggregation switches p1-a1, p1-a2…
pub fn pods(design: Design, count: Int) -> Sample {
  var sample = Sample {}
  for pod in 1..=count {
    for leaf in 0..design.leaves {
      name = "p{pod}-l{leaf + 1}"
      sample.customer_facing.push(name)
      for uplink in 0..design.uplinks {
        agg = (leaf + uplink) % design.aggs
        sample.cables.grow_by(design.parallel, (name, "p{pod}-a{agg + 1}"))
      }
    }

    for agg in 0..design.aggs {
      first_spine = if design.has_planes { 2 * agg } else { 0 }
      for spine in 1..=2 {
        sample.cables.push(("p{pod}-a{agg + 1}", "s{first_spine + spine}"))
      }
    }
  }

  sample
}

// Each pod's first aggregation switch has a cable to the second one of the next pod.
pub fn ring_of_pods(count: Int) -> Sample { pods(:tiny, count).with_ring(count, "p#-a1", "p#-a2") }

// Each pod's leaves are on two aggregation switches, and each of those has a spine.
pub fn small_pods(count: Int, leaves: Int) -> Sample {
  var sample = Sample {}
  for pod in 1..=count {
    for leaf in 1..=leaves {
      name = "p{pod}-leaf{leaf}"
      sample.customer_facing.push(name)
      sample = sample.plus(name, "p{pod}-agg1").plus(name, "p{pod}-agg2")
    }

    sample = sample.plus("p{pod}-agg1", "spine1").plus("p{pod}-agg2", "spine2")
  }

  sample
}

pub fn two_tiers(leaves: Int) -> Sample {
  var sample = Sample {}
  for leaf in 1..=leaves {
    sample.customer_facing.push("leaf{leaf}")
    sample = sample.plus("leaf{leaf}", "spine1").plus("leaf{leaf}", "spine2")
  }

  sample
}

// leaf1 is paired with leaf2 by this many cables, and so on.
pub fn pairs(count: Int, cables: Int = 1) -> Sample {
  var sample = two_tiers(2 * count)
  for pair in 1..=count {
    sample.cables.grow_by(cables, ("leaf{2 * pair - 1}", "leaf{2 * pair}"))
  }

  sample
}

// A pod's leaves are on two aggregation switches, each of which has two of the four spines.
pub fn add_pod(edit sample: Sample, pod: Str, leaves: Int, spine_prefix: Str) {
  for leaf in 1..=leaves {
    sample.customer_facing.push("{pod}-leaf{leaf}")
    for agg in 1..=2 { sample.cables.push(("{pod}-leaf{leaf}", "{pod}-agg{agg}")) }
  }

  for spine in 1..=4 {
    sample.cables.push(("{pod}-agg{(spine + 1) / 2}", "{spine_prefix}spine{spine}"))
  }
}

pub fn pods_under_cores() -> Sample {
  var sample = Sample {}
  for pod in 1..=4 { add_pod(edit sample, "p{pod}", 3, "") }
  for spine in 1..=4 {
    sample = sample.plus("spine{spine}", "core1").plus("spine{spine}", "core2")
  }

  sample
}
