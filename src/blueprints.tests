// Regular halls of many shapes, for tests to draw.
import ./samples { Sample }

// What's repeated. Switches that begin with l face customers, and `tops` have the uplinks.
pub table Unit | inside: Str                           | tops: Str {
  leaf         | ""                                    | "l1"
  pair         | "l1-l2"                               | "l1 l2"
  doubled_pair | "l1-l2 l1-l2"                         | "l1 l2"
  triangle     | "l1-l2 l1-l3 l2-l3"                   | "l1 l2 l3"
  chain        | "l1-l2 l2-l3"                         | "l1 l2 l3"
  twig         | "l1-a1"                               | "a1"
  fork         | "l1-a1 l1-a2"                         | "a1 a2"
  tree         | "l1-a1 l2-a1 l3-a1"                   | "a1"
  horseshoe    | "l1-a1 l1-l2 l2-a2"                   | "a1 a2"
  zigzag       | "l1-a1 l2-a1 l2-a2 l3-a2"             | "a1 a2"
  tiny_pod     | "l1-a1 l1-a2 l2-a1 l2-a2"             | "a1 a2"
  pod          | "l1-a1 l1-a2 l2-a1 l2-a2 l3-a1 l3-a2" | "a1 a2"
  peered_pod   | "l1-a1 l1-a2 l2-a1 l2-a2 l3-a1 l3-a2 a1-a2" | "a1 a2"
  paired_pod   | "l1-a1 l1-a2 l2-a1 l2-a2 l3-a1 l3-a2 l4-a1 l4-a2 l1-l2 l3-l4" | "a1 a2"
  double_pod   | "l1-a1 l1-a2 l2-a1 l2-a2 l3-a3 l3-a4 l4-a3 l4-a4 a1-a3 a2-a4" | "a1 a2 a3 a4"
  superpod     | "l1-a1 l1-a2 l2-a1 l2-a2 l3-a3 l3-a4 l4-a3 l4-a4 a1-m1 a3-m1 a2-m2 a4-m2" | "m1 m2"
  daisy_pod    | "l1-a1 l1-a2 l2-a1 l2-a2 l2-l3 l3-l4" | "a1 a2"
  tall_tree    | "l1-a1 l2-a1 l3-a2 l4-a2 a1-m1 a2-m1" | "m1"
}

type GroupCount = Int where 3 <= it <= 6
type Uplinks = Int where 1 <= it <= 4

// A tier of shared switches. With planes, each switch below it has `uplinks` of them to itself, and
// to its counterparts in other groups. Without, they all use the same ones.
pub data Layer { uplinks: Uplinks, has_planes: Bool }

pub fn common(uplinks: Uplinks) -> Layer { Layer { uplinks, has_planes: false } }

pub fn planes(uplinks: Uplinks) -> Layer { Layer { uplinks, has_planes: true } }

pub data Blueprint { unit: Unit, count: GroupCount, spines: Layer, cores: Layer?, summit: Layer? }

pub fn Blueprint.new(
  unit: Unit,
  count: GroupCount,
  spines: Layer = common(2),
  cores: Layer? = none,
  summit: Layer? = none,
) -> Blueprint {
  Blueprint { unit, count, spines, cores, summit }
}

// Group 1's switches are g1-l1, g1-a1… and those of the shared tiers are s1…, t1… and u1…
pub fn Blueprint.built(self) -> Sample {
  var sample = Sample {}, row = List<Text>()
  for group in 1..=@count {
    for cable in @unit.inside.words() {
      sample = sample.plus("g{group}-{cable[..2]}", "g{group}-{cable[3..]}")
    }

    tops = @unit.tops.words().map(top => Text("g{group}-{top}"))
    row = add_uplinks(edit sample, tops, @spines, "s")
  }

  if @cores is some(layer) { row = add_uplinks(edit sample, row, layer, "t") }
  if @summit is some(layer) { _ = add_uplinks(edit sample, row, layer, "u") }
  sample.customer_facing = sample.hall().names.filter(name => name.contains("-l"))
  sample
}

// The same hall, with a cable from the first of each group's tops to the last of the next group's.
pub fn Blueprint.in_a_ring(self) -> Sample {
  tops = @unit.tops.words().list()
  @built().with_ring(@count, "g#-{tops[0]}", "g#-{tops[tops.size - 1]}")
}

// These groups are only held together by cables like the ring's, so a ring hides their edges.
pub fn is_hidden_by_a_ring(unit: Unit) -> Bool {
  unit is :pair | :doubled_pair | :triangle | :chain | :double_pod
}

// Returns the names of the switches that the uplinks lead to.
fn add_uplinks(edit sample: Sample, row: [Text], layer: Layer, prefix: Str) -> List<Text> {
  var above = List<Text>()
  for at, lower in row {
    first = if layer.has_planes { at * layer.uplinks } else { 0 }
    for uplink in 1..=layer.uplinks {
      upper: Text = "{prefix}{first + uplink}"
      sample.cables.push((lower, upper))
      above.push_unique(upper)
    }
  }

  above
}

// Whether the switch is one of a group's, and not a shared one.
pub fn is_own(name: Str) -> Bool { name.contains("-") }

pub fn is_leaf(name: Str) -> Bool { name.contains("-l") }
