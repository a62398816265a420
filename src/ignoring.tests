import ./samples { Sample, small_pods, two_tiers }

// The same hall, with a cable from each leaf to this switch.
fn Sample.managed_by(self, name: Str) -> Sample {
  Sample { ..self, cables: @cables + @customer_facing.map(leaf => (leaf, Text(name))) }
}

fn Sample.ignoring(self, names: [Text]) -> (Hall, Ignored) {
  set_aside(@cables, @customer_facing, names)
}

test "an ignored switch leaves no trace in the hall, even if it's in the customer list" {
  var sample = small_pods(3, 2).managed_by("mgmt1")
  if each(false, true) { sample.customer_facing.push("mgmt1") }
  (hall, ignored) = sample.ignoring(["mgmt1"])
  expect hall == small_pods(3, 2).hall()
  expect ignored.names == ["mgmt1"] and ignored.rows.cables.size == 6
}

test "with no name, nothing is set aside" {
  expect two_tiers(3).ignoring([]) == (two_tiers(3).hall(), nothing)
}

test "each ignored switch is named once, in the order that people count" {
  sample = two_tiers(2).managed_by("m10").managed_by("m2")
  expect sample.ignoring(["m10", "m2", "m10"]).1.names == ["m2", "m10"]
}

test "a switch with cables only to ignored ones is a dead leaf if it's listed, and otherwise gone" {
  bare = two_tiers(3).unplugged("leaf2")
  expect bare.managed_by("mgmt1").plus("pdu1", "mgmt1").ignoring(["mgmt1"]).0 == bare.hall()
}

test "a name has to be in one of the files" {
  sample = two_tiers(3).unplugged("leaf2")
  expect sample.ignoring(["leaf2", "spine1"]).1.names == ["leaf2", "spine1"]
  expect sample.ignoring(["spine1", "Leaf1"]) fails Unknown { name: "Leaf1" }
}
