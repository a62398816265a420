import ./samples { named, small_pods, two_tiers }

fn switches_named(hall: Hall, names: [Text]) -> List<Switch> {
  names.map(name => named(hall, name))
}

test "a switch is named for a group if its name is closer to one there than to any other" {
  hall = small_pods(2, 1).under_cores().hall()
  group = switches_named(hall, ["p2-agg2", "p2-leaf1"])
  expect named_for(hall, switches_named(hall, ["core1", "p2-agg1"]), group)
    == named(hall, "p2-agg1")
  expect named_for(hall, switches_named(hall, ["core1", "p1-agg1"]), group) is none
}

test "names run on as people count, and a dead leaf's can come between them or beside them" {
  hall = two_tiers(12).unplugged("leaf8").unplugged("leaf11").hall()
  expect run_on(hall, switches_named(hall, ["leaf10", "leaf9"]))
  expect not run_on(hall, switches_named(hall, ["leaf7", "leaf9"]))
  expect are_between_dead_leaves(hall, switches_named(hall, ["leaf9", "leaf10"]))
  expect not are_between_dead_leaves(hall, switches_named(hall, ["leaf6", "leaf7"]))
}

test "three leaves in a row are paired from the first" {
  hall = two_tiers(6).hall()
  expect paired_off(hall, Set.of([0, 1, 2, 4])) == [[0, 1], [2], [4]]
}
