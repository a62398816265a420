// Three ways to divide a hall into tiers and groups, from the quickest to the most careful. Each
// takes the hall's customer list as it is.
import ./clocks
import ./hall { Hall }
import ./owned
import ./stacks
import ./tiers
import ./wiring { Survey }

// Takes every cable at face value, so a switch's tier goes by its distance from the leaves.
pub fn by_distance(hall: Hall) -> Survey {
  owned.adopted(hall, clocks.survey(hall, tiers.by_distance))
}

// Keeps a few strays from pulling a switch down a tier. Faults may still fuse or break the groups.
pub fn by_inferred_tiers(hall: Hall) -> Survey {
  owned.adopted(hall, clocks.survey(hall, tiers.infer))
}

// Also mends the groups that faults have fused or broken, which is slow in a damaged hall.
pub fn with_mending(hall: Hall) -> Survey {
  // If the groups all match with every cable taken at face value, there's nothing to mend.
  plain = by_distance(hall)
  if stacks.all_match(hall, plain) { return plain }

  owned.mend(hall, clocks.survey(hall, tiers.infer))
}
