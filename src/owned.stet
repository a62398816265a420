// Gives each group the switches above it that serve it alone, such as its firewalls. Left outside,
// they'd be taken for shared ones, and no two groups would match.
import ./groups
import ./hall { Hall, Switch }
import ./wiring { Survey }

// Adds the unlisted switches whose cables lead only to one group or to each other. That's none
// unless two groups or more have some.
pub fn adopted(hall: Hall, survey: Survey) -> Survey? {
  outside = List
    .filled_by(hall.names.size, switch => switch)
    .filter(switch => not survey.group_of.has(switch))
  var grown = copy survey.groups, owners = Set<Int>()
  for piece in groups.connected_pieces(hall, outside) {
    [owner] = groups_next_to(hall, survey, piece) else continue
    if piece.any(switch => survey.tiers[switch] == 1) { continue }
    grown[owner].extend(piece)
    owners.add(owner)
  }

  if owners.size < 2 {
    none
  } else {
    Survey(survey.tiers, grown.map(group => group.sorted()).sorted())
  }
}

fn groups_next_to(hall: Hall, survey: Survey, piece: [Switch]) -> List<Int> {
  far_ends = piece.flat_map(switch => hall.far_ends[switch])
  Set.of(far_ends.filter_map(far => survey.group_of.get(far))).keys()
}
