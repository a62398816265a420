// Sets aside the switches that the user doesn't want checked, before the hall is examined.
import ./hall { Hall }

pub type Ignored {
  // Each ignored switch once, in the order of a hall's names.
  pub readonly names: List<Text>,
  // The rows that were taken out of the two files. It also has the switches at the cables' far
  // ends.
  pub readonly rows: Hall,
}

pub const nothing = Ignored { names: [], rows: Hall([], []) }

// A name that's in neither file.
pub data Unknown { name: Text }

// Returns the hall that the files would give without these switches' rows, and what that leaves
// out.
pub fn set_aside(cables: [(Text, Text)], customers: [Text], names: [Text]) -> (Hall, Ignored) {
  chosen = Set.of(names)
  rows = Hall(
    cables.filter(((a, b)) => chosen.has(a) or chosen.has(b)),
    customers.filter(name => chosen.has(name)),
  )

  known = Set.of(rows.names)
  if names.first_where(name => not known.has(name)) is some(name) { fail Unknown { name } }

  hall = Hall(
    cables.filter(((a, b)) => not chosen.has(a) and not chosen.has(b)),
    customers.filter(name => not chosen.has(name)),
  )

  (hall, Ignored { names: rows.names.filter(name => chosen.has(name)), rows })
}
