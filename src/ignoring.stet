// Sets aside the switches that the user doesn't want checked, before the hall is examined.
import ./hall { Hall, is_named, joins, runs_between }

pub type Ignored {
  // Each ignored switch once, in the order of a hall's names.
  pub readonly names: List<Text>,
  // The rows that were taken out of the two files. It also has the switches at the cables' far
  // ends.
  pub readonly rows: Hall,
}

pub const nothing = Ignored { names: [], rows: Hall([], []) }

// Why a switch can't be ignored. The second only shows once the hall is examined, in gaps.stet.
pub table Problem | message: Str {
  unknown         | "is in neither file"
  grouped         | "is part of a group"
}

pub data Refused { name: Text, problem: Problem }

spec fn count_between(hall: Hall, a: Text, b: Text) -> Int {
  hall.cables.count(cable => runs_between(hall.names, cable, a, b))
}

// Returns the hall that the files would give without these switches' rows, and what that leaves
// out.
pub fn set_aside(cables: [(Text, Text)], customers: [Text], names: [Text]) -> (Hall, Ignored) {
  // It's refused just if a name is in neither file.
  claim succeeds == every name in names { is_named(cables, customers, name) }

  // No cable is lost or counted twice, and just those with an ignored end are set aside.
  claim if succeeds {
    every a: Text, b: Text {
      count_between(result.0, a, b) + count_between(result.1.rows, a, b)
          == cables.count(ends => joins(ends.0, ends.1, a, b))
        and count_between(if names.has(a) or names.has(b) { result.0 } else { result.1.rows }, a, b)
          == 0
    }
  }

  // The hall has no ignored switch, so it can't be in a group or a repair.
  claim if succeeds {
    every name in names { not result.0.names.has(name) }
  }

  chosen = Set.of(names)
  rows = Hall(
    cables.filter(((a, b)) => chosen.has(a) or chosen.has(b)),
    customers.filter(name => chosen.has(name)),
  )

  known = Set.of(rows.names)
  if names.first_where(name => not known.has(name)) is some(name) {
    fail Refused { name, problem: :unknown }
  }

  hall = Hall(
    cables.filter(((a, b)) => not chosen.has(a) and not chosen.has(b)),
    customers.filter(name => not chosen.has(name)),
  )

  (hall, Ignored { names: rows.names.filter(name => chosen.has(name)), rows })
}
