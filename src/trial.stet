// A customer list on trial. It may not be the one that the user gave.
import ./finding { Finding, first_look, is_sound, see_through_shortcuts }
import ./hall { Hall, Switch }

pub type Trial { pub readonly hall: Hall, pub readonly finding: Finding }
  claim is_sound(@finding, @hall)

// Tries the hall with these switches added to its list.
pub fn Trial.new(hall: Hall, added: [Switch]) -> Trial {
  listed = hall.facing(hall.customer_facing + added)
  Trial { finding: first_look(listed), hall: listed }
}

// What would be reported with this list, once the shortcuts are seen through.
pub fn Trial.outcome(self) -> Finding {
  claim is_sound(result, @hall)

  see_through_shortcuts(@hall, @finding)
}
