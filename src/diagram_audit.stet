// Checks the picture's diagrams against the cable list, before they're laid out and drawn.
import ./departures { without }
import ./diagram { Diagram, Mark }
import ./finding { Finding }
import ./hall { Hall, Switch }
import ./stacks { Stack }
import ./wiring { End, Link, Survey }

// A group that needs a card, with the wiring that it's meant to have and its number of copies.
data Subject { seats: List<Switch?>, planned: List<Link>, copies: Int }

// Whether there's a diagram for each stack and each exception, in order, and each one is true.
pub fn are_true(diagrams: [Diagram], hall: Hall, finding: Finding) -> Bool {
  subjects = subjects_of(finding)
  if diagrams.size != subjects.size { return false }
  for at, subject in subjects {
    if not is_true(diagrams[at], hall, finding.survey, subject) { return false }
  }

  true
}

fn subjects_of(finding: Finding) -> List<Subject> {
  match finding.verdict {
    :variants(variants) => variants.map(variant => front_of(variant))
    :patterns(patterns, exceptions) => {
      var subjects = patterns.map(pattern => front_of(pattern))
      for exception in exceptions {
        subjects.push(Subject {
          seats: exception.departures.seats,
          planned: patterns[exception.pattern].wiring.links,
          copies: 0,
        })
      }

      subjects
    }
  }
}

fn front_of(stack: Stack) -> Subject {
  seats = stack.members[0].switches.map(switch => some(switch))
  Subject { seats, planned: stack.wiring.links, copies: stack.members.size - 1 }
}

// Whether the solid lines are the group's cables, and just the shortfall and the surplus are
// marked.
fn is_true(diagram: Diagram, hall: Hall, survey: Survey, subject: Subject) -> Bool {
  on_card = diagram.nodes.filter(node => node.role.is_on_card).map(node => node.switches.first())
  if on_card != subject.seats or diagram.sheets != subject.copies { return false }

  there = survey.links(hall, subject.seats)
  shortfall = without(subject.planned, there)
  unmarked = links_drawn(diagram, [:plain, :varying]) else return false
  missing = links_drawn(diagram, [:missing]) else return false
  named_extra = links_drawn(diagram, [:extra]) else return false

  // An extra line may name a switch of another group, which a wiring doesn't.
  extra = named_extra.map(link => {
    is_grouped = link.to is :shared(far) and survey.group_of.has(far)
    if is_grouped { Link { ..link, to: :other_group } } else { link }
  })

  are_same(unmarked + extra, there)
    and are_same(missing, shortfall)
    and are_same(unmarked + missing, subject.planned)
    and named_extra.group_by(link => link).all((link, alike) => {
      :shared(far) = link.to else return true
      subject.seats[link.from] is some(near)
        and alike.size <= hall.far_ends[near].count(other => other == far)
    })
}

fn are_same(a: [Link], b: [Link]) -> Bool { a.size == b.size and without(a, b).is_empty() }

// The cables that the lines with these marks stand for, or none if one doesn't touch the card.
fn links_drawn(diagram: Diagram, marks: [Mark]) -> List<Link>? {
  places = diagram.nodes.count(node => node.role.is_on_card)
  var links = List<Link>()
  for wire in diagram.wires.filter(wire => marks.has(wire.mark)) {
    (from, to) = (min(wire.a, wire.b), max(wire.a, wire.b))
    if from >= places { return none }

    far = diagram.nodes[to].switches
    ends: List<End> = if to < places {
      [:place(to)]
    } else if far.is_empty() {
      [:other_group]
    } else {
      far.map(switch => End.shared(switch))
    }

    links += ends.map(end => Link { from, to: end })
  }

  links
}
