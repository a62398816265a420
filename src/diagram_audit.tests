// The audit is only worth having if it rejects a wrong diagram.
import ./diagram { Wire }
import ./panels
import ./samples { leaf_spine, named }
import ./search { examine }

type Slip =
  | drops_a_line
  | repeats_a_line
  | joins_another_switch
  | joins_two_shared_switches
  | draws_missing_as_plain
  | draws_extra_as_plain
  | marks_a_good_cable_both_ways
  | names_the_wrong_group
  | leaves_one_out_of_a_bundle
  | shows_another_group
  | drops_a_sheet
  | drops_a_card

test "diagrams with any slip in them are rejected" {
  hall = leaf_spine(7, 45).minus("l2", "s7").plus("l2", "l4").hall()
  found = examine(hall)
  var diagrams = panels.diagrams_in(panels.sections(hall, found))
  expect are_true(diagrams, hall, found)

  // This is l2's. Its boxes are l2, l4, the bundle and s7, and it has a line to each of the others.
  edit odd = diagrams[1]
  expect odd.wires.map(wire => (wire.b, wire.mark)) == [(1, :extra), (2, :plain), (3, :missing)]
  match each(Slip.all) {
    :drops_a_line => _ = odd.wires.remove(each(0..3))
    :repeats_a_line => odd.wires.push(odd.wires[each(0..3)])
    :joins_another_switch => odd.wires[each(0, 2)].b = 2
    :joins_two_shared_switches => odd.wires.push(Wire { a: 2, b: 3, mark: :plain })
    :draws_missing_as_plain => odd.wires[2].mark = :plain
    :draws_extra_as_plain => odd.wires[0].mark = :plain
    :marks_a_good_cable_both_ways => {
      odd.wires[1].mark = :missing
      odd.wires.push(Wire { a: 0, b: 2, mark: :extra })
    }
    :names_the_wrong_group => odd.nodes[1].switches = [named(hall, "l5")]
    :leaves_one_out_of_a_bundle => _ = odd.nodes[2].switches.pop()
    :shows_another_group => odd.nodes[0].switches = [named(hall, "l4")]
    :drops_a_sheet => diagrams[0].sheets -= 1
    :drops_a_card => _ = diagrams.pop()
  }

  expect not are_true(diagrams, hall, found)
}
