// Ways to check a repair list, for the tests of each kind of fault.
import ./blueprints { Blueprint }
import ./finding { Finding }
import ./outputs { report_of }
import ./reading { End, Reading }
import ./samples { Sample }

// How many cables are called missing, and how many extra.
pub fn repair_counts(found: Finding) -> (Int, Int) {
  :patterns(_, exceptions) = found.verdict else panic("most groups are untouched")
  (exceptions.sum(e => e.departures.missing.size), exceptions.sum(e => e.departures.extra.size))
}

// The list has to have this many cables, and carrying it out has to leave a hall in which every
// group matches.
pub fn expect_repairs(plan: Blueprint, damaged: Sample, missing: Int, extra: Int) {
  told = reading.read_report(report_of(damaged))
  expect told.groups().size == plan.count
  expect told.exceptions.sum(group => group.missing.size) == missing
  expect told.exceptions.sum(group => group.extra.size) == extra
  expect report_of(repaired(damaged, told)).lines()[1]
    == "All {plan.count} groups match the pattern."
}

fn repaired(sample: Sample, told: Reading) -> Sample {
  var mended = copy sample

  // A cable between two groups is extra in both, but only has to be pulled once.
  for (a, b) in Set.of(told.exceptions.flat_map(group => group.extra)) {
    mended = mended.minus(reading.read_name(a), reading.read_name(b))
  }

  for (a, b) in told.exceptions.flat_map(group => group.missing) {
    mended = mended.plus(switch_at(sample, told, a), switch_at(sample, told, b))
  }

  mended
}

// Each leaf's empty place is filled by one that's in no group, and any other by a new switch.
fn switch_at(sample: Sample, told: Reading, end: End) -> Text {
  if not reading.is_absent(end) { return reading.read_name(end) }
  absent_leaves = told.exceptions.flat_map(group => group.places).filter(place => {
    reading.is_absent(place)
      and sample.customer_facing.has(reading.read_name(place[1..place.size - 1]))
  })

  at = absent_leaves.find_where(place => place == end) else return "new"
  ungrouped = sample.customer_facing.filter(leaf => not told.grouped.has(reading.switch_end(leaf)))
  ungrouped.get(at) else panic("a leaf is called absent, but all are in groups")
}
