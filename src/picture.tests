import ./blueprints { Blueprint }
import ./outputs { picture_of }
import ./reading { End, Group, Line, Reading, line_between, words_in }
import ./references
import ./report
import ./samples { Design, Fault, Sample, leaf_spine, pods, ring_of_pods, undesigned }
import ./viewing { SwitchBox, View }

// How many elements of the panels have this class. The style sheet and the legend are left out.
fn drawn(picture: Str, class: Str) -> Int {
  panels_only = picture.cut_text("class='heading'").1 else panic("there's a panel")
  panels_only.count("class='{class}'")
}

test "one group is drawn in full, and its copies are stacked behind it" {
  picture = picture_of(pods(:doubled, 5))
  expect drawn(picture, "switch member") == 8 and drawn(picture, "switch outsider") == 2
  expect drawn(picture, "cable plain") == 28
  expect drawn(picture, "card") == 1 and drawn(picture, "sheet") == 4
  expect picture.contains(">group 5: p5-l1 … p5-l6<")
}

test "an exception is expanded, with each missing and extra cable marked" {
  picture =
    picture_of(pods(:doubled, 5).minus("p2-l1", "p2-a1").plus("p2-l2", "s1").plus("p2-l2", "s1"))
  expect drawn(picture, "card") == 2 and drawn(picture, "sheet") == 3
  expect drawn(picture, "cable plain") == 28 + 27
  expect drawn(picture, "cable missing") == 1 and drawn(picture, "cable extra") == 2
  expect picture.contains(">missing p2-a1 -- p2-l1<")
    and picture.contains(">extra p2-l2 -- s1 (x2)<")
}

test "missing and extra switches are marked" {
  var sample = pods(:tiny, 5).plus("p2-l1", "p2-a9").plus("p2-l2", "p2-a9")
  sample.cables.retain(((a, b)) => a != "p4-a2" and b != "p4-a2")
  picture = picture_of(sample)
  expect drawn(picture, "switch spare") == 1 and drawn(picture, "switch absent") == 1
  expect picture.contains(">[p1-a2]<") and picture.contains(">[name]: ")
}

test "variants are drawn with nothing called wrong" {
  picture = picture_of(leaf_spine(4, 3).minus("l1", "s1").minus("l2", "s2"))
  expect drawn(picture, "card") == 3 and drawn(picture, "sheet") == 1
  expect drawn(picture, "cable plain") == 3 and drawn(picture, "cable varying") == 4
  body = picture.cut_text("</style>").1 else panic("there's a style sheet")
  expect not ["missing", "extra", "Exception", "Pattern"].any(word => body.contains(word))
}

test "many shared switches are bundled, apart from one with a marked cable" {
  picture = picture_of(leaf_spine(3, 50).minus("l2", "s7"))
  expect picture.contains(">s1 … s50 (50)<") and picture.contains("A line is a cable to each")
  expect picture.contains(">s1 … s50 (49)<") and picture.contains(">s7<")
}

test "what no diagram shows is listed" {
  var sample = pods(:tiny, 3).plus("s1", "s2").plus("x", "y")
  sample.customer_facing.push("typo")
  picture = picture_of(sample)
  expect picture.contains("Not compared") and picture.contains(">typo<")
  expect picture.contains(">s1 -- s2<") and picture.contains(">x -- y<")
}

// Stands for any of the switches that share a box.
const bundled: End = "(bundled)"

// What the box stands for, and how many of them.
fn ends_of(box: SwitchBox) -> (End, Int) {
  match words_in(box.label) {
    [name] => (reading.read_end(name), 1)
    ["another", "group"] => (reading.another_group, 1)
    [_, "…", _, count] => (bundled, count[1..count.size - 1].to_int() else panic("no count"))
    else => panic("the label is unknown")
  }
}

// The cables that the lines with these marks stand for.
fn cables_drawn(view: View, marks: [Str]) -> List<Line> {
  view.strokes
    .filter(stroke => marks.has(stroke.mark))
    .flat_map(stroke => {
      (a, b) = view.joined_by(stroke)
      ((from, from_count), (to, to_count)) = (ends_of(view.boxes[a]), ends_of(view.boxes[b]))
      List.filled(from_count * to_count, line_between(from, to))
    })
    .sorted()
}

// The solid lines have to be the group's cables in the list, and the marks have to be the report's.
fn expect_card_shows(view: View, group: Group, told: Reading, sample: Sample) {
  card = view.card else panic("a group has a card")
  on_card = view.boxes.filter(box => card.covers(box.area))
  expect on_card.map(box => ends_of(box).0) == group.places
  expect on_card.all(box => (box.role == "absent") == reading.is_absent(ends_of(box).0))

  boxed = Set.of(view.boxes.map(box => ends_of(box).0) + [reading.another_group])
  own = reading.lines_of(sample).filter(cable => group.touches(cable)).map(cable => {
    (a, b) = told.seen_from(group, cable)
    line_between(if boxed.has(a) { a } else { bundled }, if boxed.has(b) { b } else { bundled })
  })

  solid = cables_drawn(view, ["plain", "varying", "extra"])
  expect solid.map(line => told.seen_from(group, line)).sorted() == own.sorted()
  expect cables_drawn(view, ["missing"]) == group.missing.sorted()
  expect cables_drawn(view, ["extra"]) == group.extra.sorted()
  expect listed(view, "missing ") == group.missing and listed(view, "extra ") == group.extra
  expect not view.strokes.any(stroke => view.hides(stroke))

  // Parallel lines are side by side, until there are so many that they fill a box's width.
  for _, parallel in view.strokes.group_by(stroke => view.joined_by(stroke)) {
    expect Set.of(parallel.map(stroke => "{stroke.points}")).size >= min(parallel.size, 18)
  }
}

fn listed(view: View, prefix: Str) -> List<Line> {
  lines = view.items.filter(item => item.starts_with(prefix) and words_in(item).has("--"))
  lines.flat_map(item => reading.read_cables(words_in(item.trim_prefix(prefix))))
}

fn numbered(told: Reading, prefix: Str, pattern: Int) -> Text {
  if told.stacks.size == 1 { "" } else { "{prefix}{pattern + 1}" }
}

fn expect_true_picture(sample: Sample, names: List<Text> = []) {
  hall = sample.hall()
  found = references.examine(hall, names)
  told = reading.read_report(report.write(hall, found))
  page = viewing.look_at(svg(hall, found))
  cards = page.views.filter(view => view.card is not none)
  expect cards.size == told.stacks.size + told.exceptions.size
  expect cards.is_empty() == (hall.dead_leaves == hall.customer_facing)

  for at, stack in told.stacks {
    expect_card_shows(cards[at], stack[0], told, sample)
    expect cards[at].sheets == min(stack.size - 1, 12)
    expect cards[at].items[..stack.size].map(item => Text(item.cut(':').0))
      == stack.map(g => g.name)
    marked = cards[at].items.filter(item => item.ends_with(" (reference)"))
    expect marked.map(item => Text(item.cut(':').0))
      == stack.map(g => g.name).filter(name => told.references.has(name))

    // Variants have their plain lines in common, but a pattern has no other kind.
    if names.is_empty() {
      expect cables_drawn(cards[at], ["plain"]).size == cables_drawn(cards[0], ["plain"]).size
    } else {
      expect cards[at].strokes.all(stroke => stroke.mark == "plain")
      expect cards[at].heading.starts_with("Pattern{numbered(told, " ", at)}: ")
    }
  }

  for at, exception in told.exceptions {
    card = cards[told.stacks.size + at]
    expect_card_shows(card, exception, told, sample)
    expect card.heading
      == "Exception{numbered(told, " to pattern ", exception.pattern)}: {exception.name}"
  }

  for (title, cables) in [("between groups", told.between), ("outside the groups", told.outside)] {
    lists = page.views.filter(view => view.heading == "Cables {title}")
    expect lists.flat_map(view => listed(view, "")) == cables
  }

  // Nothing is cut off by the page's edge, or covered by another switch.
  areas = page.views.flat_map(view => view.boxes.map(box => box.area))
  for at, area in areas {
    expect page.area.covers(area) and not areas[..at].any(other => other.overlaps(area))
  }
}

test "the lines join the switches that the cables do" (plan: Blueprint, faults: [Fault; 2]) {
  expect_true_picture(plan.built().damaged(faults))
}

test "so they do in pods with parallel cables" (design: Design, faults: [Fault; 3], first: u8) {
  expect_true_picture(pods(design, 7).damaged(faults).oddly_named(first))
}

test "and in a ring of pods" (faults: [Fault; 2]) {
  expect_true_picture(ring_of_pods(9).damaged(faults))
}

test "and with probes on the cards, and a clock and edge leaves off them" (faults: [Fault; 2]) {
  var sample = pods(:tiny, 6)
  for pod in 1..=6 {
    sample = sample.plus("p{pod}-a1", "p{pod}-probe").plus("p{pod}-l1", "clock")
    sample = sample.with_leaf("edge{pod}", ["s1", "s3"])
  }

  expect drawn(picture_of(sample), "switch member") == 5
  expect_true_picture(sample.damaged(faults))
}

test "and where the shared switches are bundled" (faults: [Fault; 2]) {
  expect_true_picture(leaf_spine(5, 42).damaged(faults))
}

test "and where the labels are upright" (faults: [Fault; 2]) {
  var sample = pods(:tiny, 5)
  for pod in 1..=5 {
    for leaf in 3..=18 {
      sample.customer_facing.push("p{pod}-l{leaf}")
      for agg in 1..=2 { sample.cables.push(("p{pod}-l{leaf}", "p{pod}-a{agg}")) }
    }
  }

  expect picture_of(sample).contains("rotate")
  expect_true_picture(sample.damaged(faults))
}

test "any hall can be drawn, and its lines join the right switches" (
  pairs: List<(u8, u8)>,
  leaves: u8,
) {
  expect_true_picture(undesigned(pairs, leaves))
}

test "a plain cable that skips a tier isn't hidden by the switch that it passes" {
  expect_true_picture(
    undesigned([(2, 1), (0, 3), (0, 4), (6, 0), (0, 2), (3, 1), (0, 1), (5, 0)], 0)
  )
}

test "a viewer is told to keep a name's spaces, which may be all that sets it apart" {
  picture = picture_of(leaf_spine(2, 1).plus("l1", "a b").plus("l1", "a  b"))
  expect picture.contains(".item, .switch text \{ white-space: pre }") and picture.contains("a  b")
}

test "with references, each pattern has a stack, and each exception's card names its own" (
  plan: Blueprint,
  faults: [Fault; 3],
  picks: [u16; 3],
) {
  sample = plan.built().damaged(faults)
  expect_true_picture(sample, sample.picked(picks))
}

test "so it is in a hall with no design" (pairs: List<(u8, u8)>, leaves: u8, picks: [u16; 2]) {
  sample = undesigned(pairs, leaves)
  expect_true_picture(sample, sample.picked(picks))
}

test "the summary has the references, and a warning is on a banner above the panels" {
  sample = leaf_spine(5, 3).minus("l1", "s1").minus("l2", "s2")
  picture = picture_of(sample, ["l2", "l1"])
  for line in [
    "2 groups match the 2 patterns, and 3 depart from them.",
    "Reference: group 1, group 2",
    "Check the reference: 3 of the 5 groups share a wiring that no reference has.",
  ] {
    expect picture.contains(">{line}<")
  }

  page = viewing.look_at(picture)
  banner = page.banner else panic("there's a warning")
  expect page.area.covers(banner)
  expect page.views.all(view => view.boxes.all(box => box.area.top > banner.bottom))
  expect viewing.look_at(picture_of(sample, ["l1", "l3"])).banner is none
}

test "a long line of references wraps" {
  sample = leaf_spine(200, 2)
  picture = picture_of(sample, sample.customer_facing)
  expect viewing.look_at(picture).area.right <= 1400.0 + 2.0 * 32.0
  expect picture.contains(">Reference: group 1, group 2, ") and picture.contains(" group 200<")
}

test "the summary ends with the ignored switches, and their cables aren't drawn or listed" {
  plain = leaf_spine(5, 3).minus("l1", "s1")
  sample = plain.plus("l1", "<m>").plus("l2", "<m>").plus("pdu1", "<m>")
  picture = picture_of(sample, ["l1"], ignored: ["<m>"])

  // The banner runs from 95 to 123, and the legend's lines are at 162.
  expect picture.contains("<rect class='banner' x='32' y='95' ")
  expect picture.contains(
    " y='140'>Ignored: &lt;m&gt; (3 cables)</text>\n<g transform='translate(32 162)'>"
  )
  expect picture.count("&lt;m&gt;") == 1 and not picture.contains("pdu1")

  without = viewing.look_at(picture_of(plain, ["l1"]))
  expect viewing.look_at(picture).views.map(view => (view.heading, view.items, view.strokes.size))
    == without.views.map(view => (view.heading, view.items, view.strokes.size))
}

test "a long line of ignored switches wraps" {
  sample = leaf_spine(400, 2)
  picture = picture_of(sample, ignored: sample.customer_facing[2..])
  expect 1300.0 < viewing.look_at(picture).area.right <= 1400.0 + 2.0 * 32.0
  expect picture.contains(">Ignored: l3 l4 ") and picture.contains(" l400 (796 cables)<")
}
