import ./finding { examine }
import ./samples { Sample, leaf_spine, pods }

fn picture_of(sample: Sample) -> Text { svg(sample.hall(), examine(sample.hall())) }

// How many elements of the panels have this class. The style sheet and the legend are left out.
fn drawn(picture: Str, class: Str) -> Int {
  panels_only = picture.cut_text("class='heading'").1 else panic("there's a panel")
  panels_only.count("class='{class}'")
}

test "one group is drawn in full, and its copies are stacked behind it" {
  picture = picture_of(pods(:doubled, 5))
  expect drawn(picture, "switch member") == 8 and drawn(picture, "switch outsider") == 2
  expect drawn(picture, "cable plain") == 28
  expect drawn(picture, "card") == 1 and drawn(picture, "sheet") == 4
  expect picture.contains(">group 5: p5-l1 … p5-l6<")
}

test "an exception is expanded, with each missing and extra cable marked" {
  picture =
    picture_of(pods(:doubled, 5).minus("p2-l1", "p2-a1").plus("p2-l2", "s1").plus("p2-l2", "s1"))
  expect drawn(picture, "card") == 2 and drawn(picture, "sheet") == 3
  expect drawn(picture, "cable plain") == 28 + 27
  expect drawn(picture, "cable missing") == 1 and drawn(picture, "cable extra") == 2
  expect picture.contains(">missing p2-a1 -- p2-l1<")
    and picture.contains(">extra p2-l2 -- s1 (x2)<")
}

test "missing and extra switches are marked" {
  var sample = pods(:tiny, 5).plus("p2-l1", "p2-a9").plus("p2-l2", "p2-a9")
  sample.cables.retain(((a, b)) => a != "p4-a2" and b != "p4-a2")
  picture = picture_of(sample)
  expect drawn(picture, "switch spare") == 1 and drawn(picture, "switch absent") == 1
  expect picture.contains(">[p1-a2]<") and picture.contains(">[name]: ")
}

test "variants are drawn with nothing called wrong" {
  picture = picture_of(leaf_spine(4, 3).minus("l1", "s1").minus("l2", "s2"))
  expect drawn(picture, "card") == 3 and drawn(picture, "sheet") == 1
  expect drawn(picture, "cable plain") == 3 and drawn(picture, "cable varying") == 4
  body = picture.cut_text("</style>").1 else panic("there's a style sheet")
  expect not ["missing", "extra", "Exception", "Pattern"].any(word => body.contains(word))
}

test "many shared switches are bundled, apart from one with a marked cable" {
  picture = picture_of(leaf_spine(3, 50).minus("l2", "s7"))
  expect picture.contains(">s1 … s50 (50)<") and picture.contains("A line is a cable to each")
  expect picture.contains(">s1 … s50 (49)<") and picture.contains(">s7<")
}

test "what no diagram shows is listed" {
  var sample = pods(:tiny, 3).plus("s1", "s2").plus("x", "y")
  sample.customer_facing.push("typo")
  picture = picture_of(sample)
  expect picture.contains("Not compared") and picture.contains(">typo<")
  expect picture.contains(">s1 -- s2<") and picture.contains(">x -- y<")
}

test "any hall can be drawn" (pairs: List<(u8, u8)>, leaves: u8) {
  picture = picture_of(Sample {
    cables: pairs.map(((a, b)) => ("s{a % 14}", "s{b % 14}")),
    customer_facing: List.filled_by(1 + leaves % 9, leaf => "s{leaf}"),
  })

  expect drawn(picture, "card") >= 1
}
