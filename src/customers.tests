// A mistake in the customer list mustn't get good cables called wrong.
import ./blueprints { Blueprint, Layer, Unit, common, is_hidden_by_a_ring, planes }
import ./outputs { picture_of, report_of }
import ./reading
import ./samples { Design, Fault, Sample, named, numbered, pairs, pods, small_pods, two_tiers }
import ./search { examine }
import ./viewing

test "a leaf that's left out of the list keeps its place in its pod" {
  expect report_of(small_pods(3, 2).not_listing(["p2-leaf2"])) == """
    18 cables, 14 switches, 3 tiers, 3 groups
    All 3 groups match the pattern.
    Cabled as a leaf, but not in the customer list: p2-leaf2

    Pattern: 3 groups
      group 1: p1-agg1 p1-agg2 p1-leaf1 p1-leaf2
      group 2: p2-agg1 p2-agg2 p2-leaf1 p2-leaf2
      group 3: p3-agg1 p3-agg2 p3-leaf1 p3-leaf2
      p1-agg1 -- p1-leaf1
      p1-agg1 -- p1-leaf2
      p1-agg1 -- spine1
      p1-agg2 -- p1-leaf1
      p1-agg2 -- p1-leaf2
      p1-agg2 -- spine2

    Switches in no group
      tier 3: spine1 spine2

    """
}

test "so do leaves that are left out of most pods" {
  sample = small_pods(4, 3).not_listing(["p1-leaf3", "p2-leaf3", "p3-leaf1", "p3-leaf2"])
  expect report_of(sample) == """
    32 cables, 22 switches, 3 tiers, 4 groups
    All 4 groups match the pattern.
    Cabled as a leaf, but not in the customer list: p1-leaf3 p2-leaf3 p3-leaf1 p3-leaf2

    Pattern: 4 groups
      group 1: p1-agg1 p1-agg2 p1-leaf1 p1-leaf2 p1-leaf3
      group 2: p2-agg1 p2-agg2 p2-leaf1 p2-leaf2 p2-leaf3
      group 3: p3-agg1 p3-agg2 p3-leaf1 p3-leaf2 p3-leaf3
      group 4: p4-agg1 p4-agg2 p4-leaf1 p4-leaf2 p4-leaf3
      p1-agg1 -- p1-leaf1
      p1-agg1 -- p1-leaf2
      p1-agg1 -- p1-leaf3
      p1-agg1 -- spine1
      p1-agg2 -- p1-leaf1
      p1-agg2 -- p1-leaf2
      p1-agg2 -- p1-leaf3
      p1-agg2 -- spine2

    Switches in no group
      tier 3: spine1 spine2

    """
}

test "so does one leaf of a pair" {
  sample = pairs(4, cables: 2).under_cores()
  expect report_of(sample.not_listing(["leaf4"])) == """
    28 cables, 12 switches, 3 tiers, 4 groups
    All 4 groups match the pattern.
    Not compared, being in no group: 4 cables.
    Cabled as a leaf, but not in the customer list: leaf4

    Pattern: 4 groups
      group 1: leaf1 leaf2
      group 2: leaf3 leaf4
      group 3: leaf5 leaf6
      group 4: leaf7 leaf8
      leaf1 -- leaf2 (x2)
      leaf1 -- spine1
      leaf1 -- spine2
      leaf2 -- spine1
      leaf2 -- spine2

    Cables outside the groups
      core1 -- spine1
      core1 -- spine2
      core2 -- spine1
      core2 -- spine2

    Switches in no group
      tier 2: spine1 spine2
      tier 3: core1 core2

    """
}

test "an unlisted leaf's missing cable is the only departure" {
  sample = small_pods(3, 2).minus("p2-leaf2", "p2-agg2").not_listing(["p2-leaf2"])
  expect report_of(sample) == """
    17 cables, 14 switches, 3 tiers, 3 groups
    2 groups match the pattern, and 1 departs from it.
    Cabled as a leaf, but not in the customer list: p2-leaf2

    Exception: 1 cable missing
      group 2: p2-agg1 p2-agg2 p2-leaf1 p2-leaf2
      missing p2-agg2 -- p2-leaf2

    Pattern: 2 groups
      group 1: p1-agg1 p1-agg2 p1-leaf1 p1-leaf2
      group 3: p3-agg1 p3-agg2 p3-leaf1 p3-leaf2
      p1-agg1 -- p1-leaf1
      p1-agg1 -- p1-leaf2
      p1-agg1 -- spine1
      p1-agg2 -- p1-leaf1
      p1-agg2 -- p1-leaf2
      p1-agg2 -- spine2

    Switches in no group
      tier 3: spine1 spine2

    """
}

test "an unlisted switch that's cabled only to shared ones could be a core" {
  expect report_of(two_tiers(4).not_listing(["leaf4"])) == """
    8 cables, 6 switches, 3 tiers, 3 groups
    All 3 groups match the pattern.
    Not compared, being in no group: 2 cables.

    Pattern: 3 groups
      group 1: leaf1
      group 2: leaf2
      group 3: leaf3
      leaf1 -- spine1
      leaf1 -- spine2

    Cables outside the groups
      leaf4 -- spine1
      leaf4 -- spine2

    Switches in no group
      tier 2: spine1 spine2
      tier 3: leaf4

    """
}

test "border leaves that are left out of the list stay in no group" {
  var sample = small_pods(3, 2).under_cores()
  for border in ["border1", "border2"] { sample = sample.with_switch(border, ["core1", "core2"]) }
  expect report_of(sample) == """
    26 cables, 18 switches, 5 tiers, 3 groups
    All 3 groups match the pattern.
    Not compared, being in no group: 8 cables.

    Pattern: 3 groups
      group 1: p1-agg1 p1-agg2 p1-leaf1 p1-leaf2
      group 2: p2-agg1 p2-agg2 p2-leaf1 p2-leaf2
      group 3: p3-agg1 p3-agg2 p3-leaf1 p3-leaf2
      p1-agg1 -- p1-leaf1
      p1-agg1 -- p1-leaf2
      p1-agg1 -- spine1
      p1-agg2 -- p1-leaf1
      p1-agg2 -- p1-leaf2
      p1-agg2 -- spine2

    Cables outside the groups
      border1 -- core1
      border1 -- core2
      border2 -- core1
      border2 -- core2
      core1 -- spine1
      core1 -- spine2
      core2 -- spine1
      core2 -- spine2

    Switches in no group
      tier 3: spine1 spine2
      tier 4: core1 core2
      tier 5: border1 border2

    """
}

const unlisted_heading = "Cabled as a leaf, but not in the customer list:"

// Leaving these leaves out of the list may only add the line that names them.
fn expect_as_if_listed(sample: Sample, left_out: [Text]) {
  names = sample.hall().names.filter(name => left_out.has(name))
  (summary, some(rest)) = report_of(sample).cut_text("\n\n") else panic("there's a group")
  expect report_of(sample.not_listing(left_out))
    == "{summary}\n{unlisted_heading} {names.join(" ")}\n\n{rest}"
}

// Without its only leaf, a group can't be told from cores.
fn has_one_leaf(unit: Unit) -> Bool { unit is :leaf | :twig | :fork }

test "in any regular hall of pods or pairs, leaving a leaf out only adds the line" (
  plan: Blueprint,
  which: u8,
  seed: u8,
) {
  if has_one_leaf(plan.unit) { return }

  sample = plan.built().scrambled(seed)
  expect_as_if_listed(sample, [sample.customer_facing[which % sample.customer_facing.size]])
}

test "so it does in a ring of pods" (plan: Blueprint, which: u8, seed: u8) {
  if has_one_leaf(plan.unit) or is_hidden_by_a_ring(plan.unit) { return }

  sample = plan.in_a_ring().scrambled(seed)
  expect_as_if_listed(sample, [sample.customer_facing[which % sample.customer_facing.size]])
}

test "and in the smallest halls, where the spines can be cabled just like leaves" {
  spines = Layer { uplinks: each(1, 2), has_planes: each(false, true) }
  sample = Blueprint(each(Unit.all), 3, spines).built()
  leaves = sample.customer_facing.filter(leaf => leaf.starts_with("g2-"))
  if leaves.size == 1 { return }

  for leaf in leaves { expect_as_if_listed(sample, [leaf]) }
}

test "and in a hall of just two groups" {
  expect_as_if_listed(pods(each(Design.all), 2), ["p2-l1"])
  expect_as_if_listed(pairs(2), ["leaf3"])
}

test "any number may be left out if each is cabled like one that's listed" (
  plan: Blueprint,
  shape: u8,
  which: List<u8>,
) {
  // In these pods, l1 stays listed.
  unit = [Unit.tree, :pod, :peered_pod][shape % 3]
  sample = Blueprint { ..plan, unit }.built()
  others = sample.customer_facing.filter(leaf => not leaf.ends_with("-l1"))
  expect_as_if_listed(sample, [others[0]] + which.map(at => copy others[at % others.size]))
}

test "leaves that aren't cabled alike may be left out of several groups" (which: [u8; 4]) {
  sample = pods(each(:striped, :ring), 5)
  expect_as_if_listed(sample, which.map(at => Text("p{at % 2 + 2}-l{at % 5 + 1}")))
}

test "an unlisted leaf that lacks an uplink gets the repair that it would if listed" (
  plan: Blueprint,
  shape: u8,
  which: u8,
) {
  unit = [Unit.doubled_pair, :tiny_pod, :pod, :paired_pod, :superpod][shape % 5]
  sample = Blueprint { ..plan, unit, count: max(plan.count, 4) }.built()
  uplinks = sample.cables.filter(((lower, upper)) => lower == "g2-l2" and not upper.contains("-l"))
  expect_as_if_listed(sample.minus("g2-l2", uplinks[which % uplinks.size].1), ["g2-l2"])
}

test "so does one of just three pairs" {
  expect_as_if_listed(pairs(3).minus("leaf4", "spine2"), ["leaf4"])
}

test "an unlisted leaf doesn't hide a fault in another pod" (design: Design, which: u8) {
  sample = pods(design, 5)
  cables = sample.cables.filter(((lower, _)) => lower.starts_with("p4-"))
  (a, b) = cables[which % cables.size]
  expect_as_if_listed(sample.minus(a, b), ["p2-l2"])
}

test "a core isn't put in a dead leaf's place if that would lengthen the list" {
  sample = small_pods(4, 2).under_cores().unplugged("p2-leaf2").plus("p2-agg1", "core1")
  report = report_of(sample)
  expect report.contains("Exception: 1 switch missing, 2 cables missing, 1 extra cable\n")
  expect not report.contains(unlisted_heading)
}

test "nor does it take a leaf's partner, though a stray or a moved cable leaves it cabled so" {
  sample = pairs(5).under_cores().plus("leaf4", "core1")
  expect report_of(sample).contains("Exception: 1 extra cable\n  group 2: leaf3 leaf4\n")
  expect report_of(sample.minus("leaf3", "leaf4"))
    .contains("  missing leaf3 -- leaf4\n  extra leaf4 -- core1\n")
}

test "an unlisted leaf's partner isn't paired with a dead leaf's, or with another unlisted one's" {
  expect_as_if_listed(pairs(6).unplugged("leaf5"), ["leaf3"])
  expect_as_if_listed(pairs(6).minus("leaf5", "spine1"), ["leaf3", "leaf5"])
}

test "with every leaf listed, no other switch is called one, though a cable is unplugged" (
  plan: Blueprint,
  which: u16,
) {
  expect not report_of(plan.built().damaged([:unplug(which)])).contains(unlisted_heading)
}

test "unlisted leaves are named in the usual order and quoted as usual, in the picture too" {
  var sample = small_pods(3, 10).not_listing(["p1-leaf10", "p1-leaf2"])
  sample = sample.with_switch("a <b>", ["p2-agg1", "p2-agg2"])
  expect report_of(sample).lines()[2] == "{unlisted_heading} \"a <b>\" p1-leaf2 p1-leaf10"
  expect picture_of(sample).contains(" list: &quot;a &lt;b&gt;&quot; p1-leaf2 p1-leaf10</text>")
}

test "the picture has the same cards as if they were listed, and wraps a long list of names" {
  sample = small_pods(40, 8).minus("p2-agg1", "spine1")
  left_out = sample.customer_facing.filter(leaf => not leaf.ends_with("-leaf1"))
  drawn = picture_of(sample.not_listing(left_out))
  (page, as_if_listed) = (viewing.look_at(drawn), viewing.look_at(picture_of(sample)))
  expect page.views.map(view => (view.heading, view.items, view.boxes.map(box => box.label)))
    == as_if_listed.views.map(view => (view.heading, view.items, view.boxes.map(box => box.label)))

  lines = drawn.split_text("class='item note'")
    .list()[1..]
    .map(part => { (part.cut('>').1 else panic("the tag ends")).cut('<').0 })

  expect lines.join(" ") == "{unlisted_heading} {left_out.join(" ")}"
  expect page.area.right < 1500.0
}

// The numbers pick switches to add to the customer list, or to take out of it.
test "whatever the customer list says, the report gives back the cable list" (
  plan: Blueprint,
  fault: Fault,
  mistakes: [u8; 3],
) {
  var sample = plan.built().damaged([fault])
  names = copy sample.hall().names
  for name in mistakes.map(at => copy names[at % names.size]) {
    if sample.customer_facing.has(name) {
      sample = sample.not_listing([name])
    } else {
      sample.customer_facing.push(name)
    }
  }

  told = reading.read_report(report_of(sample))
  expect told.cables() == reading.lines_of(sample)
  told.expect_true_repairs(sample)
}

test "a spine that faces customers is still shared" {
  expect report_of(small_pods(4, 2).under_cores().also_listing(["spine1"])) == """
    28 cables, 20 switches, 4 tiers, 4 groups
    All 4 groups match the pattern.
    Not compared, being in no group: 4 cables and 1 customer-facing switch.

    Pattern: 4 groups
      group 1: p1-agg1 p1-agg2 p1-leaf1 p1-leaf2
      group 2: p2-agg1 p2-agg2 p2-leaf1 p2-leaf2
      group 3: p3-agg1 p3-agg2 p3-leaf1 p3-leaf2
      group 4: p4-agg1 p4-agg2 p4-leaf1 p4-leaf2
      p1-agg1 -- p1-leaf1
      p1-agg1 -- p1-leaf2
      p1-agg1 -- spine1
      p1-agg2 -- p1-leaf1
      p1-agg2 -- p1-leaf2
      p1-agg2 -- spine2

    Cables outside the groups
      core1 -- spine1
      core1 -- spine2
      core2 -- spine1
      core2 -- spine2

    Switches in no group
      tier 3: spine1 spine2
      tier 4: core1 core2

    """
}

test "a service leaf's cables to the pods are compared as a spine's are" {
  sample = small_pods(5, 2).with_switch("svc", ["p1-agg1", "p2-agg1", "p4-agg1", "p5-agg1"])
  expect report_of(sample.also_listing(["svc"])) == """
    34 cables, 23 switches, 3 tiers, 5 groups
    4 groups match the pattern, and 1 departs from it.
    Not compared, being in no group: 1 customer-facing switch.

    Exception: 1 cable missing
      group 3: p3-agg1 p3-agg2 p3-leaf1 p3-leaf2
      missing p3-agg1 -- svc

    Pattern: 4 groups
      group 1: p1-agg1 p1-agg2 p1-leaf1 p1-leaf2
      group 2: p2-agg1 p2-agg2 p2-leaf1 p2-leaf2
      group 4: p4-agg1 p4-agg2 p4-leaf1 p4-leaf2
      group 5: p5-agg1 p5-agg2 p5-leaf1 p5-leaf2
      p1-agg1 -- p1-leaf1
      p1-agg1 -- p1-leaf2
      p1-agg1 -- spine1
      p1-agg1 -- svc
      p1-agg2 -- p1-leaf1
      p1-agg2 -- p1-leaf2
      p1-agg2 -- spine2

    Switches in no group
      tier 3: spine1 spine2 svc

    """
}

test "a spine that faces customers is still shared in a hall of two tiers" {
  expect report_of(two_tiers(3).also_listing(["spine1"])).starts_with("""
    6 cables, 5 switches, 2 tiers, 3 groups
    All 3 groups match the pattern.
    Not compared, being in no group: 1 customer-facing switch.
    """)
}

// Listing these switches may only add them to the count of what isn't compared.
fn expect_as_if_unlisted(sample: Sample, shared: [Text]) {
  before = report_of(sample)
  var lines = before.lines().map(line => Text(line))
  switches = shared.size.with_noun("customer-facing switch", "customer-facing switches")
  if lines[2].starts_with("Not compared") {
    lines[2] = "{lines[2].trim_suffix(".")} and {switches}."
  } else {
    lines.insert(2, "Not compared, being in no group: {switches}.")
  }

  expect report_of(sample.also_listing(shared)) == "{lines.join("\n")}\n"
}

fn spine_of(sample: Sample, which: u8) -> Text {
  spines = sample.hall().names.filter(name => name.starts_with("s"))
  spines[which % spines.size]
}

test "in any regular hall, listing a spine changes nothing but the count" (
  plan: Blueprint,
  which: u8,
) {
  expect_as_if_unlisted(plan.built(), [spine_of(plan.built(), which)])
}

test "nor does it in a ring" (plan: Blueprint, which: u8) {
  // Three leaves in a ring and a listed spine are a mesh of four.
  if is_hidden_by_a_ring(plan.unit) or (plan.unit == :leaf and plan.count == 3) { return }

  expect_as_if_unlisted(plan.in_a_ring(), [spine_of(plan.built(), which)])
}

test "nor in pods that have a fault and an unlisted leaf" (design: Design, which: u8, spine: u8) {
  sample = pods(design, 5).not_listing(["p2-l2"])
  cables = sample.cables.filter(((lower, _)) => lower.starts_with("p4-a"))
  (a, b) = cables[which % cables.size]
  expect_as_if_unlisted(sample.minus(a, b), [spine_of(sample, spine)])
}

test "all of the spines may be listed" {
  sample = each(two_tiers(3), two_tiers(7), pairs(3), small_pods(3, 2), small_pods(4, 3))
  expect_as_if_unlisted(sample.under_cores(), ["spine1", "spine2"])
  expect_as_if_unlisted(pods(:tiny, 4), ["s1", "s2", "s3", "s4"])
}

test "so may two spines with a cable between them, each under cores of its own" {
  sample = Blueprint(:pair, 3, common(4), cores: planes(4)).built()
  expect_as_if_unlisted(sample.plus("s1", "s2"), ["s1", "s2"])
}

test "or a spine on one leaf of each pair, and a service leaf on both" {
  sample = Blueprint(:pair, 4, planes(3), cores: planes(3)).built()
  expect_as_if_unlisted(sample.with_switch("svc", sample.customer_facing), ["s1", "svc"])
}

test "a service leaf is shared if it's on over half of the groups, and on at least three" {
  (count, served) = (each(3..=7), each(2..=7))
  if served > count { return }

  (whole, near) = each(
    (two_tiers(count), numbered(served, "leaf#")),
    (pairs(count), List.filled_by(served, at => Text("leaf{2 * at + 1}"))),
    (small_pods(count, 2), numbered(served, "p#-agg1")),
  )

  sample = whole.with_switch("svc", near)
  if served >= 3 and 2 * served > count { return expect_as_if_unlisted(sample, ["svc"]) }

  listed = sample.also_listing(["svc"]).hall()
  expect examine(listed).survey.tiers[named(listed, "svc")] == 1
}

test "the picture is as if the spine weren't listed, but for the count" {
  sample = small_pods(4, 2).minus("p2-agg1", "spine1")
  counted = "Not compared, being in no group: 1 customer-facing switch."
  drawn = picture_of(sample.also_listing(["spine1"]))
  expect drawn.contains(counted)
  expect viewing.look_at(drawn).views == viewing.look_at(picture_of(sample)).views
}

fn expect_all_are_leaves(sample: Sample) {
  hall = sample.hall()
  tiers = examine(hall).survey.tiers
  expect hall.customer_facing.all(leaf => tiers[leaf] == 1)
}

test "in a mesh, no leaf is taken for a shared switch, though cables are missing" {
  count = each(4..=7)
  var mesh = two_tiers(count).with_mesh(count, "leaf#")
  expect report_of(mesh).lines()[1] == "All {count} groups match the pattern."

  // Each leaf keeps its cables to over half of the groups.
  if count >= 6 { mesh = mesh.minus("leaf1", "leaf2").minus("leaf3", "leaf4") }
  expect_all_are_leaves(mesh.minus("leaf{each(1..=count)}", "spine1"))
}

test "nor where a leaf of each pod is cabled to all the other pods" {
  count = each(3, 4, 6)
  var mesh = small_pods(count, 3)
  for a in 1..=count {
    for b in 1..=count {
      if a != b { mesh = mesh.plus("p{a}-leaf1", "p{b}-agg1") }
    }
  }

  expect_all_are_leaves(mesh)
}

test "nor where one cable is missing from a mesh of pods through their leaves" {
  mesh = small_pods(4, 3).with_mesh(4, "p#-leaf1")
  expect_all_are_leaves(mesh.minus("p1-leaf1", "p2-leaf1"))
}

test "nor in a ring of pods through their leaves, where a listed spine still is" {
  count = each(3..=5)
  ring = small_pods(count, 3).with_ring(count, "p#-leaf1", "p#-leaf1")
  expect report_of(ring).lines()[1] == "All {count} groups match the pattern."
  expect_as_if_unlisted(ring, ["spine1"])
}

test "one stray doesn't make a leaf shared, though it then reaches most of a ring" {
  ring = two_tiers(5).with_ring(5, "leaf#", "leaf#")
  expect_all_are_leaves(ring.plus("leaf1", "leaf3"))
}
