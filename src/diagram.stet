// Draws switches in rows by tier, with a line for each cable and a card behind the group's own
// rows.
import markup
import unicode
import ./hall { Switch }

pub table Role | is_on_card: Bool {
  member       | true
  absent       | true
  spare        | true
  bundle       | false
  outsider     | false
}

pub type Mark = plain | missing | extra | varying

// `switches` are those that the box stands for. An empty place or "another group" has none.
pub data Node { label: Text, tier: Int, role: Role, switches: List<Switch> = [] }

// One cable, between two positions in the diagram's nodes.
pub data Wire { a: Int, b: Int, mark: Mark }

// `sheets` is how many cards are stacked behind the front one.
pub data Diagram { nodes: List<Node>, wires: List<Wire>, sheets: Int = 0 }

pub data Drawing { width: Int, height: Int, shapes: Html }

const box_thickness = 22
const box_gap = 8
const gutter = 64  // Holds the tiers' names.
const padding = 18
const arc_depth = 30
const narrowest_row = 200
const narrowest_upright_row = 520
const widest_level_row = 1000  // If a row would be wider, all the labels are turned upright.
const shortest_level_cable = 30
const sheet_step = 6
const most_sheets = 12

// How wide a text is in the 11px monospace font of labels and lists.
pub fn text_width(text: Str) -> Int { (unicode.display_width(text) * 67).ceil_div(10) }

// Where a switch's box is. `x` is its middle, and `column` its position in its row.
data Frame { x: Int = 0, top: Int = 0, column: Int = 0, width: Int, height: Int, is_upright: Bool }

fn Frame.bottom(self) -> Int { @top + @height }

fn Frame.pitch(self) -> Int { @width + box_gap }

// One tier's nodes. In a tier that the card covers, those that aren't the group's go beside it.
data Row { tier: Int, spread: List<Int>, beside: List<Int> }

fn Diagram.rows(self) -> List<Row> {
  by_tier = List.filled_by(@nodes.size, at => at).group_by(at => @nodes[at].tier)
  card_top = @nodes.filter(node => node.role.is_on_card).map(node => node.tier).max() else 0
  by_tier.keys().sorted().reversed().map(tier => Row {
    tier,
    spread: by_tier[tier].filter(at => tier > card_top or @nodes[at].role.is_on_card),
    beside: by_tier[tier].filter(at => tier <= card_top and not @nodes[at].role.is_on_card),
  })
}

pub fn Diagram.draw(self) -> Drawing {
  rows = @rows()
  is_upright = rows.any(row => row.spread.size * @box_for(row, false).pitch() > widest_level_row)
  boxes = rows.map(row => @box_for(row, is_upright))
  row_widths = List.filled_by(rows.size, at => rows[at].spread.size * boxes[at].pitch())
  narrowest = if is_upright { narrowest_upright_row } else { narrowest_row }
  width = max(row_widths.max() else 0, narrowest)
  card_right = gutter + width + padding

  var frames = List.filled(@nodes.size, boxes[0]), tier_names = List<Html>()
  var y = padding, right = card_right
  for index, row in rows {
    box = boxes[index]
    if index > 0 { y += (width / 5).clamp(70, 240) }
    for column, at in row.spread {
      x = gutter + width * (2 * column + 1) / (2 * row.spread.size)
      frames[at] = Frame { ..box, x, top: y, column }
    }

    for column, at in row.beside {
      left = card_right + @depth() + padding + column * box.pitch()
      frames[at] = Frame {
        ..box,
        x: left + box.width / 2,
        top: y,
        column: row.spread.size + column,
      }

      right = max(right, left + box.width)
    }

    tier_names.push(tier_name(row.tier, y + box.height / 2))
    y += box.height
  }

  has_arcs_below = @wires.any(wire => frames[wire.a].bottom() == y and frames[wire.b].bottom() == y)
  card_bottom = y + padding + if has_arcs_below { arc_depth - 10 } else { 0 }
  cards = @cards(frames, card_right, card_bottom)
  (under, over) = @lines(frames)
  switches = List.filled_by(@nodes.size, at => switch_box(@nodes[at], frames[at]))
  Drawing {
    width: max(right, card_right + @depth()),
    height: card_bottom + @depth(),
    shapes: "{cards}{tier_names}{under}{switches}{over}",
  }
}

// How far the sheets stick out from behind the card.
fn Diagram.depth(self) -> Int { sheet_step * min(@sheets, most_sheets) }

// The size of each box in a row.
fn Diagram.box_for(self, row: Row, is_upright: Bool) -> Frame {
  longest = (row.spread + row.beside).map(at => text_width(@nodes[at].label)).max() else 0
  if is_upright {
    Frame { width: box_thickness - 4, height: longest + 16, is_upright }
  } else {
    Frame { width: longest + 16, height: box_thickness, is_upright }
  }
}

fn tier_name(tier: Int, y: Int) -> Html {
  "<text class='tier' x='12' y='{y + 4}'>tier {tier}</text>\n"
}

fn Diagram.cards(self, frames: [Frame], right: Int, bottom: Int) -> List<Html> {
  var tops = List<Int>()
  for at, node in @nodes {
    if node.role.is_on_card { tops.push(frames[at].top - padding + 2) }
  }

  top = tops.min() else return []
  var cards = List<Html>()
  for sheet in reverse 0..min(@sheets, most_sheets) + 1 {
    kind = if sheet == 0 { "card" } else { "sheet" }
    shift = sheet * sheet_step
    cards.push("""
      <rect class='{kind}' x='{shift}' y='{top + shift}' width='{right}' height='{bottom - top}' rx='8'/>\n
      """)
  }

  cards
}

fn switch_box(node: Node, frame: Frame) -> Html {
  middle = frame.top + frame.height / 2
  label: Html = if frame.is_upright {
    "<text transform='translate({frame.x + 4} {middle}) rotate(-90)'>{node.label}</text>"
  } else {
    "<text x='{frame.x}' y='{middle + 4}'>{node.label}</text>"
  }

  box: Html = """
    <rect x='{frame.x - frame.width / 2}' y='{frame.top}' width='{frame.width}' height='{frame.height}' rx='4'/>
    """
  "<g class='switch {node.role.name}'>{box}{label}</g>\n"
}

// The lines that go under the switches, and those that go over everything. A marked line goes over,
// and so does one that skips a tier, or it would seem to end at a box that it only passes.
fn Diagram.lines(self, frames: [Frame]) -> (List<Html>, List<Html>) {
  var under = List<Html>(), over = List<Html>()
  for (a, b), parallel in @wires.group_by(wire => (min(wire.a, wire.b), max(wire.a, wire.b))) {
    skips_a_tier = (@nodes[a].tier - @nodes[b].tier).abs() > 1
    room = F64(box_thickness - 4)
    step = (room / F64(parallel.size)).clamp(0.0, 7.0)
    for at, wire in parallel.sorted_by(wire => Int(wire.mark)) {
      path = route(frames[a], frames[b], step * F64(2 * at + 1 - parallel.size) / 2.0)
      line: Html = "<path class='cable {wire.mark.name}' d='{path}'/>\n"
      if wire.mark != :plain or skips_a_tier { over.push(line) } else { under.push(line) }
    }
  }

  (under, over)
}

// A straight line, or an arc below the row if a box is in the way. `shift` sets parallel cables
// side by side.
fn route(a: Frame, b: Frame, shift: F64) -> Text {
  if a.top != b.top {
    (upper, lower) = if a.top < b.top { (a, b) } else { (b, a) }
    (from, to) = (F64(upper.x) + shift, F64(lower.x) + shift)
    return "M{from.to_fixed(1)} {upper.bottom()}L{to.to_fixed(1)} {lower.top}"
  }

  facing = (min(a.x, b.x) + a.width / 2, max(a.x, b.x) - a.width / 2)
  if (a.column - b.column).abs() == 1 and facing.1 - facing.0 >= shortest_level_cable {
    y = F64(a.top + a.height / 2) + shift
    return "M{facing.0} {y.to_fixed(1)}H{facing.1}"
  }

  // A loopback's two ends are set apart, so that it shows.
  spread = if a.x == b.x { F64(a.width) / 4.0 + shift / 2.0 } else { shift }
  left = (F64(min(a.x, b.x)) - spread).to_fixed(1)
  right = (F64(max(a.x, b.x)) + spread).to_fixed(1)
  dip = (F64(a.bottom() + min(20 + (a.x - b.x).abs() / 16, arc_depth + 8)) + shift).to_fixed(1)
  "M{left} {a.bottom()}C{left} {dip} {right} {dip} {right} {a.bottom()}"
}
