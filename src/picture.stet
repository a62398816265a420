// Sets the panels out on a page, and writes it as SVG.
import markup
import ./diagram { Drawing, Mark, Role, text_width }
import ./finding { Finding }
import ./hall { Hall }
import ./ignoring { Ignored }
import ./panels { Item, Panel }
import ./summary { Remark, Summary }

const style: Html = embed "style.html"

const margin = 32
const panel_gap = 40
const header_height = 120
const subtitle_baseline = 68
const heading_height = 48
const line_height = 17
const banner_height = 28
const narrowest_page = 640
const usual_row_width = 1400

pub fn svg(hall: Hall, finding: Finding, ignored: Ignored = ignoring.nothing) -> Text {
  contents = panels.sections(hall, finding)
  var sections = contents.map(section => section.map(panel => draw_panel(panel)))
  notes = footnotes(contents)
  if not notes.is_empty() { sections.push([draw_list(notes, 0)]) }
  widest = sections.flat_map(section => section.map(drawing => drawing.width)).max() else 0
  row_width = max(widest, usual_row_width)

  summary = Summary(hall, finding, ignored)
  subtitle = "{summary.totals}. {summary.caveat else ""}"
  remarks = draw_remarks(summary.remarks, row_width)
  var right = max(max(narrowest_page, text_width(subtitle)), remarks.width)

  // Several patterns make a long title. Its font is about twice as wide as the one that's measured.
  title = summary.conclusion
  if finding.verdict is :patterns([_, _, ..], _) { right = max(right, 2 * text_width(title)) }

  var placed = List<Html>(), bottom = header_height + remarks.height - panel_gap
  for section in sections {
    var x = 0, y = bottom + panel_gap
    for drawing in section {
      if x + drawing.width > row_width {
        x = 0
        y = bottom + panel_gap
      }

      placed.push(moved(drawing.shapes, margin + x, y))
      right = max(right, x + drawing.width)
      bottom = max(bottom, y + drawing.height)
      x += drawing.width + panel_gap
    }
  }

  (width, height) = (right + 2 * margin, bottom + margin)
  page: Html = """
    <svg xmlns='http://www.w3.org/2000/svg' width='{width}' height='{height}' viewBox='0 0 {width} {height}'>
    {style}<rect class='page' width='{width}' height='{height}'/>
    <text class='title' x='{margin}' y='46'>{title}</text>
    <text class='note' x='{margin}' y='{subtitle_baseline}'>{subtitle}</text>
    {remarks.shapes}{legend(finding, remarks.height)}{placed}</svg>\n
    """
  page.xml()
}

fn moved(shapes: Html, x: Int, y: Int) -> Html {
  "<g transform='translate({x} {y})'>\n{shapes}</g>\n"
}

// Sets the remarks below the subtitle, one under another.
fn draw_remarks(remarks: [Remark], room: Int) -> Drawing {
  var width = 0, height = 0, shapes = List<Html>()
  for remark in remarks {
    drawn = match remark {
      :list(parts) => draw_paragraph(parts, room, height)
      :warning(line) => draw_banner(line, height)
    }

    width = max(width, drawn.width)
    height += drawn.height
    shapes.push(drawn.shapes)
  }

  Drawing { width, height, shapes: Html.join(shapes) }
}

// The banner has a heading's font, which is about half as wide again as the one that's measured.
// Its colors aren't in the style sheet, so they add nothing to a picture that has no warning.
fn draw_banner(text: Str, lowered_by: Int) -> Drawing {
  (top, width) = (subtitle_baseline + lowered_by + 10, text_width(text) * 3 / 2)
  shapes: Html = """
    <rect class='banner' x='{margin}' y='{top}' width='{width}' height='{banner_height}' rx='4' fill='#ffe08a' stroke='#9a6700'/>
    <text class='warning heading' x='{margin + 12}' y='{top + 19}'>{text}</text>\n
    """
  Drawing { width, height: banner_height + 10, shapes }
}

// Sets the words below the subtitle, on as many lines as it takes to fit the width.
fn draw_paragraph(words: [Text], width: Int, lowered_by: Int) -> Drawing {
  var lines = List<Text>()
  for word in words {
    if lines.last() is some(last) and text_width("{last} {word}") <= width {
      lines[lines.size - 1].add(" {word}")
    } else {
      lines.push(word)
    }
  }

  var shapes = List<Html>()
  for at, line in lines {
    y = subtitle_baseline + lowered_by + (at + 1) * line_height
    shapes.push("<text class='item note' x='{margin}' y='{y}'>{line}</text>\n")
  }

  Drawing {
    width: lines.map(line => text_width(line)).max() else 0,
    height: lines.size * line_height,
    shapes: Html.join(shapes),
  }
}

fn legend(finding: Finding, lowered_by: Int) -> List<Html> {
  keys: List<(Mark, Text)> = match finding.verdict {
    :patterns(_, []) | :variants([]) | :variants([_]) => []
    :variants(_) => [(:plain, "in every variant"), (:varying, "not in every variant")]
    :patterns(_, _) => [(:plain, "as in the pattern"), (:missing, "missing"), (:extra, "extra")]
  }

  var shapes = List<Html>(), x = margin
  for (mark, meaning) in keys {
    key: Html = "<path class='cable {mark.name}' d='M0 0h34'/><text x='42' y='4'>{meaning}</text>"
    shapes.push(moved(key, x, 90 + lowered_by))
    x += text_width(meaning) + 66
  }

  shapes
}

// Explains the labels that aren't simply a switch's name, if the picture has any.
fn footnotes(contents: [List<Panel>]) -> List<Item> {
  roles = Set.of(panels.diagrams_in(contents).flat_map(drawn => drawn.nodes.map(node => node.role)))
  var notes = List<Item>()
  if roles.has(:absent) {
    notes.push(Item { text: "[name]: the group has no switch to match this one in the pattern." })
  }

  if roles.has(:bundle) {
    notes.push(Item { text: "first … last (n): n switches. A line is a cable to each of them." })
  }

  notes
}

fn draw_panel(panel: Panel) -> Drawing {
  drawn = panel.diagram.map(diagram => diagram.draw())
    else Drawing { width: 0, height: 0, shapes: "" }
  list = draw_list(panel.items, if drawn.width > 0 { drawn.width } else { usual_row_width })
  list_top = heading_height + drawn.height + 6
  heading: Html = """
    <text class='heading' y='16'>{panel.heading}</text><text class='note' y='35'>{panel.note}</text>
    """

  // The heading's font is about half as wide again as the one that's measured.
  text_room = max(text_width(panel.heading) * 3 / 2, text_width(panel.note))
  Drawing {
    width: max(max(drawn.width, list.width), text_room),
    height: list_top + list.height,
    shapes: "{heading}{moved(drawn.shapes, 0, heading_height)}{moved(list.shapes, 0, list_top)}",
  }
}

// Sets the items in as many columns as fit the width, to be read down and then across.
fn draw_list(items: [Item], width: Int) -> Drawing {
  column_width = (items.map(item => text_width(item.text)).max() else 0) + 24
  rows = max(items.size.ceil_div(max(width / column_width, 1)), min(items.size, 4))
  var lines = List<Html>(), right = 0
  for at, item in items {
    (x, y) = (at / rows * column_width, (at % rows + 1) * line_height)
    lines.push("<text class='item {item.mark.name}' x='{x}' y='{y}'>{item.text}</text>\n")
    right = max(right, x + text_width(item.text))
  }

  Drawing { width: right, height: rows * line_height + 4, shapes: Html.join(lines) }
}
