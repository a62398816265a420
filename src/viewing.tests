// Looks at a picture as a person would. A line joins the boxes that its two ends touch.
import html

type Point = (F64, F64)

pub data Area { left: F64, top: F64, right: F64, bottom: F64 }

fn Area.has(self, point: Point) -> Bool {
  @left <= point.0 <= @right and @top <= point.1 <= @bottom
}

pub fn Area.covers(self, other: Area) -> Bool {
  @has((other.left, other.top)) and @has((other.right, other.bottom))
}

pub fn Area.overlaps(self, other: Area) -> Bool {
  @left <= other.right and other.left <= @right and @top <= other.bottom and other.top <= @bottom
}

pub data SwitchBox { role: Text, area: Area, label: Text = "" }

// `boxes_under` is how many of the panel's boxes were drawn before this line.
pub data Stroke { mark: Text, points: List<Point>, boxes_under: Int }

pub data View {
  heading: Text = "",
  note: Text = "",
  card: Area? = none,
  sheets: Int = 0,
  boxes: List<SwitchBox> = [],
  strokes: List<Stroke> = [],
  items: List<Text> = [],
}

// There's a view for each heading. The legend comes before the first one, and is left out.
pub data Page { area: Area, views: List<View>, banner: Area? }

// An element that's still open, and where its coordinates start on the page.
data Open { class: Text, origin: Point }

pub fn look_at(svg: Str) -> Page {
  var page: Area? = none, banner: Area? = none
  var views = List<View>()
  var open = [Open { class: "", origin: (0.0, 0.0) }].list()
  for token in html.tokens(svg) {
    parent = open[open.size - 1]
    match token {
      :start(tag) => {
        class = tag.get("class") else ""
        if class == "heading" { views.push(View {}) }
        if tag.name == "svg" { page = area_of(tag, parent.origin) }
        if class == "banner" { banner = area_of(tag, parent.origin) }
        if not views.is_empty() { views[views.size - 1].add_shape(tag, parent) }
        if not tag.is_self_closing { open.push(entered(tag, parent)) }
      }
      :text(text) => if not views.is_empty() { views[views.size - 1].add_text(text, parent.class) }
      :end(_) => _ = open.pop()
      :comment(_) => {}
    }
  }

  expect open.size == 1
  Page { area: page else panic("it's an SVG file"), views, banner }
}

fn entered(tag: html.Tag, parent: Open) -> Open {
  is_label = tag.name == "text" and parent.class.starts_with("switch ")
  shift = if tag.name == "g" { numbers_in(tag.get("transform") else "0 0") } else { [0.0, 0.0] }
  Open {
    class: if is_label { "label" } else { tag.get("class") else "" },
    origin: (parent.origin.0 + shift[0], parent.origin.1 + shift[1]),
  }
}

fn View.add_shape(edit self, tag: html.Tag, parent: Open) {
  if tag.name == "rect" and parent.class.strip_prefix("switch ") is some(role) {
    @boxes.push(SwitchBox { role, area: area_of(tag, parent.origin) })
  }

  match (tag.get("class") else "").words().list() {
    ["card"] => @card = area_of(tag, parent.origin)
    ["sheet"] => @sheets += 1
    ["item", _] => @items.push("")
    ["cable", mark] => {
      points = points_of(tag.get("d") else panic("a line has a path"), parent.origin)
      @strokes.push(Stroke { mark, points, boxes_under: @boxes.size })
    }
    else => {}
  }
}

fn View.add_text(edit self, text: Str, class: Str) {
  match class.words().list() {
    ["heading"] => @heading += text
    ["note"] => @note += text
    ["label"] => @boxes[@boxes.size - 1].label += text
    ["item", _] => @items[@items.size - 1] += text
    else => {}
  }
}

fn area_of(tag: html.Tag, origin: Point) -> Area {
  [x, y, width, height] = ["x", "y", "width", "height"].map(name => {
    numbers_in(tag.get(name) else "0")[0]
  }) else panic("there are four")

  (left, top) = (origin.0 + x, origin.1 + y)
  Area { left, top, right: left + width, bottom: top + height }
}

// The two ends of a straight line, or those of a curve with its control points between them.
fn points_of(path: Str, origin: Point) -> List<Point> {
  var numbers = numbers_in(path)
  if path.contains("H") { numbers.push(numbers[1]) }
  numbers.chunks(2).map(pair => (origin.0 + pair[0], origin.1 + pair[1]))
}

const outside_numbers = ascii_set_where(c => c is not '0'..='9' | '.' | '-')

fn numbers_in(text: Str) -> List<F64> {
  text.split_in(outside_numbers).filter_map(part => part.to_float())
}

// The positions of the two boxes that the line joins.
pub fn View.joined_by(self, stroke: Stroke) -> (Int, Int) {
  (@box_at(stroke.points[0]), @box_at(stroke.points[stroke.points.size - 1]))
}

fn View.box_at(self, point: Point) -> Int {
  @boxes.find_where(box => box.area.has(point)) else panic("a line ends at no switch")
}

// Whether a box is drawn over the middle of the line, which would seem to end there.
pub fn View.hides(self, stroke: Stroke) -> Bool {
  [from, to] = stroke.points else return false
  @boxes[stroke.boxes_under..].any(box => box.area.is_crossed(from, to))
}

// Whether the straight line passes through the area, halfway down it.
fn Area.is_crossed(self, from: Point, to: Point) -> Bool {
  y = (@top + @bottom) / 2.0
  share = (y - from.1) / (to.1 - from.1)
  0.0 < share < 1.0 and @has((from.0 + share * (to.0 - from.0), y))
}
