fn pair(wires: [Wire], sheets: Int = 0) -> Text {
  nodes: List<Node> = [
    Node { label: "a<b", tier: 1, role: :member },
    Node { label: "spine", tier: 2, role: :outsider },
  ]
  Diagram { nodes, wires, sheets }.draw().shapes.xml()
}

test "each parallel cable and loopback has a line of its own" {
  up = Wire { a: 0, b: 1, mark: :plain }
  loopback = Wire { a: 0, b: 0, mark: :plain }
  paths = pair([up, up, Wire { a: 1, b: 0, mark: :missing }, loopback, loopback])
    .lines()
    .filter_map(line => line.cut_text(" d=").1.map(path => Text(path)))
  expect Set.of(paths).size == 5
}

test "copies are stacked behind the card, up to a depth that can be seen" {
  expect pair([], 0).count("sheet") == 0
  expect pair([], 3).count("sheet") == 3
  expect pair([], 500).count("sheet") == 12
}

test "a name can't add markup" { expect pair([]).contains(">a&lt;b<") }

test "a crowded row has upright labels" {
  nodes = List.filled_by(48, at => Node { label: "leaf-{at}", tier: 1, role: :member })
  drawing = Diagram { nodes, wires: [] }.draw()
  expect drawing.shapes.xml().count("rotate") == 48 and drawing.width < 1400
}

test "another group's switch goes beside the card, and moves none of the group's own" {
  own = List.filled_by(2, at => Node { label: "leaf-{at}", tier: 1, role: :member })
  other = Node { label: "leaf-9", tier: 1, role: :outsider }
  alone = Diagram { nodes: own, wires: [] }.draw()
  visited = Diagram { nodes: own + [other], wires: [] }.draw()
  expect visited.shapes.xml().starts_with(alone.shapes.xml()) and visited.width > alone.width
}
