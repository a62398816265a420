// Reads the two input files: the cable list, and the switches that face customers.
import csv
import unicode

// What's wrong with a file, in words for the person who wrote it.
pub data Invalid { message: Text }

// Reads a CSV file with a row for each cable. Columns other than `from` and `to` are ignored.
pub fn read_cables(text: Str) -> List<(Text, Text)> {
  read_rows(text) catch csv.ParseError(e) { fail Invalid { message: "{e}" } }
}

fn read_rows(text: Str) -> List<(Text, Text)> {
  // A named reader would refuse two ignored columns that have the same name.
  var reader = csv.reader(text, ',')
  header: List<Text> = if reader.next() {
    reader.row.map(name => name.trim().lower_ascii())
  } else {
    []
  }

  (from, to) = (find_column(header, "from"), find_column(header, "to"))

  var cables = List<(Text, Text)>()
  while reader.next() {
    if reader.row.size != header.size {
      fail csv.ParseError { line: reader.line, kind: :wrong_cell_count }
    }

    cables.push((read_name(reader.row[from], reader.line), read_name(reader.row[to], reader.line)))
  }

  cables
}

fn find_column(header: [Text], name: Str) -> Int {
  at = header.find_where(column => column == name)
    else fail Invalid { message: "the first row must name the columns \"from\" and \"to\"" }
  if header.count(column => column == name) > 1 {
    fail Invalid { message: "two columns are named \"{name}\"" }
  }

  at
}

// Reads a name from each line that isn't blank.
pub fn read_customer_facing(text: Str) -> List<Text> {
  var names = List<Text>()
  for index, line in text.lines() {
    if not as_seen(line).is_empty() { names.push(read_name(line, index + 1)) }
  }

  if names.is_empty() { fail Invalid { message: "it names no switch" } }
  names
}

fn read_name(written: Str, line: Int) -> Text {
  name = as_seen(written)
  if name.is_empty() {
    fail Invalid { message: "line {line}: a switch has no name" }
  }

  // Neither a terminal nor an SVG file could show these.
  if name.chars.any(char => char.is_unsafe_to_print() or Int(char) is 0..=0x1f | 0xfffe | 0xffff) {
    fail Invalid { message: "line {line}: a switch's name has a control character" }
  }

  name
}

// Drops outer spaces and invisible characters, and spells each accented letter in one way. Marks
// that could reorder a line are kept, so that they're refused.
pub fn as_seen(written: Str) -> Text {
  var visible = ""
  for char in written.chars {
    if char.is_unsafe_to_print() or not unicode.is_default_ignorable(char) {
      visible.push_char(char)
    }
  }

  unicode.nfc(unicode.trim(visible))
}

expect read_cables("id, To ,From\r\n1, b ,a\r\n\r\n2,\"c,d\",a\r\n") == [("a", "b"), ("a", "c,d")]
expect read_cables("from,to\n") == []
expect read_cables("") fails Invalid { .. }
expect read_cables("a,b\nc,d\n") fails Invalid { .. }
expect read_cables("from,to\na,b\nc\n") fails Invalid { .. }
expect read_cables("from,to\na,b\nc, \n") fails Invalid { message: "line 3: a switch has no name" }
expect read_cables("from,to\na,\"b\nc\"\n") fails Invalid { .. }
expect read_customer_facing("\u{feff}a\r\n\n b \n") == ["a", "b"]
expect read_customer_facing(" \n") fails Invalid { message: "it names no switch" }
expect read_customer_facing("a\u{1b}[2J") fails Invalid { .. }
