import random
import unicode
import ./hall { Hall }
import ./samples { odd_names }

// Some of these differ only in their case or their leading zeros.
const names: List<Text> = odd_names + ["s1", "s01", "s001", "S1", "s10", "s2", "1", "01"]

fn cell(name: Str) -> Text { "\"{name.replace("\"", "\"\"")}\"" }

fn as_csv(cables: [(Text, Text)]) -> Text {
  "from,to\n{cables.map(((a, b)) => Text("{cell(a)},{cell(b)}\n")).join("")}"
}

fn named_by(pairs: [(u8, u8)]) -> List<(Text, Text)> {
  pairs.map(((a, b)) => (copy names[a % names.size], copy names[b % names.size]))
}

test "every row is read, whatever its names" (pairs: List<(u8, u8)>) {
  expect read_cables(as_csv(named_by(pairs))) == named_by(pairs)
  expect read_customer_facing(names.join("\n")) == names
}

// All that the program writes is worked out from the hall alone.
test "rows in any order, each either way round, make the same hall" (
  pairs: List<(u8, u8)>,
  seed: u32,
) {
  cables = named_by(pairs)
  var rng = random.new(seed), customers = copy names
  var mixed = cables.map(((a, b)) => if rng.below(2) == 0 { (a, b) } else { (b, a) })
  rng.shuffle(edit mixed)
  rng.shuffle(edit customers)
  expect Hall(read_cables(as_csv(mixed)), customers) == Hall(cables, names)
}

test "ignored columns may have the same name" {
  expect read_cables("from,port,to,port\na,1,b,2\n") == [("a", "b")]
}

const other_columns: List<Text> = ["port", "Port", " port ", "", "from port", "note"]

test "other columns change nothing, whatever they're called and wherever they are" (
  pairs: List<(u8, u8)>,
  columns: List<(u8, u8)>,
) {
  var rows: List<List<Text>> = [["from", "to"]]
  for (a, b) in named_by(pairs) { rows.push([a, b]) }
  for (where_at, which) in columns {
    for at, edit row in rows {
      choices = if at == 0 { other_columns } else { names }
      row.insert(where_at % (row.size + 1), choices[(which + at) % choices.size])
    }
  }

  text = rows.map(row => row.map(value => cell(value)).join(",")).join("\n")
  expect read_cables(text) == named_by(pairs)
}

test "a header that has from or to twice is refused, and so is a row of another length" {
  text = each("from,to,From\na,b,c", "to,from, to\na,b,c", "from,to\na,b,c", "from,to,x\na,b")
  expect read_cables(text) fails Invalid { .. }
}

test "a name is the same with an invisible character, or with its accent written apart" {
  expect read_cables("from,to\nspine1\u{200b},e\u{301}1\n") == [("spine1", "é1")]
  expect read_customer_facing("\u{feff}a\n\u{feff}b\n\u{feff}\n") == ["a", "b"]
}

// Characters that take up no room, and that editors and web pages leave in text.
const unseen: List<Text> = [
  "\u{ad}",
  "\u{200b}",
  "\u{200c}",
  "\u{200d}",
  "\u{2060}",
  "\u{fe0f}",
  "\u{feff}",
]

test "no two spellings that only differ invisibly make two switches, in either file" (
  which: u8,
  is_decomposed: Bool,
  insertions: List<(u8, u8)>,
) {
  name = names[which % names.size]
  spelled: Text = if is_decomposed { unicode.nfd(name) } else { name }
  var parts = spelled.char_list().map(char => Text("{char}"))
  for (at, kind) in insertions {
    parts.insert(at % (parts.size + 1), unseen[kind % unseen.size])
  }

  written = parts.join("")
  expect read_cables(as_csv([(written, written)])) == [(name, name)]
  expect read_customer_facing(written) == [name]
}

test "a name with nothing visible, or with a mark that turns the line around, is refused" {
  expect read_cables(as_csv([("a", each("\u{200b}", "b\u{202e}"))])) fails Invalid { .. }
}
