// Reads a report as a person would, with none of the program's own types.
import json
import ./samples { Sample }

// What a line names. Here a switch's name is always in quotes, so it can't be taken for the others.
pub type End = Text

pub const another_group: End = "(another group)"

pub fn switch_end(name: Str) -> End { json.quote(name) }

// An absent switch goes by the pattern's name for it.
fn absent_end(name: Str) -> End { "[{json.quote(name)}]" }

pub fn is_absent(end: End) -> Bool { end.starts_with("[") }

// One cable, with its ends in order.
pub type Line = (End, End)

pub fn line_between(a: End, b: End) -> Line {
  if a <= b { (a, b) } else { (b, a) }
}

fn is_open(line: Line) -> Bool { line.0 == another_group or line.1 == another_group }

pub fn lines_of(sample: Sample) -> List<Line> {
  sample.cables.map(((a, b)) => line_between(switch_end(a), switch_end(b))).sorted()
}

// `planned` is the cables of the group's stack, or else of the pattern, in the group's own names.
pub data Group {
  name: Text,
  places: List<End>,
  planned: List<Line>,
  missing: List<Line> = [],
  extra: List<Line> = [],
  // The position of the pattern that an exception is listed against.
  pattern: Int = 0,
}

pub data Reading {
  references: List<Text> = [],
  // Each pattern's copies, or the groups of each variant.
  stacks: List<List<Group>> = [],
  exceptions: List<Group> = [],
  between: List<Line> = [],
  outside: List<Line> = [],
  ignored: List<Line> = [],
  // Every switch that's in a group.
  grouped: Set<End> = Set(),
}

pub fn read_report(report: Str) -> Reading {
  var reading = Reading {}
  for line in report.cut_text("\n\n").0.lines() {
    if line.strip_prefix("Reference: ") is some(groups) {
      reading.references = groups.split_text(", ").map(group => Text(group))
    }
  }

  // The exceptions are printed first, but can't be read without the pattern.
  for section in reverse report.split_text("\n\n").list()[1..] {
    rows = section.lines()[1..].map(line => words_in(line))
    match section.lines()[0].cut(':').0.words().list() {
      ["Pattern"] | ["Pattern", _] | ["Variant", _] => reading.stacks.insert(0, read_stack(rows))
      ["Exception"] => {
        expect reading.stacks.size == 1
        reading.exceptions.insert(0, read_exception(rows, reading.stacks[0][0]))
      }
      ["Exception", "to", "pattern", number] => {
        pattern = (number.to_int() else panic("a pattern has a number")) - 1
        exception = read_exception(rows, reading.stacks[pattern][0])
        reading.exceptions.insert(0, Group { ..exception, pattern })
      }
      ["Cables", "between", "groups"] => reading.between = rows.flat_map(row => read_cables(row))
      ["Cables", "outside", ..] => reading.outside = rows.flat_map(row => read_cables(row))
      ["Cables", "of", "ignored", "switches"] =>
        reading.ignored = rows.flat_map(row => read_cables(row))
      ["Switches", "in", "no", "group"] => {}
      else => panic("the section is unknown")
    }
  }

  places = reading.groups().flat_map(group => group.places.filter(end => not is_absent(end)))
  reading.grouped = Set.of(places)
  expect reading.grouped.size == places.size
  reading
}

fn read_stack(rows: [List<Text>]) -> List<Group> {
  members = rows.filter(row => row[1] != "--").map(row => read_group(row))
  planned = rows[members.size..].flat_map(row => read_cables(row))
  front = Group { ..members[0], planned }
  members.map(member => Group { ..member, planned: front.planned_for(member) })
}

fn read_exception(rows: [List<Text>], pattern: Group) -> Group {
  var group = read_group(rows[0])
  group.planned = pattern.planned_for(group)
  for row in rows[1..] {
    match row[0] {
      "missing" => group.missing += read_cables(row[1..])
      "extra" => group.extra += read_cables(row[1..])
      else => panic("a departure is missing or extra")
    }
  }

  group
}

fn read_group(row: [Text]) -> Group {
  name = "{row[0]} {row[1].trim_suffix(":")}"
  Group { name, places: row[2..].map(word => read_end(word)), planned: [] }
}

// This group's planned cables, with each of its switches replaced by the other's in the same place.
fn Group.planned_for(self, other: Group) -> List<Line> {
  @planned.map(((a, b)) => line_between(@end_for(other, a), @end_for(other, b)))
}

fn Group.end_for(self, other: Group, end: End) -> End {
  if @places.find(end) is some(place) { other.places[place] } else { end }
}

// Reads the words of "a -- b" or "a -- b (x2)".
pub fn read_cables(words: [Text]) -> List<Line> {
  count = match words {
    [_, "--", _] => 1
    [_, "--", _, times] => times.trim_prefix("(x").trim_suffix(")").to_int() else panic("no count")
    else => panic("the line isn't a cable")
  }

  List.filled(count, line_between(read_end(words[0]), read_end(words[2])))
}

pub fn read_end(word: Str) -> End {
  if word == "(another group)" { return another_group }
  if word.starts_with("[") { return absent_end(read_name(word[1..word.size - 1])) }
  switch_end(read_name(word))
}

pub fn read_name(word: Str) -> Text {
  if word == "--" { panic("that's a cable, and not a name") }
  if word.starts_with("\"") {
    json.unquote(word) else panic("the quotes don't match")
  } else {
    word
  }
}

// Splits a line at each kind of space, except within quotes or parentheses.
pub fn words_in(line: Str) -> List<Text> {
  var words = List<Text>(), word = "", closer: Char? = none, is_escaped = false
  for char in line.chars {
    if closer is none and char.is_space() {
      words.push(replace(edit word, ""))
      continue
    }

    word.push_char(char)
    if is_escaped {
      is_escaped = false
    } else if closer is none {
      if char == '"' { closer = '"' } else if char == '(' { closer = ')' }
    } else if char == '\\' {
      is_escaped = true
    } else if closer == char {
      closer = none
    }
  }

  (words + [word]).filter(each_word => not each_word.is_empty())
}

pub fn Reading.groups(self) -> List<Group> { @stacks.flat_map(stack => stack) + @exceptions }

// The cable as this group's wiring has it, where all that's in other groups looks the same.
pub fn Reading.seen_from(self, group: Group, line: Line) -> Line {
  [a, b] = [line.0, line.1].map(end => {
    if not group.places.has(end) and @grouped.has(end) { another_group } else { end }
  }) else panic("a cable has two ends")

  line_between(a, b)
}

pub fn Group.touches(self, line: Line) -> Bool { @places.has(line.0) or @places.has(line.1) }

// Rebuilds the cable list. A cable between groups is taken from the list of those, and the wirings
// at both of its ends have to agree with that.
pub fn Reading.cables(self) -> List<Line> {
  var cables = @between + @outside + @ignored
  for group in @groups() {
    var own = group.planned + group.extra.map(line => @seen_from(group, line))
    for line in group.missing {
      _ = own.remove(own.find(line) else panic("a missing cable isn't in the pattern"))
    }

    leaving = @between.filter(line => group.touches(line)).map(line => @seen_from(group, line))
    expect own.filter(line => is_open(line)).sorted() == leaving.sorted()
    cables += own.filter(line => not is_open(line))
  }

  cables.sorted()
}

// Does what a technician would before touching a cable: counts those that are there. Each repair
// has to make up just the difference from the pattern, and nothing else may differ from it.
pub fn Reading.expect_true_repairs(self, sample: Sample) {
  cables = lines_of(sample)
  for group in @groups() {
    own = cables.filter(cable => group.touches(cable))
    there = tally(own.map(cable => @seen_from(group, cable)))
    planned = tally(group.planned)
    expect tally(group.missing) == surplus(planned, there)
    expect tally(group.extra.map(line => @seen_from(group, line))) == surplus(there, planned)

    // Where an extra cable names a switch of another group, that's the one it leads to.
    expect surplus(tally(group.extra.filter(line => not is_open(line))), tally(own)).is_empty()
  }
}

fn tally(lines: [Line]) -> Map<Line, Int> {
  var counts = Map<Line, Int>()
  for line in lines { counts.increment(line) }
  counts
}

fn surplus(counts: Map<Line, Int>, others: Map<Line, Int>) -> Map<Line, Int> {
  var left = Map<Line, Int>()
  for line, count in counts {
    more = count - (others.get(line) else 0)
    if more > 0 { left[line] = more }
  }

  left
}
