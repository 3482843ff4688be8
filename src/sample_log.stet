// Reads a log of samples. It's comma-separated, with no quoting:
//
//     time,A,B,C,D
//     08:00,7.1,,7.3,9:stuck
import unicode
import ./ballot { max_nodes }
import ./input { Mistake, check_node_count, parse_sensor }
import ./reading { Reading }
import ./sensor { Sensor }

// There's a cell for each node, which is none if it was left empty.
pub data Sample { label: Text, cells: List<Sensor?> }

pub type SampleLog { pub readonly names: List<Text>, pub readonly samples: List<Sample> }
  claim 0 < @names.size <= max_nodes and @samples.size > 0
  claim every sample in @samples { sample.cells.size == @names.size }

// An empty cell is a dead node. That never says anything, so no node hears the reading it's given.
pub fn Sample.sensors(self) -> List<Sensor> {
  claim result.size == @cells.size
  claim every id, cell in @cells {
    if cell is some(sensor) { result[id] == sensor } else { result[id].fault == :dead }
  }

  @cells.map(cell => cell else Sensor { reading: 0, fault: :dead })
}

// The readings that were given, faulty ones included.
pub fn Sample.readings(self) -> List<Reading> {
  claim every value: Reading {
    result.count(reading => reading == value)
      == @cells.count(cell => cell is some(sensor) and sensor.reading == value)
  }

  @cells.filter_map(cell => cell?.reading)
}

// Fails with the first bad line.
pub fn SampleLog.parse(contents: [u8]) -> SampleLog {
  no_samples = Mistake { message: "the log has no samples" }
  lines = nonblank_lines(contents)
  first = lines.first() else fail no_samples
  header = parse_header(first) catch mistake { fail first.locate(mistake) }
  samples = lines[1..].map(line => {
    parse_sample(line, header) catch mistake { fail line.locate(mistake) }
  })

  if samples.is_empty() { fail no_samples }
  SampleLog { names: header.names, samples }
}

// The text is none if it isn't UTF-8. That's only reported when the line's turn comes, since an
// earlier line may be bad too.
data Line { number: Int, text: Str? }

fn nonblank_lines(contents: [u8]) -> List<Line> {
  var lines = List<Line>(), number = 0
  for bytes in contents.split('\n') {
    number += 1
    text = bytes.utf8()
    if text is some(decoded) and decoded.is_blank() { continue }
    lines.push(Line { number, text })
  }

  lines
}

fn Line.locate(self, mistake: Mistake) -> Mistake {
  Mistake { message: "line {@number}: {mistake.message}" }
}

// Returns the first cell, and then the nodes' cells. Trimming also drops a Windows line's CR.
fn Line.cells(self) -> (Str, List<Str>) {
  text = @text else fail Mistake { message: "the text isn't UTF-8" }
  (first, rest) = text.cut(',')
  cells = rest else return (unicode.trim(first), [])
  (unicode.trim(first), cells.split(',').map(cell => unicode.trim(cell)))
}

// The log's first line.
data Header { title: Text, names: List<Text> }

fn parse_header(line: Line) -> Header {
  (first, cells) = line.cells()
  Header { title: as_title(first), names: parse_names(cells) }
}

fn Header.is_repeated_by(self, first: Str, cells: [Str]) -> Bool {
  as_title(first) == @title and cells.map(cell => copy cell) == @names
}

// Of two logs that were joined together, only one may have begun with a byte-order mark.
fn as_title(cell: Str) -> Str { unicode.trim(cell.trim_prefix("\u{feff}")) }

fn parse_names(cells: [Str]) -> List<Text> {
  if cells.is_empty() { fail Mistake { message: "the log has no nodes" } }
  check_node_count(cells.size)

  // Nodes may be named by whole numbers.
  if cells.all(cell => is_sensor(cell)) and cells.any(cell => cell.has('.')) {
    fail Mistake { message: "this has readings where the nodes' names should be" }
  }

  var names = List<Text>()
  for name in cells {
    if name.is_empty() { fail Mistake { message: "a node's name is empty" } }
    if names.has(name) { fail Mistake { message: "two nodes are named \"{name}\"" } }
    names.push(name)
  }

  names
}

fn is_sensor(word: Str) -> Bool {
  _ = parse_sensor(word) catch _ { return false }
  true
}

fn parse_sample(line: Line, header: Header) -> Sample {
  (label, words) = line.cells()
  if header.is_repeated_by(label, words) {
    fail Mistake { message: "this repeats the line of names" }
  }

  if words.size != header.names.size {
    fail Mistake {
      message: "a sample needs {(header.names.size + 1).with_commas()} cells, "
        + "and this has {(words.size + 1).with_commas()}",
    }
  }

  if label.is_empty() { fail Mistake { message: "the sample's label is empty" } }
  Sample { label, cells: words.map(word => parse_cell(word)) }
}

fn parse_cell(word: Str) -> Sensor? {
  if word.is_empty() { none } else { parse_sensor(word) }
}
