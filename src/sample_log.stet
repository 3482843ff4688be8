// Reads a log of samples. It's comma-separated, with no quoting:
//
//     time,A,B,C,D
//     08:00,7.1,,7.3,9:stuck
import unicode
import ./ballot { max_nodes }
import ./input { Mistake, check_node_count, parse_sensor }
import ./reading { Reading }
import ./sensor { Sensor }

// There's a cell for each node, which is none if it was left empty.
pub data Sample { label: Text, cells: List<Sensor?> }

pub type SampleLog { pub readonly names: List<Text>, pub readonly samples: List<Sample> }
  claim 0 < @names.size <= max_nodes and @samples.size > 0
  claim every sample in @samples { sample.cells.size == @names.size }

// An empty cell is a dead node. That never says anything, so no node hears the reading it's given.
pub fn Sample.sensors(self) -> List<Sensor> {
  claim result.size == @cells.size
  claim every id, cell in @cells {
    if cell is some(sensor) { result[id] == sensor } else { result[id].fault == :dead }
  }

  @cells.map(cell => cell else Sensor { reading: 0, fault: :dead })
}

// The readings that were given, faulty ones included.
pub fn Sample.readings(self) -> List<Reading> {
  claim every value: Reading {
    result.count(reading => reading == value)
      == @cells.count(cell => cell is some(sensor) and sensor.reading == value)
  }

  @cells.filter_map(cell => cell?.reading)
}

pub fn SampleLog.parse(contents: [u8]) -> SampleLog {
  var title = "", names = List<Text>(), samples = List<Sample>()
  for index, bytes in contents.split('\n').list() {
    {
      line = bytes.utf8() else fail Mistake { message: "the text isn't UTF-8" }
      if line.is_blank() { continue }
      (first, cells) = split_cells(line)
      if names.is_empty() {
        title = as_title(first)
        names = parse_names(cells)
      } else if as_title(first) == title and cells.map(cell => copy cell) == names {
        fail Mistake { message: "this repeats the line of names" }
      } else {
        samples.push(parse_sample(first, cells, names.size))
      }
    } catch mistake {
      fail Mistake { message: "line {index + 1}: {mistake.message}" }
    }
  }

  if samples.is_empty() { fail Mistake { message: "the log has no samples" } }
  SampleLog { names, samples }
}

// Returns a line's first cell, and then the nodes' cells. Trimming also drops a Windows line's CR.
fn split_cells(line: Str) -> (Str, List<Str>) {
  (first, rest) = line.cut(',')
  cells = rest else return (unicode.trim(first), [])
  (unicode.trim(first), cells.split(',').map(cell => unicode.trim(cell)))
}

// Of two logs that were joined together, only one may have begun with a byte-order mark.
fn as_title(cell: Str) -> Str { unicode.trim(cell.trim_prefix("\u{feff}")) }

fn parse_names(cells: [Str]) -> List<Text> {
  if cells.is_empty() { fail Mistake { message: "the log has no nodes" } }
  check_node_count(cells.size)

  // Nodes may be named by whole numbers.
  if cells.all(cell => is_sensor(cell)) and cells.any(cell => cell.has('.')) {
    fail Mistake { message: "this has readings where the nodes' names should be" }
  }

  var names = List<Text>()
  for name in cells {
    if name.is_empty() { fail Mistake { message: "a node's name is empty" } }
    if names.has(name) { fail Mistake { message: "two nodes are named \"{name}\"" } }
    names.push(name)
  }

  names
}

fn is_sensor(word: Str) -> Bool {
  _ = parse_sensor(word) catch _ { return false }
  true
}

fn parse_sample(label: Str, words: [Str], node_count: Size) -> Sample {
  if words.size != node_count {
    fail Mistake {
      message: "a sample needs {(node_count + 1).with_commas()} cells, "
        + "and this has {(words.size + 1).with_commas()}",
    }
  }

  if label.is_empty() { fail Mistake { message: "the sample's label is empty" } }
  Sample { label, cells: words.map(word => parse_cell(word)) }
}

fn parse_cell(word: Str) -> Sensor? {
  if word.is_empty() { none } else { parse_sensor(word) }
}
