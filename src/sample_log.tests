import ./fault { Fault }
import ./helpers { cell_text }

test "blank lines, Windows line endings and spaces around cells are ignored" {
  log = SampleLog.parse(
    "\u{feff}\r\n Sampled at, in let ,\tb\r\n\r\n6 Jan 08:00 , 7.1 ,  \r\n  \r\nx,-2:stuck,3"
  )
  expect log.names == ["in let", "b"]
  expect log.samples == [
    Sample { label: "6 Jan 08:00", cells: [Sensor { reading: 7.1 }, none] },
    Sample { label: "x", cells: [Sensor { reading: -2, fault: :stuck }, Sensor { reading: 3 }] },
  ]
}

test "the title may be empty or a node's name, labels may repeat, and quotes are just text" {
  log = SampleLog.parse("{each("", "a")},a,A,\"b\"\n1,7,7,7\n1,,,\n")
  expect log.names == ["a", "A", "\"b\""]
  expect log.samples.map(sample => sample.label) == ["1", "1"]
}

test "an empty reading is a dead node" {
  sensors = SampleLog.parse("t,A,B,C\n1,7,,8:babble").samples[0].sensors()
  expect sensors.map(sensor => sensor.fault) == [none, :dead, :babble]
}

fn refusal(contents: [u8]) -> Text {
  _ = SampleLog.parse(contents) catch mistake { return mistake.message }
  "accepted"
}

test refusal {
  ""                          => "the log has no samples"
  " \n\r\n"                   => "the log has no samples"
  "t,A,B\n\n"                 => "the log has no samples"
  "t\n1\n"                    => "line 1: the log has no nodes"
  "\n\nt,A, ,B\n1,7,7,7"      => "line 3: a node's name is empty"
  "t,A,B,\n1,7,7,7"           => "line 1: a node's name is empty"
  "t,A,B, A\n"                => "line 1: two nodes are named \"A\""
  "t,A,B\n ,7,7"              => "line 2: the sample's label is empty"
  "t,A,B\n1,7,7\n,,"          => "line 3: the sample's label is empty"
  "t,A,B\n1"                  => "line 2: a sample needs 3 cells, and this has 1"
  "t,A,B\r\n\r\n1,7,7,\r\n"   => "line 3: a sample needs 3 cells, and this has 4"
  "t,A,B\n1,7,7\n\n2,7\n3,x," => "line 4: a sample needs 3 cells, and this has 2"
}

test "names are only taken for readings if they all are, and one has a decimal point" {
  expect refusal("t,{each("1,2", "-1,2:dead", "1.1,B", "1.1,1.2:sly", "1.1,1.2.3")}\nnow,7,7")
    == "accepted"
  expect refusal("t,{each("7.0,8", "7,-8.5:stuck", "7.1,7.1")}\nnow,7,7")
    == "line 1: this has readings where the nodes' names should be"
}

test "a line only repeats the names if every cell is written the same" {
  expect refusal("t,1,2\n{each("now,1,2", "T,1,2", "t,2,1", "t,1,2.0")}") == "accepted"
  expect refusal("t,A,B\nt,A,B\nnow,7,7") == "line 2: this repeats the line of names"
}

test "a bad reading or fault is refused as on the command line, with its line" {
  word = each("x", "7.0000001", "7 1", "7:sly", "7:", "7 :stuck", ":stuck", ":dead")
  _ = parse_sensor(word) catch mistake {
    expect refusal("t,A,B\n\n1,7,{word}\n2,7\n") == "line 3: {mistake.message}"
    return
  }

  expect false
}

test "a line that isn't UTF-8 is named, unless an earlier one is bad" {
  latin_1: [u8; 1] = [0xe9]
  expect refusal(concat(["t,A\n1,7\n", latin_1, ",7\n"])) == "line 3: the text isn't UTF-8"
  expect refusal(concat(["t,A\n,7\n", latin_1, ",7\n"])) == "line 2: the sample's label is empty"
}

test "a line's number has no commas" {
  expect refusal("t,A{"\n".repeat(1234)},7") == "line 1235: the sample's label is empty"
}

type Width = Int where 1 <= it <= 4

test "no sample passes for the names, unless it's all whole numbers" (
  cells: [(Reading, Fault?)?; 4],
  width: Width,
) {
  words =
    cells[..width].map(cell => cell.map(((reading, fault)) => cell_text(reading, fault)) else "")
  line = "08:00,{words.join(",")}"
  if line.has('.') {
    expect refusal("\n{line}\n08:05{",7".repeat(width)}\n").starts_with("line 2: ")
  }
}

// How one program or another saves a line.
data Style { has_byte_order_mark: Bool, is_padded: Bool, is_windows: Bool }

fn Style.first_line(self, cells: [Text]) -> Text {
  (if @has_byte_order_mark { "\u{feff}" } else { "" })
    + cells.map(cell => if @is_padded { " {cell} " } else { cell }).join(",")
    + if @is_windows { "\r\n" } else { "\n" }
}

test "a log is refused where a second is joined to it, however each was saved" (
  styles: [Style; 2],
  first_name: i8,
  fault: Fault?,
  width: Width,
) {
  var cells: List<Text> = ["time"]
  for node in 0..width {
    cells.push(cell_text(Reading(Int(first_name) + node), fault))
  }

  logs = styles.map(style => style.first_line(cells) + "08:00{",7.1".repeat(width)}\n")
  expect logs.all(log => refusal(log) == "accepted")
  expect refusal(logs.join("")).starts_with("line 3: ")
}
