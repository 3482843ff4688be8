// What the tests of several modules share.
import ./fault { Fault }
import ./network { Conditions }
import ./reading { Amount, Reading, shown }
import ./sensor { Sensor }

pub type Ph = Reading where 0 <= it <= 14
pub type Loss = Int where 0 <= it <= 80
pub type ShortDelay = Int where 1 <= it <= 12

pub const rough = Conditions { loss: 30, repeat: 20, max_delay: 5 }

pub fn honest(readings: [Reading]) -> List<Sensor> { readings.map(reading => Sensor { reading }) }

// The spec's three promises, for a tolerance of 0.5, checked from the sensors and their nodes'
// values alone.
pub fn expect_agreement(sensors: [Sensor], by_node: [Reading?]) {
  readings = sensors.filter(sensor => sensor.fault is none).map(sensor => sensor.reading)
  values = by_node.filter_map(value => value)
  expect values.size == readings.size
  for value in values {
    expect readings.any(reading => reading <= value) and readings.any(reading => reading >= value)
    expect values.all(other => value - other <= 0.5)
  }
}

// A sensor as an engineer writes it, such as "9.5:stuck".
pub fn cell_text(reading: Amount, fault: Fault? = none) -> Text {
  if fault is some(lie) { "{shown(reading)}:{lie.word}" } else { shown(reading) }
}

// A log with a sample for each row of cells, such as "7,7,,9:stuck". Its nodes are named N1, N2 and
// so on, and its samples are labeled from 1.
pub fn log_text(rows: [Text]) -> Text {
  names = List.filled_by(rows[0].split(',').count(), id => "N{id + 1}")
  var text = "time,{names.join(",")}\n"
  for at, row in rows { text.add("{at + 1},{row}\n") }
  text
}
