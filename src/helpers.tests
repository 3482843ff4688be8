// What the tests of several modules share.
import ./fault { Fault }
import ./network { Conditions }
import ./reading { Amount, Reading, shown }

pub type Ph = Reading where 0 <= it <= 14
pub type Loss = Int where 0 <= it <= 80
pub type ShortDelay = Int where 1 <= it <= 12

pub const rough = Conditions { loss: 30, repeat: 20, max_delay: 5 }

// A sensor as an engineer writes it, such as "9.5:stuck".
pub fn cell_text(reading: Amount, fault: Fault? = none) -> Text {
  if fault is some(lie) { "{shown(reading)}:{lie.word}" } else { shown(reading) }
}

// A log with a sample for each row of cells, such as "7,7,,9:stuck". Its nodes are named N1, N2 and
// so on, and its samples are labeled from 1.
pub fn log_text(rows: [Text]) -> Text {
  names = List.filled_by(rows[0].split(',').count(), id => "N{id + 1}")
  var text = "time,{names.join(",")}\n"
  for at, row in rows { text.add("{at + 1},{row}\n") }
  text
}
