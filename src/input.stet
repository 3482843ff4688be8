// Reads sensors as an engineer writes them.
import ./ballot { max_nodes }
import ./fault { Fault }
import ./reading { Amount, Reading, max_reading, shown }
import ./sensor { Sensor }

pub data Mistake { message: Text }

pub fn check_node_count(count: Size) {
  claim succeeds == (count <= 100)

  if count > max_nodes {
    fail Mistake {
      message: "there may be at most {max_nodes} nodes, and this has {count.with_commas()}",
    }
  }
}

// Reads a word such as "7.2" or "9.5:stuck".
pub fn parse_sensor(word: Str) -> Sensor {
  (number, suffix) = word.cut(':')
  reading = parse_reading(number) else fail Mistake {
    message: "\"{number}\" isn't a reading, which is a number with at most {Amount.places} decimal "
      + "places, within {shown(max_reading).with_commas()} of zero",
  }

  name = suffix else return Sensor { reading }
  fault = Fault.all.first_where(fault => fault.word == name) else fail Mistake {
    message: "\"{name}\" isn't one of the faults: {Fault.all.map(fault => fault.word).join(", ")}",
  }

  Sensor { reading, fault }
}

fn parse_reading(number: Str) -> Reading? { Reading.of(try Amount.read(number)) }
