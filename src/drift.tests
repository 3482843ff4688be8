import ./fault { Fault }
import ./helpers { log_text }
import ./reading { max_reading }

const agreed_on_seven: Verdict = :agreed(Range { low: 7, high: 7 }, Range { low: 7, high: 7 })

// Each node has a letter for each sample, which is x if it's off. `verdicts` has ? for a sample
// that missed its deadline, and ! for one that wasn't run.
fn spells_in(verdicts: Str, nodes: [Str]) -> List<Spell> {
  rows = List.filled_by(verdicts.size, at => {
    nodes.map(marks => if marks[at] == 'x' { "9" } else { "7" }).join(",")
  })

  outcomes = verdicts.bytes.map(mark => Outcome {
    verdict: match mark {
      '?' => :missed_deadline
      '!' => :refused(:wider_than_span)
      else => agreed_on_seven
    },
  })

  find_spells(SampleLog.parse(log_text(rows)), outcomes, 1)
}

test "a reading is off only if it's more than the drift outside the range, whatever its fault" {
  fault = each([none] + Fault.all.map(fault => some(fault)))
  baseline = Range { low: 7, high: 8 }
  expect is_off(Sensor { reading: each(6.499999, 8.500001), fault }, baseline, 0.5)
  expect not is_off(Sensor { reading: each(6.5, 7.5, 8.5), fault }, baseline, 0.5)
}

test "an empty reading is always off, and the widest drift doesn't overflow" {
  top = Range { low: max_reading, high: max_reading }
  expect is_off(none, Range { low: 0, high: 0 }, 9_000_000_000_000)
  expect not is_off(Sensor { reading: -max_reading }, top, 9_000_000_000_000)
  expect is_off(Sensor { reading: -max_reading }, top, 0)
}

test "samples that miss the deadline neither count in a spell nor end it" {
  expect spells_in("?.?.?.?", ["xx.xxxx"]) == [Spell { node: 0, first: 1, last: 5, count: 3 }]
  expect spells_in(".??.", ["xxxx"]) == []
}

test "a sample that isn't run is measured from its middle reading, or its middle two" {
  expect spells_in("!!!", ["xxx", "xxx", "..."]) == [Spell { node: 2, first: 0, last: 2, count: 3 }]
  expect spells_in("!!!", ["xxx", "xxx", "...", "..."]) == []
  expect spells_in("..!..", ["xxxxx"]) == []
}

test "a spell doesn't run on from one node to the next" {
  expect spells_in("....", ["..xx", "xx.."]) == []
}

// Tries every stretch of three or more of the samples that count. `off` has an item for each.
fn stretches(node: NodeId, counted: [Size], off: [Bool]) -> List<Spell> {
  var found = List<Spell>()
  for from in 0..off.size {
    for to in from + 2..off.size {
      is_whole = off.get(from - 1) != true and off.get(to + 1) != true
      if is_whole and not off[from..to + 1].has(false) {
        found.push(Spell { node, first: counted[from], last: counted[to], count: to - from + 1 })
      }
    }
  }

  found
}

type Level = Int where 4 <= it <= 10

// A verdict for a test to draw, without the ranges that a real one has.
table Ending      | verdict: Verdict {
  agreed          | agreed_on_seven
  missed_deadline | :missed_deadline
  too_many_faulty | :refused(:too_many_faulty)
  wider_than_span | :refused(:wider_than_span)
}

// Whether most of the readings are more than 1 above this one, or most are more than 1 below.
fn is_outvoted(level: Level, cells: [Level?]) -> Bool {
  readings = cells.filter_map(cell => cell)
  [1, -1].any(side => 2 * readings.count(other => side * (other - level) > 1) > readings.size)
}

test "the spells are just the stretches that the rule describes, whatever came of the samples" (
  samples: [(Ending, [Level?; 5]); 14],
) {
  rows = samples.map(((_, cells)) => {
    cells.map(cell => cell.map(level => "{level}") else "").join(",")
  })

  outcomes = samples.map(((ending, _)) => Outcome { verdict: ending.verdict })
  counted = List<Size>
    .filled_by(samples.size, at => at)
    .filter(at => outcomes[at].verdict is not :missed_deadline)

  var expected = List<Spell>()
  for node in 0..5 {
    off = counted.map(at => {
      (_, cells) = samples[at]
      level = cells[node] else return true
      if outcomes[at].is_agreed() { (level - 7).abs() > 1 } else { is_outvoted(level, cells) }
    })

    expected += stretches(node, counted, off)
  }

  expect find_spells(SampleLog.parse(log_text(rows)), outcomes, 1) == expected
}
