// Finds the sensors to inspect: those that keep reading far from their samples' baselines.
//
// A sample's baseline is the range that it agreed on, before rounding. One that isn't run has no
// such range, so the middle of its readings stands in. One that missed the deadline isn't judged.
part proofs/middle

import ./ballot { NodeId }
import ./log_run { Outcome }
import ./reading { Amount, Range, Reading, trim }
import ./sample_log { Sample, SampleLog }
import ./sensor { Sensor }
import ./verdict { Verdict }

// How far outside its sample's baseline a reading may be.
pub type Drift = Amount where it >= 0

const shortest_spell = 3

// A node was off in `count` samples running, leaving out any that missed the deadline. `first` and
// `last` are positions in the log.
pub data Spell { node: NodeId, first: Size, last: Size, count: Int }

fn is_off(cell: Sensor?, baseline: Range, drift: Drift) -> Bool {
  claim result
    == (cell is not some(sensor)
      or sensor.reading.units < baseline.low.units - drift.units
      or sensor.reading.units > baseline.high.units + drift.units)

  sensor = cell else return true
  baseline.low - sensor.reading > drift or sensor.reading - baseline.high > drift
}

// Whether most of the readings are more than the drift below this one, or most are that far above.
spec fn stands_apart(reading: Reading, readings: [Reading], drift: Drift) -> Bool {
  2 * readings.count(other => reading - other > drift) > readings.size
    or 2 * readings.count(other => other - reading > drift) > readings.size
}

spec fn is_off_in(sample: Sample, cell: Sensor?, verdict: Verdict, drift: Drift) -> Bool {
  if verdict is :agreed(_, unrounded) { return is_off(cell, unrounded, drift) }
  cell is not some(sensor) or stands_apart(sensor.reading, sample.readings(), drift)
}

// The middle reading, or the range between the middle two. Returns none if there are no readings.
fn middle_of(readings: [Reading]) -> Range? {
  claim (result is none) == readings.is_empty()
  claim if result is some(middle) { is_middle(middle, readings) }

  if readings.is_empty() { return none }

  // Dropping this many from each end leaves one reading of an odd number, and two of an even one.
  trim(readings, (readings.size - 1) / 2)
}

// Returns none if every cell is empty.
fn baseline_of(sample: Sample, verdict: Verdict) -> Range? {
  proved require verdict is not :missed_deadline

  if verdict is :agreed(_, unrounded) { unrounded } else { middle_of(sample.readings()) }
}

// Says of each node whether it's off in this sample, or returns none if the sample isn't judged.
fn nodes_off(sample: Sample, verdict: Verdict, drift: Drift) -> List<Bool>? {
  claim (result is none) == (verdict is :missed_deadline)
  claim if result is some(off) {
    off.size == sample.cells.size
      and every node, cell in sample.cells { off[node] == is_off_in(sample, cell, verdict, drift) }
  }

  if verdict is :missed_deadline { return none }
  baseline = baseline_of(sample, verdict)
  proof far_from_middle_stands_apart(sample.readings(), baseline, drift)
  sample.cells.map(cell => baseline is not some(range) or is_off(cell, range, drift))
}

// Whether the spell has its node off in each of its samples, and counts them. One that missed the
// deadline is left out, and can't start or end it.
spec fn Spell.is_borne_out(self, log: SampleLog, outcomes: [Outcome], drift: Drift) -> Bool {
  @node < log.names.size
    and @first <= @last < outcomes.size
    and outcomes.size == log.samples.size
    and not outcomes[@first].missed_deadline()
    and not outcomes[@last].missed_deadline()
    and @count == outcomes[@first..@last + 1].count(outcome => not outcome.missed_deadline())
    and every at in @first..@last + 1 {
      outcomes[at].missed_deadline()
        or is_off_in(log.samples[at], log.samples[at].cells[@node], outcomes[at].verdict, drift)
    }
}

// Returns each whole spell, in order of node, and then of time.
pub fn find_spells(log: SampleLog, outcomes: [Outcome], drift: Drift) -> List<Spell> {
  require outcomes.size == log.samples.size

  // No sensor is blamed without cause.
  claim every spell in result {
    spell.count >= 3 and spell.is_borne_out(log, outcomes, drift)
  }

  off = List.filled_by(outcomes.size, at => nodes_off(log.samples[at], outcomes[at].verdict, drift))
  var spells = List<Spell>()
  for node in 0..log.names.size {
    var was_off = false
    for at in 0..outcomes.size {
      invariant every spell in spells { spell.is_borne_out(log, outcomes, drift) }
      invariant if was_off {
        spells.last() is some(open)
          and open.node == node
          and open.last < at
          and every passed in open.last + 1..at { outcomes[passed].missed_deadline() }
      }

      judged = off[at] else continue
      is_now_off = judged[node]
      if is_now_off and was_off {
        edit spell = spells[spells.size - 1]
        spell.last = at
        spell.count += 1
      } else if is_now_off {
        spells.push(Spell { node, first: at, last: at, count: 1 })
      }

      was_off = is_now_off
    }
  }

  spells.filter(spell => spell.count >= shortest_spell)
}
