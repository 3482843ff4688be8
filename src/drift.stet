// Finds the sensors to inspect: those that keep reading outside what the cluster agreed on.
import ./ballot { NodeId }
import ./log_run { Outcome }
import ./reading { Amount, Range }
import ./sample_log { SampleLog }
import ./station { Sensor }

// How far outside the agreed range, before rounding, a reading may be.
pub type Drift = Amount where it >= 0

const shortest_spell = 3

// A node was off in `count` agreed samples running. `first` and `last` are positions in the log.
pub data Spell { node: NodeId, first: Size, last: Size, count: Int }

fn is_off(cell: Sensor?, agreed: Range, drift: Drift) -> Bool {
  claim result
    == (cell is not some(sensor)
      or sensor.reading.units < agreed.low.units - drift.units
      or sensor.reading.units > agreed.high.units + drift.units)

  sensor = cell else return true
  agreed.low - sensor.reading > drift or sensor.reading - agreed.high > drift
}

// Whether the spell starts and ends with an agreed sample, counts the agreed ones, and has its node
// off in each of them.
spec fn Spell.is_borne_out(self, log: SampleLog, outcomes: [Outcome], drift: Drift) -> Bool {
  @node < log.names.size
    and @first <= @last < outcomes.size
    and outcomes.size == log.samples.size
    and outcomes[@first].is_agreed()
    and outcomes[@last].is_agreed()
    and @count == outcomes[@first..@last + 1].count(outcome => outcome.is_agreed())
    and every at in @first..@last + 1 {
      if outcomes[at].verdict is :agreed(_, unrounded) {
        is_off(log.samples[at].cells[@node], unrounded, drift)
      }
    }
}

// Returns each whole spell, in order of node, and then of time.
pub fn find_spells(log: SampleLog, outcomes: [Outcome], drift: Drift) -> List<Spell> {
  require outcomes.size == log.samples.size

  // No sensor is blamed without cause.
  claim every spell in result {
    spell.count >= 3 and spell.is_borne_out(log, outcomes, drift)
  }

  var spells = List<Spell>()
  for node in 0..log.names.size {
    var was_off = false
    for at, sample in log.samples {
      invariant every spell in spells { spell.is_borne_out(log, outcomes, drift) }
      invariant if was_off {
        spells.last() is some(open)
          and open.node == node
          and open.last < at
          and every passed in open.last + 1..at { not outcomes[passed].is_agreed() }
      }

      :agreed(_, unrounded) = outcomes[at].verdict else continue
      is_now_off = is_off(sample.cells[node], unrounded, drift)
      if is_now_off and was_off {
        edit spell = spells[spells.size - 1]
        spell.last = at
        spell.count += 1
      } else if is_now_off {
        spells.push(Spell { node, first: at, last: at, count: 1 })
      }

      was_off = is_now_off
    }
  }

  spells.filter(spell => spell.count >= shortest_spell)
}
