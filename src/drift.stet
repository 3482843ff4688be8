// Finds the sensors to inspect: those that keep reading outside what the cluster agreed on.
import ./ballot { NodeId }
import ./log_run { Outcome }
import ./reading { Amount, Range }
import ./sample_log { SampleLog }
import ./station { Sensor }

// How far outside the agreed range a reading may be.
pub type Drift = Amount where it >= 0

const shortest_spell = 3

// A node was off in `count` agreed samples running. `first` and `last` are positions in the log.
pub data Spell { node: NodeId, first: Size, last: Size, count: Int }

fn is_off(cell: Sensor?, agreed: Range, drift: Drift) -> Bool {
  sensor = cell else return true
  agreed.low - sensor.reading > drift or sensor.reading - agreed.high > drift
}

// Returns each whole spell, in order of node, and then of time.
pub fn find_spells(log: SampleLog, outcomes: [Outcome], drift: Drift) -> List<Spell> {
  require outcomes.size == log.samples.size

  var spells = List<Spell>()
  for node in 0..log.names.size {
    var was_off = false
    for at, sample in log.samples {
      :agreed(range) = outcomes[at].verdict else continue
      is_now_off = is_off(sample.cells[node], range, drift)
      if is_now_off and was_off {
        edit spell = spells[spells.size - 1]
        spell.last = at
        spell.count += 1
      } else if is_now_off {
        spells.push(Spell { node, first: at, last: at, count: 1 })
      }

      was_off = is_now_off
    }
  }

  spells.filter(spell => spell.count >= shortest_spell)
}
