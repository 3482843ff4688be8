// The stopping rule. Every round halves the gap between honest values, so the number of rounds is
// worked out beforehand, from the widest gap that they could start with. Nothing that a node hears
// goes into it, so no liar can make a node stop early or go on forever.
import ./ballot { ClusterSize }
import ./reading { Amount, max_reading }

// It can't be zero, since no rules can promise exact agreement over a network like this one.
pub type Tolerance = Amount where it > 0

// The most that two honest readings may differ by.
pub type Span = Amount where it >= 0

// The pump is set in whole multiples of this, counted from zero.
pub type Step = Amount where it > 0

pub const widest_span: Span = max_reading * 2

// The widest that a gap can be, in millionths, after it's been halved so many times.
pub spec fn halved(gap: Int, times: Int) -> Int {
  if times <= 0 { gap } else { (halved(gap, times - 1) + 1) / 2 }
}

// What every node is told before it starts.
pub type Plan {
  pub readonly size: ClusterSize,
  pub readonly span: Span,
  pub readonly tolerance: Tolerance,
  pub readonly step: Step?,
  pub readonly rounds: Size,
}
  claim @rounds >= 1 and halved(@span.units, @rounds) <= @tolerance.units

pub fn Plan.new(size: ClusterSize, span: Span, tolerance: Tolerance, step: Step? = none) -> Plan {
  claim result.size == size and result.span == span and result.tolerance == tolerance
  claim result.step == step
  claim result.rounds < 64

  var rounds = 1, gap = span.units.ceil_div(2)
  while gap > tolerance.units {
    // This is how wide the gap could still be, after the rounds that have been counted.
    invariant rounds >= 1 and gap == halved(span.units, rounds)
    invariant rounds < 64 and gap <= 1 << (63 - rounds)

    gap = gap.ceil_div(2)
    rounds += 1
  }

  Plan { size, span, tolerance, step, rounds }
}
