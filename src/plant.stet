// All that's left of one sample when the next starts. It has no nodes and no links, so they can't
// remember or resend anything.
import random
import ./network { Conditions, Envelope, Network }

pub type Plant {
  pub readonly network: Network,
  pub readonly next_sample: Size = 0,
  pub readonly fault_rng: random.Rng,
}
  claim every envelope: Envelope {
    if @network.carries(envelope) { envelope.sample < @next_sample }
  }

pub fn Plant.new(conditions: Conditions, seed: u64) -> Plant {
  claim result.network.conditions == conditions

  Plant { network: Network(conditions, random.stream(seed, 0)), fault_rng: random.stream(seed, 1) }
}

// The plant as this sample leaves it.
pub fn Plant.after(sample: Size, take network: Network, fault_rng: random.Rng) -> Plant {
  proved require every envelope: Envelope {
    if network.carries(envelope) { envelope.sample <= sample }
  }

  claim identical(result.network, old network)

  next_sample = Size.of(sample + 1) else panic("no log has 2^56 samples")
  Plant { network, next_sample, fault_rng }
}
