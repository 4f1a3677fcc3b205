// A simulated network that loses, repeats, delays and reorders messages.
import random
import ./protocol { Tick }

pub type Percent = Int where 0 <= it <= 100

pub data Quality {
  loss: Percent = 0,
  duplicate: Percent = 0,
  late: Percent = 0,
  delay: Int = 1,  // the most ticks that a message takes, unless it's late
} where delay >= 1

// A late message takes up to this many times as long, so that it can outlive its launch.
const lateness = 50

pub type Network<M> { quality: Quality, rng: random.Rng, pub readonly due: Map<Tick, List<M>> }

pub fn Network.new<M>(quality: Quality, take rng: random.Rng) -> Network<M> {
  Network { quality, rng, due: Map() }
}

pub fn Network.send<M: Copy>(edit self, message: M, now: Tick) {
  from message

  if @happens(@quality.loss) { return }

  copies = if @happens(@quality.duplicate) { 2 } else { 1 }
  for _ in 0..copies {
    longest = if @happens(@quality.late) { @quality.delay * lateness } else { @quality.delay }
    arrival = now + @rng.between(1, longest)
    @due.get_or_insert(arrival, []).push(message)
  }
}

pub fn Network.deliver(edit self, now: Tick) -> List<M> { @due.swap_remove(now) else [] }

fn Network.happens(edit self, chance: Percent) -> Bool { @rng.below(100) < chance }
