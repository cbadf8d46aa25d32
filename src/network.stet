// A network that delivers messages in any order, and loses or repeats some. It never alters one,
// or misreports its sender.
import random { Rng }

// A message that was always lost would never get through, and one that was always repeated would
// never go away.
pub type Percent = Int where 0 <= it <= 99

pub data Faults { loss: Percent = 0, repeats: Percent = 0 }
pub data Traffic { sent: Int = 0, lost: Int = 0, repeated: Int = 0 }

pub type Network<Message: Copy> {
  faults: Faults,
  pub readonly in_flight: List<Message> = [],
  pub readonly traffic: Traffic = Traffic {},
}

pub fn Network.new(faults: Faults) -> Network<Message> { Network { faults } }

pub fn Network.send(edit self, take message: Message, edit rng: Rng) {
  @traffic.sent += 1
  if rng.below(100) < @faults.loss { @traffic.lost += 1 } else { @in_flight.push(message) }
}

// Returns a message that's in flight, or none if the network is quiet.
pub fn Network.next(edit self, edit rng: Rng) -> Message? {
  if @in_flight.is_empty() { return none }
  at = rng.below(@in_flight.size)
  if rng.below(100) >= @faults.repeats { return @in_flight.swap_remove(at) }
  @traffic.repeated += 1
  @in_flight[at]
}
