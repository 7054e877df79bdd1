// A simulated network that loses, delays and repeats messages. Its time is counted in rounds.
import random
import ./device { Batch, Request }
import ./documents { DeviceId }

pub type Percent = Int where 0 <= it <= 100

pub fn happens(edit rng: random.Rng, chance: Percent) -> Bool { rng.below(100) < chance }

pub type Body = request(Request) | batch(Batch)
pub data Message { from: DeviceId, to: DeviceId, body: Body }

// The chance of each fault, for each message.
pub data Faults { loss: Percent = 0, delays: Percent = 0, repeats: Percent = 0 }

pub data Traffic { sent: Int = 0, lost: Int = 0, delayed: Int = 0, repeated: Int = 0 }

const max_delay_rounds = 12

pub type Network {
  pub faults: Faults,
  pub readonly traffic: Traffic = Traffic {},
  rng: random.Rng,
  // The first queue is due now, the second in the next round, and so on.
  queues: List<Deque<Message>> = List.filled(max_delay_rounds + 1, Deque<Message>()),
}

pub fn Network.new(faults: Faults, rng: random.Rng) -> Network { Network { faults, rng } }

pub fn Network.send(edit self, take message: Message) {
  @traffic.sent += 1
  if happens(edit @rng, @faults.loss) {
    @traffic.lost += 1
    return
  }

  if happens(edit @rng, @faults.repeats) {
    @traffic.repeated += 1
    @queues[@rng.between(0, max_delay_rounds)].push_back(message)
  }

  var delay = 0
  if happens(edit @rng, @faults.delays) {
    @traffic.delayed += 1
    delay = @rng.between(1, max_delay_rounds)
  }

  @queues[delay].push_back(message)
}

// Takes the next message that's due in this round.
pub fn Network.next_due(edit self) -> Message? { @queues[0].pop_front() }

// Call this once nothing more is due.
pub fn Network.next_round(edit self) {
  require @queues[0].is_empty()

  @queues.push(@queues.remove(0))
}

pub fn Network.is_empty(self) -> Bool { @queues.all(queue => queue.is_empty()) }
