// Draws lists of queues, each with budgets at which a plan is about to change. A supply that's
// drawn by itself is seldom near one. There's a generator for each planner.
import ./budget { Share }
import ./card { Amount, Card, Positive, Setting }
import ./model { cheapest, menu_for, schedule_at }
import ./queue { Queue }
import ./samples { SmallCard }

// All that a plan is made from.
pub data Inputs { card: Card, supply: Share, queues: List<Queue> }

// Turns a drawn number into the position of a queue, or none if there's no queue.
pub fn Inputs.pick(self, which: u8) -> Int? {
  if @queues.is_empty() { none } else { Int(which) % @queues.size }
}

pub fn Inputs.with_target(self, at: Int, target_us: Amount) -> Inputs {
  var changed = self
  changed.queues[at].target_us = target_us
  changed
}

type Slack = Int where -1 <= it <= 1
type Level = Int where 0 <= it <= 2
type Asked = Int where 1 <= it <= 12

const idle = Queue { name: "idle", packet_rate: 0, target_us: 0 }

data Rival { packets: u8, spare_us: u8, has_room: Bool, level: Level, asked: Asked? }
type Rivals = List<Rival> where it.size <= 6

// Generates queues that compete to reserve, for plans without --fallback. Most can meet their
// targets, and each budget is within one of what some of them need.
pub data ReservingCase { rivals: Rivals, spare_vectors: Slack, spare_rate: Slack }

pub fn ReservingCase.inputs(self, small: SmallCard) -> Inputs {
  card = small.card()
  Inputs { card, supply: @supply(card), queues: @queues(card) }
}

fn ReservingCase.queues(self, card: Card) -> List<Queue> {
  quickest = schedule_at(card, idle, Setting { holdoff_us: card.min_holdoff_us, batch: 1 })
  List.filled_by(@rivals.size, at => Queue {
    name: "rx{at}",
    packet_rate: Int(@rivals[at].packets) * 10_000,
    target_us: max(quickest.latency_us + Int(@rivals[at].spare_us) % 40 - 1, 0),
    priority: @rivals[at].level * 1000,
    asked_vectors: @rivals[at].asked.map(count => Positive(count)),
  })
}

fn ReservingCase.supply(self, card: Card) -> Share {
  var vectors: Int = @spare_vectors, rate: Int = @spare_rate
  for at, queue in @queues(card) {
    if @rivals[at].has_room and cheapest(card, queue) is some(schedule) {
      vectors += schedule.share.vectors
      rate += schedule.share.rate
    }
  }

  Share { vectors: max(vectors, 0), rate: max(rate, 0) }
}

type Grant = floor | stretched | unstretched
data Claimant { packets: u8, target: u8, level: Level, grant: Grant, asked: Asked? }
type Claimants = List<Claimant> where it.size <= 6

// With --fallback, spare vectors change no setting, and one too few means no plan. So most cases
// have just enough, two in eight have some left over, and only one in eight is short.
const spare_vector_choices = [0, 0, 0, 0, 0, 1, 9, -1]

// Generates queues whose targets may have to be stretched, for plans with --fallback. Some targets
// are 0 or can't be met, and the ceiling is within one of a sum of floors, stretched rates and
// unstretched ones.
pub data FallbackCase { claimants: Claimants, stretch: u8, spare_vectors: u8, spare_rate: Slack }

pub fn FallbackCase.inputs(self, small: SmallCard) -> Inputs {
  card = small.card()
  Inputs { card, supply: @supply(card), queues: @queues(card) }
}

fn FallbackCase.queues(self, card: Card) -> List<Queue> {
  slowest =
    schedule_at(card, idle, Setting { holdoff_us: card.max_holdoff_us, batch: card.max_batch })
  List.filled_by(@claimants.size, at => Queue {
    name: "rx{at}",
    packet_rate: Int(@claimants[at].packets) * 10_000,
    target_us: Int(@claimants[at].target) % (slowest.latency_us + 2),
    priority: @claimants[at].level * 1000,
    asked_vectors: @claimants[at].asked.map(count => Positive(count)),
  })
}

fn FallbackCase.supply(self, card: Card) -> Share {
  var vectors = spare_vector_choices[Int(@spare_vectors) % spare_vector_choices.size]
  var rate: Int = @spare_rate
  for at, queue in @queues(card) {
    menu = menu_for(card, queue)
    vectors += menu.floor().vectors
    rate += match @claimants[at].grant {
      :floor => menu.floor().rate
      :stretched => menu.choice_at(101 + Int(@stretch)).share.rate
      :unstretched => menu.choice_at(100).share.rate
    }
  }

  Share { vectors: max(vectors, 0), rate: max(rate, 0) }
}
