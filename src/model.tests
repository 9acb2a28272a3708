// A slow planner that tries every setting, written from README.md and NOTES.md. It calls none of
// the program's functions, so that a slip in one of them can't change both.
import ./budget { Share }
import ./card { Card, Setting }
import ./planner { Outcome, Plan, Queue, Reason, Schedule, Unmet }
import ./samples { all_settings }

fn divide_up(amount: Int, by: Int) -> Int { (amount + by - 1) / by }

fn carried_by_one_vector(card: Card) -> Int {
  if card.packet_ns == 0 { return card.vector_packet_rate }
  min(card.vector_packet_rate, 1_000_000_000 / card.packet_ns)
}

fn schedule_at(card: Card, packet_rate: Int, setting: Setting) -> Schedule {
  Setting { holdoff_us, batch } = setting
  vectors = max(divide_up(packet_rate, carried_by_one_vector(card)), 1)
  latency_us = holdoff_us + card.interrupt_us + divide_up(batch * card.packet_ns, 1000)
  timer_rate = if holdoff_us == 0 {
    packet_rate
  } else {
    min(divide_up(vectors * 1_000_000, holdoff_us), packet_rate)
  }

  rate = timer_rate + divide_up(packet_rate - timer_rate, batch)
  Schedule { setting, latency_us, share: Share { vectors, rate } }
}

// Smaller batches come first, and then shorter holdoffs, which is how ties are settled.
fn all_schedules(card: Card, queue: Queue) -> List<Schedule> {
  all_settings(card).map(setting => schedule_at(card, queue.packet_rate, setting))
}

// Returns the schedule that meets the queue's target with the fewest interrupts.
pub fn cheapest(card: Card, queue: Queue) -> Schedule? {
  meeting = all_schedules(card, queue).filter(schedule => schedule.latency_us <= queue.target_us)
  meeting.sorted_by(schedule => (schedule.share.rate, schedule.latency_us)).first()
}

fn fits(need: Share, room: Share) -> Bool {
  need.vectors <= room.vectors and need.rate <= room.rate
}

fn fastest(card: Card, queue: Queue, room: Share) -> Schedule? {
  fitting = all_schedules(card, queue).filter(schedule => fits(schedule.share, room))
  fitting.sorted_by(schedule => schedule.latency_us).first()
}

fn why_unmet(card: Card, queue: Queue, left: Share) -> Reason {
  need = cheapest(card, queue)?.share else return :too_tight
  if need.rate <= left.rate { return :short(:vectors, need) }
  if need.vectors <= left.vectors { return :short(:rate, need) }
  :short(:both, need)
}

fn priorities_highest_first(queues: [Queue]) -> List<Int> {
  Set.of(queues.map(queue => Int(queue.priority))).keys().sorted().reversed()
}

// Plans the queues one at a time, by priority and then in the order of the list.
pub fn plan_in_order(card: Card, supply: Share, queues: [Queue]) -> Plan {
  var left = supply, granted = Map<Int, Schedule>()
  for priority in priorities_highest_first(queues) {
    for at, queue in queues {
      if queue.priority != priority { continue }
      if cheapest(card, queue) is some(schedule) and fits(schedule.share, left) {
        left.vectors -= schedule.share.vectors
        left.rate -= schedule.share.rate
        granted[at] = schedule
      }
    }
  }

  var outcomes = List<Outcome>()
  for at, queue in queues {
    outcomes.push(
      if granted.get(at) is some(schedule) {
        :planned(schedule)
      } else {
        :unmet(Unmet {
          reason: why_unmet(card, queue, left),
          best: fastest(card, queue, left),
          best_alone: fastest(card, queue, supply),
        })
      }
    )
  }

  Plan { outcomes, supply, left }
}

type Slack = Int where -1 <= it <= 1
type Level = Int where 0 <= it <= 2
data Rival { packets: u8, spare_us: u8, has_room: Bool, level: Level }
type Rivals = List<Rival> where it.size <= 6

// Generates queues that compete. Most can meet their targets, and each budget is within one of what
// some of them need, which a supply that's drawn by itself seldom is.
pub data Contest { rivals: Rivals, spare_vectors: Slack, spare_rate: Slack }

pub fn Contest.queues(self, card: Card) -> List<Queue> {
  quickest = schedule_at(card, 0, Setting { holdoff_us: card.min_holdoff_us, batch: 1 })
  List.filled_by(@rivals.size, at => Queue {
    name: "rx{at}",
    packet_rate: Int(@rivals[at].packets) * 10_000,
    target_us: max(quickest.latency_us + Int(@rivals[at].spare_us) % 40 - 1, 0),
    priority: @rivals[at].level * 1000,
  })
}

pub fn Contest.supply(self, card: Card) -> Share {
  var vectors: Int = @spare_vectors, rate: Int = @spare_rate
  for at, queue in @queues(card) {
    if @rivals[at].has_room and cheapest(card, queue) is some(schedule) {
      vectors += schedule.share.vectors
      rate += schedule.share.rate
    }
  }

  Share { vectors: max(vectors, 0), rate: max(rate, 0) }
}
