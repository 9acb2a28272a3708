// One queue's schedule, and the terms that claims use of it. Both planners share these, and nothing
// here knows about the other queues or what's left of the budgets.
import ./budget { Share }
import ./card { Card, Load, Setting }
import ./queue { Queue }
import ./search

// A setting, with its worst-case latency and what it costs.
pub data Schedule { setting: Setting, latency_us: Size, share: Share }

pub fn Schedule.new(card: Card, load: Load, setting: Setting) -> Schedule {
  share = Share { vectors: load.vectors, rate: load.worst_rate(setting) }
  Schedule { setting, latency_us: card.worst_latency_us(setting), share }
}

// The card accepts the setting, and the latency and the share are what that setting gives this
// queue.
pub spec fn is_accurate(card: Card, queue: Queue, schedule: Schedule) -> Bool {
  load = queue.load(card)
  card.accepts(schedule.setting)
    and schedule.latency_us == card.worst_latency_us(schedule.setting)
    and schedule.share.vectors == load.vectors
    and schedule.share.rate == load.worst_rate(schedule.setting)
}

// The schedule's rate is its setting's worst case on the schedule's own vectors.
pub spec fn has_true_rate(queue: Queue, schedule: Schedule) -> Bool {
  Schedule { setting, share, .. } = schedule
  share.vectors >= 1
    and share.rate
      == Load { packet_rate: queue.packet_rate, vectors: share.vectors }.worst_rate(setting)
}

pub spec fn meets_target(card: Card, queue: Queue, setting: Setting) -> Bool {
  card.accepts(setting) and card.worst_latency_us(setting) <= queue.target_us
}

// A batch of 1 interrupts for each packet as it arrives. This says that it would meet the queue's
// target within `rate`, and on purpose doesn't go by the card's formulas.
pub spec fn is_served_at_once(card: Card, queue: Queue, rate: Int) -> Bool {
  card.interrupt_us * 1000 + card.packet_ns <= queue.target_us * 1000 and queue.packet_rate <= rate
}

// The schedule meets the queue's target. No setting that does costs less, and none that costs as
// little is faster.
pub spec fn is_cheapest(card: Card, queue: Queue, schedule: Schedule) -> Bool {
  load = queue.load(card)
  is_accurate(card, queue, schedule)
    and schedule.latency_us <= queue.target_us
    and every other: Setting {
      if meets_target(card, queue, other) {
        schedule.share.rate < load.worst_rate(other)
          or (schedule.share.rate == load.worst_rate(other)
            and schedule.latency_us <= card.worst_latency_us(other))
      }
    }
}

// Returns the schedule that a queue asks for, or none if no setting meets its target.
pub fn wanted_schedule(card: Card, queue: Queue) -> Schedule? {
  claim if result is some(wanted) { is_cheapest(card, queue, wanted) }
  claim if result is none {
    every setting: Setting { not meets_target(card, queue, setting) }
  }

  load = queue.load(card)
  Schedule(card, load, try search.plan_queue(card, load, queue.target_us))
}
