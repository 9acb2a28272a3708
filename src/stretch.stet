// Loosens the targets of some queues by one percentage, until they fit an interrupt rate together.
import parallel
import ./card { Amount, Card }
import ./planner { Queue, Schedule }
import ./search

pub type Percent = Int where it >= 100

// Returns the lowest interrupt rate of any of the queue's settings.
pub fn floor_rate(card: Card, queue: Queue) -> Amount {
  card.load(queue.packet_rate).worst_rate(card.slowest_setting())
}

// Returns the latency that a queue is allowed at this stretch. Every setting meets the card's
// highest latency, so the limit stops there, which keeps it within 64 bits.
fn limit_us(card: Card, queue: Queue, percent: Percent) -> Size {
  target_us = if percent > 100 { max(queue.target_us, 1) } else { queue.target_us }
  stretched_us = i128(target_us) * percent / 100
  if stretched_us >= card.highest_latency_us() { return card.highest_latency_us() }
  max(Int(stretched_us), card.lowest_latency_us())
}

// Returns the schedule that a queue would choose if its limit were its target.
pub fn schedule_at(card: Card, queue: Queue, percent: Percent) -> Schedule {
  load = card.load(queue.packet_rate)
  setting = search.plan_queue(card, load, limit_us(card, queue, percent))
    else panic("the card's fastest setting meets any limit")
  planner.schedule(card, load, setting)
}

// Returns the rate of that schedule, in a fraction of the time that it takes to find it.
fn rate_at(card: Card, queue: Queue, percent: Percent) -> Amount {
  load = card.load(queue.packet_rate)
  setting = search.quietest_meeting(card, load, limit_us(card, queue, percent))
    else panic("the card's fastest setting meets any limit")
  load.worst_rate(setting)
}

pub fn total_rate_at(card: Card, queues: [Queue], percent: Percent) -> Int {
  parallel.map(queues, queue => Int(rate_at(card, queue, percent))).sum()
}

// Finds, by bisection, the least stretch at which the queues fit `room` together. Their floors have
// to fit it.
pub fn least_that_fits(card: Card, queues: [Queue], room: Int) -> Percent {
  if total_rate_at(card, queues, 100) <= room { return 100 }

  // At `high`, even a target of 1 us allows every setting, so each queue is at its floor.
  var low: Percent = 101, high: Percent = 101 + 100 * card.highest_latency_us()
  while low < high {
    middle = (low + high) / 2
    if total_rate_at(card, queues, middle) <= room { high = middle } else { low = middle + 1 }
  }

  high
}
