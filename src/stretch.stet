// Loosens the targets of some queues by one percentage, until they fit an interrupt rate together.
import parallel
import ./card { Amount, Card, Setting }
import ./queue { Queue }
import ./schedule { Schedule, is_accurate }
import ./search

pub type Percent = Int where it >= 100

// Returns the lowest interrupt rate of any of the queue's settings.
pub fn floor_rate(card: Card, queue: Queue) -> Amount {
  claim every setting: Setting {
    if card.accepts(setting) { result <= queue.load(card).worst_rate(setting) }
  } by {
    search.slowest_is_quietest(card, queue.load(card), setting)
  }

  queue.load(card).worst_rate(card.slowest_setting())
}

// The card accepts the setting, and its latency is within the queue's limit at this stretch.
pub spec fn is_allowed(card: Card, queue: Queue, percent: Int, setting: Setting) -> Bool {
  reachable_us = max(queue.target_us, card.lowest_latency_us())
  target_us = if reachable_us == 0 and percent > 100 { 1 } else { reachable_us }
  search.meets(card, setting, target_us * percent / 100)
}

// Returns the latency that a queue is allowed at this stretch. A target that no setting meets is
// stretched from the card's lowest latency, or it would take its peers much further than it needs.
// Every setting meets the card's highest latency, so the limit stops there, within 64 bits.
fn limit_us(card: Card, queue: Queue, percent: Percent) -> Size {
  claim result >= card.lowest_latency_us()
  claim every setting: Setting {
    search.meets(card, setting, result) == is_allowed(card, queue, percent, setting)
  }

  reachable_us = max(queue.target_us, card.lowest_latency_us())
  target_us = if percent > 100 { max(reachable_us, 1) } else { reachable_us }
  stretched_us = i128(target_us) * percent / 100
  if stretched_us >= card.highest_latency_us() { return card.highest_latency_us() }
  Int(stretched_us)
}

// Returns the schedule that a queue would choose if its limit were its target.
pub fn schedule_at(card: Card, queue: Queue, percent: Percent) -> Schedule {
  claim is_accurate(card, queue, result)
  claim is_allowed(card, queue, percent, result.setting)
  claim result.share.rate == rate_at(card, queue, percent)

  // No allowed setting costs less, and none that costs as little is faster.
  claim every other: Setting {
    if is_allowed(card, queue, percent, other) {
      rate = queue.load(card).worst_rate(other)
      result.share.rate < rate
        or (result.share.rate == rate and result.latency_us <= card.worst_latency_us(other))
    }
  }

  load = queue.load(card)
  setting = search.plan_queue(card, load, limit_us(card, queue, percent))
    else panic("the card's fastest setting meets any limit")
  Schedule(card, load, setting)
}

// Returns the rate of that schedule, in a fraction of the time that it takes to find it.
pub fn rate_at(card: Card, queue: Queue, percent: Percent) -> Amount {
  claim never panics
  claim terminates

  load = queue.load(card)
  setting = search.quietest_meeting(card, load, limit_us(card, queue, percent))
    else panic("the card's fastest setting meets any limit")
  load.worst_rate(setting)
}

// Stretching further never costs interrupts, which is what lets the search skip most percentages.
proof fn total_never_rises(card: Card, queues: [Queue], less: Percent, more: Percent) {
  require less <= more

  claim spec_total_rate_at(card, queues, more) <= spec_total_rate_at(card, queues, less)

  prove every queue in queues { rate_at(card, queue, more) <= rate_at(card, queue, less) }
}

// This is for claims, and never runs. The code calls `total_rate_at`, which uses every core.
pub spec fn spec_total_rate_at(card: Card, queues: [Queue], percent: Percent) -> Int {
  queues.sum(queue => rate_at(card, queue, percent))
}

// This is kept apart from the sum, so that the search can be proved to end.
fn rates_at(card: Card, queues: [Queue], percent: Percent) -> List<Int> {
  parallel.map(queues, queue => Int(rate_at(card, queue, percent)))
}

pub fn total_rate_at(card: Card, queues: [Queue], percent: Percent) -> Int {
  claim result == spec_total_rate_at(card, queues, percent)

  rates_at(card, queues, percent).sum()
}

// Finds, by bisection, the least stretch at which the queues fit `room` together.
pub fn least_that_fits(card: Card, queues: [Queue], room: Int) -> Percent {
  proved require queues.sum(queue => floor_rate(card, queue)) <= room

  claim terminates
  claim spec_total_rate_at(card, queues, result) <= room
  claim every less: Percent {
    if less < result { spec_total_rate_at(card, queues, less) > room }
  }

  if total_rate_at(card, queues, 100) <= room { return 100 }

  var low: Percent = 101, high: Percent = 101 + 100 * card.highest_latency_us()

  // At `high`, even a target of 1 us allows every setting, so each queue is at its floor.
  prove every queue in queues { rate_at(card, queue, high) <= floor_rate(card, queue) }

  while low < high {
    // `high` is far enough, and the percentage below `low` isn't.
    invariant spec_total_rate_at(card, queues, high) <= room
      and spec_total_rate_at(card, queues, low - 1) > room

    middle = (low + high) / 2
    if total_rate_at(card, queues, middle) <= room { high = middle } else { low = middle + 1 }
  }

  prove every less: Percent {
    if less < high { spec_total_rate_at(card, queues, less) > room }
  } by {
    total_never_rises(card, queues, less, high - 1)
  }

  high
}

// The two differ at most in a target that's below the card's lowest latency in both.
spec fn are_alike(card: Card, one: Queue, other: Queue) -> Bool {
  other == Queue { ..one, target_us: other.target_us }
    and (one.target_us == other.target_us
      or max(one.target_us, other.target_us) < card.lowest_latency_us())
}

// Rule 11 of NOTES.md: how far a target is out of reach changes neither its priority's stretch nor
// any queue's schedule at a stretch.
pub proof fn impossible_targets_are_alike(card: Card, queues: [Queue], others: [Queue], room: Int) {
  require queues.size == others.size
  require every at, queue in queues { are_alike(card, queue, others[at]) }
  require queues.sum(queue => floor_rate(card, queue)) <= room
  require others.sum(queue => floor_rate(card, queue)) <= room

  claim least_that_fits(card, queues, room) == least_that_fits(card, others, room)
  claim every at, queue in queues {
    every percent: Percent {
      schedule_at(card, queue, percent) == schedule_at(card, others[at], percent)
    }
  }

  prove every percent: Percent {
    spec_total_rate_at(card, queues, percent) == spec_total_rate_at(card, others, percent)
  } by {
    prove every at, queue in queues {
      rate_at(card, queue, percent) == rate_at(card, others[at], percent)
    }
  }
}
