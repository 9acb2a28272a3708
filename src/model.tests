// A slow planner that tries every setting, written from README.md and NOTES.md. It calls none of
// the program's functions, so that a slip in one of them can't change both.
import ./budget { Share }
import ./card { Card, Setting }
import ./fallback { Minimum, Stretch }
import ./planner { Outcome, Plan, Reason, Unmet }
import ./queue { Queue }
import ./samples { all_settings }
import ./schedule { Schedule }

fn divide_up(amount: Int, by: Int) -> Int { (amount + by - 1) / by }

fn carried_by_one_vector(card: Card) -> Int {
  if card.packet_ns == 0 { return card.vector_packet_rate }
  min(card.vector_packet_rate, 1_000_000_000 / card.packet_ns)
}

pub fn vectors_of(card: Card, queue: Queue) -> Int {
  capacity = carried_by_one_vector(card)
  if queue.asked_vectors is some(asked) and divide_up(queue.packet_rate, asked) <= capacity {
    return asked
  }

  max(divide_up(queue.packet_rate, capacity), 1)
}

pub fn schedule_at(card: Card, queue: Queue, setting: Setting) -> Schedule {
  Setting { holdoff_us, batch } = setting
  packet_rate = Int(queue.packet_rate)
  vectors = vectors_of(card, queue)
  held_us = if batch == 1 { 0 } else { holdoff_us }
  latency_us = held_us + card.interrupt_us + divide_up(batch * card.packet_ns, 1000)
  timer_rate = if holdoff_us == 0 {
    packet_rate
  } else {
    min(divide_up(vectors * 1_000_000, holdoff_us), packet_rate)
  }

  rate = timer_rate + divide_up(packet_rate - timer_rate, batch)
  Schedule { setting, latency_us, share: Share { vectors, rate } }
}

// Smaller batches come first, and then shorter holdoffs, which is how ties are settled.
fn all_schedules(card: Card, queue: Queue) -> List<Schedule> {
  all_settings(card).map(setting => schedule_at(card, queue, setting))
}

// Returns the schedule that meets the queue's target with the fewest interrupts.
pub fn cheapest(card: Card, queue: Queue) -> Schedule? {
  meeting = all_schedules(card, queue).filter(schedule => schedule.latency_us <= queue.target_us)
  meeting.sorted_by(schedule => (schedule.share.rate, schedule.latency_us)).first()
}

fn fits(need: Share, room: Share) -> Bool {
  need.vectors <= room.vectors and need.rate <= room.rate
}

fn fastest(card: Card, queue: Queue, room: Share) -> Schedule? {
  fitting = all_schedules(card, queue).filter(schedule => fits(schedule.share, room))
  fitting.sorted_by(schedule => schedule.latency_us).first()
}

fn why_unmet(card: Card, queue: Queue, left: Share) -> Reason {
  need = cheapest(card, queue)?.share else return :too_tight
  if need.rate <= left.rate { return :short(:vectors, need) }
  if need.vectors <= left.vectors { return :short(:rate, need) }
  :short(:both, need)
}

fn priorities_highest_first(queues: [Queue]) -> List<Int> {
  Set.of(queues.map(queue => Int(queue.priority))).keys().sorted().reversed()
}

// Plans the queues one at a time, by priority and then in the order of the list.
pub fn plan_in_order(card: Card, supply: Share, queues: [Queue]) -> Plan {
  var left = supply, granted = Map<Int, Schedule>()
  for priority in priorities_highest_first(queues) {
    for at, queue in queues {
      if queue.priority != priority { continue }
      if cheapest(card, queue) is some(schedule) and fits(schedule.share, left) {
        left.vectors -= schedule.share.vectors
        left.rate -= schedule.share.rate
        granted[at] = schedule
      }
    }
  }

  var outcomes = List<Outcome>()
  for at, queue in queues {
    outcomes.push(
      if granted.get(at) is some(schedule) {
        :planned(schedule)
      } else {
        :unmet(Unmet {
          reason: why_unmet(card, queue, left),
          best: fastest(card, queue, left),
          best_alone: fastest(card, queue, supply),
        })
      }
    )
  }

  Plan { outcomes, supply, left }
}

// A queue with every schedule that it could have, the cheapest first and then the fastest.
pub data Menu { queue: Queue, schedules: List<Schedule>, lowest_latency_us: Int }

pub fn menu_for(card: Card, queue: Queue) -> Menu {
  schedules = all_schedules(card, queue)
  Menu {
    queue,
    schedules: schedules.sorted_by(schedule => (schedule.share.rate, schedule.latency_us)),
    lowest_latency_us: schedules.map(schedule => schedule.latency_us).min()
      else panic("no setting"),
  }
}

pub fn Menu.floor(self) -> Share { @schedules[0].share }

pub fn Menu.choice_at(self, percent: Int) -> Schedule {
  var target_us: Int = @queue.target_us
  if target_us < @lowest_latency_us { target_us = @lowest_latency_us }
  if target_us == 0 and percent > 100 { target_us = 1 }
  limit_us = target_us * percent / 100
  @schedules.first_where(schedule => schedule.latency_us <= limit_us) else panic("no setting")
}

fn total_at(menus: [Menu], percent: Int) -> Int {
  menus.sum(menu => menu.choice_at(percent).share.rate)
}

pub fn minimum(card: Card, queues: [Queue]) -> Minimum {
  floors = queues.map(queue => menu_for(card, queue).floor())
  Minimum { vectors: floors.sum(floor => floor.vectors), rate: floors.sum(floor => floor.rate) }
}

// Tries each percentage in turn. Returns none if the floors don't fit.
pub fn plan_with_fallback(card: Card, supply: Share, queues: [Queue]) -> fallback.Plan? {
  least = minimum(card, queues)
  if least.vectors > supply.vectors or least.rate > supply.rate { return none }
  menus = queues.map(queue => menu_for(card, queue))
  var given = Map<Int, Schedule>(), stretches = List<Stretch>()
  for priority in priorities_highest_first(queues) {
    lower = menus.filter(menu => menu.queue.priority < priority)
    for_these_and_higher = supply.rate - lower.sum(menu => menu.floor().rate)
    room = for_these_and_higher - total_rate(given)
    peers = menus.filter(menu => menu.queue.priority == priority)
    var percent = 100
    while total_at(peers, percent) > room { percent += 1 }
    if percent > 100 { stretches.push(Stretch { priority, percent }) }
    for at, menu in menus {
      if menu.queue.priority == priority { given[at] = menu.choice_at(percent) }
    }

    for at, queue in queues {
      if queue.priority != priority or given[at].latency_us <= queue.target_us { continue }
      stretched = given[at]
      given[at] = cheapest(card, queue) else stretched
      if total_rate(given) > for_these_and_higher { given[at] = stretched }
    }
  }

  fallback.Plan {
    schedules: List.filled_by(queues.size, at => given[at]),
    supply,
    left: Share { vectors: supply.vectors - least.vectors, rate: supply.rate - total_rate(given) },
    stretches,
    unstretched_rate: total_at(menus, 100),
  }
}

fn total_rate(given: Map<Int, Schedule>) -> Int {
  given.values().sum(schedule => schedule.share.rate)
}
