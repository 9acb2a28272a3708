// The planner that runs with --fallback. It gives every queue a setting, by stretching the targets
// of each priority as far as it needs.
//
// Nothing races for the budgets here, so this needs no ledger.
import parallel
import ./budget { Share }
import ./card { Amount, Card, Load, Setting }
import ./queue { Queue, is_spread_over }
import ./ranking
import ./schedule {
  Schedule, has_true_rate, is_accurate, is_cheapest, is_served_at_once, meets_target,
  wanted_schedule,
}
import ./stretch { Percent, floor_rate }

pub data Stretch { priority: Amount, percent: Percent }

pub data Plan {
  schedules: List<Schedule>,  // One for each queue, in the same order.
  supply: Share,
  left: Share,
  stretches: List<Stretch>,  // Those above 100%, highest priority first.
  unstretched_rate: Int,     // The sum of all queues' rates at 100%.
}

// The least that the queues need together. It may be more than any Share can hold.
pub data Minimum { vectors: Int, rate: Int }

pub fn is_late(queue: Queue, schedule: Schedule) -> Bool { schedule.latency_us > queue.target_us }

pub fn Plan.has_late(self, queues: [Queue]) -> Bool {
  for at, queue in queues {
    if is_late(queue, @schedules[at]) { return true }
  }

  false
}

// A queue that's on time has its cheapest schedule. One that's late would need more than `spare`
// further interrupts for any setting that meets its target.
spec fn is_settled(card: Card, queue: Queue, schedule: Schedule, spare: Int) -> Bool {
  if schedule.latency_us <= queue.target_us { return is_cheapest(card, queue, schedule) }
  is_accurate(card, queue, schedule) and every setting: Setting {
    if meets_target(card, queue, setting) {
      queue.load(card).worst_rate(setting) > schedule.share.rate + spare
    }
  }
}

spec fn spec_total_rate(schedules: [Schedule]) -> Int {
  schedules.sum(schedule => schedule.share.rate)
}

spec fn spec_total_floor(card: Card, queues: [Queue]) -> Int {
  queues.sum(queue => floor_rate(card, queue))
}

// Returns the schedules of one priority's queues at this stretch. Each late one in turn then gets
// its own target, if the extra interrupts still fit `room`.
fn share_out(card: Card, queues: [Queue], percent: Percent, room: Int) -> List<Schedule> {
  proved require stretch.spec_total_rate_at(card, queues, percent) <= room

  claim result.size == queues.size
  claim spec_total_floor(card, queues) <= spec_total_rate(result) <= room
  claim every at, queue in queues {
    is_settled(card, queue, result[at], room - spec_total_rate(result))
  }

  claim every at, queue in queues {
    result[at] == stretch.schedule_at(card, queue, percent) or not is_late(queue, result[at])
  }

  var schedules = parallel.map(queues, queue => stretch.schedule_at(card, queue, percent))
  on_target = parallel.filled_by(queues.size, at => {
    if is_late(queues[at], schedules[at]) { wanted_schedule(card, queues[at]) } else { none }
  })

  var spare = room - schedules.sum(schedule => schedule.share.rate)
  for at in 0..queues.size {
    invariant schedules.size == queues.size and 0 <= spare == room - spec_total_rate(schedules)
    invariant every done in 0..at { is_settled(card, queues[done], schedules[done], spare) }
    invariant every other in 0..queues.size {
      schedules[other] == stretch.schedule_at(card, queues[other], percent)
        or (other < at and not is_late(queues[other], schedules[other]))
    }

    wanted = on_target[at] else continue
    extra = wanted.share.rate - schedules[at].share.rate
    if extra <= spare {
      schedules[at] = wanted
      spare -= extra
    }
  }

  schedules
}

// The card accepts the queue's setting (rule 2 of NOTES.md), and it's only late if its target would
// take more than `spare` further interrupts (rule 6). It's on its own vectors, which keep up (rule
// 3), and its rate is for those (rule 4).
spec fn is_rightly_set(card: Card, queue: Queue, schedule: Schedule, spare: Int) -> Bool {
  is_settled(card, queue, schedule, spare)
    and is_spread_over(card, queue, schedule.share.vectors)
    and has_true_rate(queue, schedule)
}

// Fails with the Minimum if the supply doesn't cover it.
pub fn plan(card: Card, queues: [Queue], supply: Share) -> Plan {
  // There's a plan unless the queues' vectors or floors don't fit, and then the failure has both
  // totals. `no_plan_is_missed` shows that no other settings would fit either.
  spec least_vectors = queues.sum(queue => queue.load(card).vectors)
  spec least_rate = spec_total_floor(card, queues)
  claim fails == (least_vectors > supply.vectors or least_rate > supply.rate)
  claim if fails Minimum(needed) {
    needed.vectors == least_vectors and needed.rate == least_rate
  }

  // What the queues hold and what's left add up to the supply (rule 1 of NOTES.md).
  claim if succeeds {
    result.supply == supply
      and result.schedules.sum(schedule => schedule.share.vectors) + result.left.vectors
        == supply.vectors
      and spec_total_rate(result.schedules) + result.left.rate == supply.rate
  }

  // Each queue has one schedule, which is true of it once planning has ended.
  claim if succeeds {
    result.schedules.size == queues.size and every at, queue in queues {
      is_rightly_set(card, queue, result.schedules[at], result.left.rate)
    }
  }

  // Not even a batch of 1 would serve a late queue with what it holds plus what's left (rule 6).
  claim if succeeds {
    every at, queue in queues {
      if is_late(queue, result.schedules[at]) {
        not is_served_at_once(card, queue, result.schedules[at].share.rate + result.left.rate)
      }
    }
  }

  // The ceiling for no stretch is the sum of all queues' rates at 100%.
  claim if succeeds {
    result.unstretched_rate == stretch.spec_total_rate_at(card, queues, 100)
  }

  minimum = Minimum {
    vectors: queues.sum(queue => queue.load(card).vectors),
    rate: queues.sum(queue => floor_rate(card, queue)),
  }

  if minimum.vectors > supply.vectors or minimum.rate > supply.rate { fail minimum }

  turns = ranking.turns(queues)
  ranked = turns.map(at => queues[at])

  // `spare` is what's left while each queue that has yet to have its turn is held at its floor.
  var by_turn = List<Schedule>(), stretches = List<Stretch>(), spare = supply.rate - minimum.rate
  while by_turn.size < turns.size {
    invariant by_turn.size <= turns.size and 0 <= spare <= supply.rate
    invariant spec_total_rate(by_turn) + spare + spec_total_floor(card, ranked[by_turn.size..])
      == supply.rate
    invariant every turn, schedule in by_turn { is_settled(card, ranked[turn], schedule, spare) }

    peers = ranked[by_turn.size..ranking.end_of_priority(queues, turns, by_turn.size)]
    room = spare + peers.sum(queue => floor_rate(card, queue))
    percent = stretch.least_that_fits(card, peers, room)
    if percent > 100 {
      stretches.push(Stretch { priority: peers[0].priority, percent })
    }

    schedules = share_out(card, peers, percent, room)
    spare = room - schedules.sum(schedule => schedule.share.rate)
    by_turn.append(schedules)
  }

  in_list_order = ranking.in_list_order(by_turn, turns)
  prove every at in turns { is_settled(card, queues[at], in_list_order[at], spare) }
  prove every at, queue in queues { is_settled(card, queue, in_list_order[at], spare) } by {
    prove turns.has(at)
  }

  prove every at, queue in queues { in_list_order[at].share.vectors == queue.load(card).vectors }

  Plan {
    schedules: in_list_order,
    supply,
    left: Share { vectors: supply.vectors - minimum.vectors, rate: spare },
    stretches,
    unstretched_rate: stretch.total_rate_at(card, queues, 100),
  }
}

// The card accepts the setting, any number of vectors will do if they keep up and are no fewer than
// the queue asks for, and the share covers their interrupts.
spec fn is_workable(card: Card, queue: Queue, schedule: Schedule) -> Bool {
  Schedule { setting, share, .. } = schedule
  if not card.accepts(setting) or not card.keeps_up(queue.packet_rate, share.vectors) {
    return false
  }

  if queue.asked_vectors is some(asked) and share.vectors < asked { return false }
  Load { packet_rate: queue.packet_rate, vectors: share.vectors }.worst_rate(setting) <= share.rate
}

proof fn more_vectors_are_louder(load: Load, vectors: Amount, setting: Setting) {
  require vectors >= load.vectors

  claim load.worst_rate(setting) <= Load { ..load, vectors }.worst_rate(setting)
}

// Rule 8 of NOTES.md: if there's any way to set every queue within both budgets, there's a plan.
pub proof fn no_plan_is_missed(card: Card, queues: [Queue], supply: Share, others: [Schedule]) {
  require others.size == queues.size
  require every at, queue in queues { is_workable(card, queue, others[at]) }
  require others.sum(other => other.share.vectors) <= supply.vectors
  require spec_total_rate(others) <= supply.rate

  claim plan(card, queues, supply).schedules.size == queues.size

  prove every at, queue in queues { queue.load(card).vectors <= others[at].share.vectors }

  prove every at, queue in queues { floor_rate(card, queue) <= others[at].share.rate } by {
    more_vectors_are_louder(queue.load(card), others[at].share.vectors, others[at].setting)
  }
}
