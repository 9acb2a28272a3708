// Gives every queue a setting, by stretching the targets of each priority as far as it needs.
//
// Nothing races for the budgets here, so this needs no ledger.
import parallel
import ./budget { Share }
import ./card { Amount, Card }
import ./planner { Queue, Schedule }
import ./ranking
import ./stretch { Percent, floor_rate }

pub data Stretch { priority: Amount, percent: Percent }

pub data Plan {
  schedules: List<Schedule>,  // One for each queue, in the same order.
  supply: Share,
  left: Share,
  stretches: List<Stretch>,  // Those above 100%, highest priority first.
  unstretched_rate: Int,     // The sum of all queues' rates at 100%.
}

// The least that the queues need together. It may be more than any Share can hold.
pub data Minimum { vectors: Int, rate: Int }

pub fn is_late(queue: Queue, schedule: Schedule) -> Bool { schedule.latency_us > queue.target_us }

pub fn Plan.has_late(self, queues: [Queue]) -> Bool {
  for at, queue in queues {
    if is_late(queue, @schedules[at]) { return true }
  }

  false
}

// Returns the schedules of one priority's queues at this stretch, at which they have to fit `room`.
// Each late one in turn then gets its own target, if the extra interrupts still fit.
fn share_out(card: Card, queues: [Queue], percent: Percent, room: Int) -> List<Schedule> {
  var schedules = parallel.map(queues, queue => stretch.schedule_at(card, queue, percent))
  on_target = parallel.filled_by(queues.size, at => {
    if is_late(queues[at], schedules[at]) {
      planner.wanted_schedule(card, queues[at])
    } else {
      none
    }
  })

  var spare = room - schedules.sum(schedule => schedule.share.rate)
  for at in 0..queues.size {
    wanted = on_target[at] else continue
    extra = wanted.share.rate - schedules[at].share.rate
    if extra <= spare {
      schedules[at] = wanted
      spare -= extra
    }
  }

  schedules
}

// Fails with the Minimum if the supply doesn't cover it.
pub fn plan(card: Card, queues: [Queue], supply: Share) -> Plan {
  minimum = Minimum {
    vectors: queues.sum(queue => card.vectors_for(queue.packet_rate)),
    rate: queues.sum(queue => floor_rate(card, queue)),
  }

  if minimum.vectors > supply.vectors or minimum.rate > supply.rate { fail minimum }

  // `spare` is what's left while each queue that has yet to have its turn is held at its floor.
  turns = ranking.turns(queues)
  var by_turn = List<Schedule>(), stretches = List<Stretch>(), spare = supply.rate - minimum.rate
  while by_turn.size < turns.size {
    end = ranking.end_of_priority(queues, turns, by_turn.size)
    peers = turns[by_turn.size..end].map(at => queues[at])
    room = spare + peers.sum(queue => floor_rate(card, queue))
    percent = stretch.least_that_fits(card, peers, room)
    if percent > 100 {
      stretches.push(Stretch { priority: peers[0].priority, percent })
    }

    schedules = share_out(card, peers, percent, room)
    spare = room - schedules.sum(schedule => schedule.share.rate)
    by_turn.append(schedules)
  }

  Plan {
    schedules: ranking.in_list_order(by_turn, turns),
    supply,
    left: Share { vectors: supply.vectors - minimum.vectors, rate: spare },
    stretches,
    unstretched_rate: stretch.total_rate_at(card, queues, 100),
  }
}
