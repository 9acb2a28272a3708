// The planner that runs without --fallback. All the queues search at once, on every core, and each
// reserves its share from one ledger, or else is unmet.
import cores
import ./budget { Budget, Share, Shortage }
import ./card { Card, Setting }
import ./queue { Queue, is_spread_over }
import ./ranking
import ./schedule {
  Schedule, has_true_rate, is_accurate, is_cheapest, is_served_at_once, meets_target,
  wanted_schedule,
}
import ./search

pub type Reason =
  | too_tight                     // No setting of the card meets the target.
  | short(Shortage, need: Share)  // The cheapest one that does needs more than is left.

// `best` takes only what the planned queues left, and `best_alone` may take the whole supply.
pub data Unmet { reason: Reason, best: Schedule?, best_alone: Schedule? }

pub type Outcome = planned(Schedule) | unmet(Unmet)

fn Outcome.share(self) -> Share {
  match self {
    :planned(schedule) => schedule.share
    :unmet(_) => Share { vectors: 0, rate: 0 }
  }
}

// There's an outcome for each queue, in the same order. A proof can't follow the shared ledger from
// one call to the next, so the totals are checked when a plan is made.
pub data Plan { outcomes: List<Outcome>, supply: Share, left: Share }
  where outcomes.sum(outcome => outcome.share().vectors) == supply.vectors - left.vectors
    and outcomes.sum(outcome => outcome.share().rate) == supply.rate - left.rate

// Which queue of a priority reserves first, which only matters if the budget is too small for them
// all. Either way, higher priorities reserve before lower ones.
pub type Order =
  | first_come  // Each reserves as soon as its search ends, so two runs may have different winners.
  | in_order    // They search at once, and then reserve in the order of the list.

// How a queue's search and reservation ended.
type Attempt = granted(Schedule) | refused(need: Share) | no_setting

spec fn fits(card: Card, queue: Queue, setting: Setting, room: Share) -> Bool {
  load = queue.load(card)
  card.accepts(setting) and load.vectors <= room.vectors and load.worst_rate(setting) <= room.rate
}

// The schedule can be had within `room` and can't be beaten there. It's none only if nothing fits.
spec fn is_fastest(card: Card, queue: Queue, room: Share, best: Schedule?) -> Bool {
  match best {
    none => every setting: Setting { not fits(card, queue, setting, room) }
    some(schedule) => is_accurate(card, queue, schedule)
      and fits(card, queue, schedule.setting, room)
      and every other: Setting {
        if fits(card, queue, other, room) { schedule.latency_us <= card.worst_latency_us(other) }
      }
  }
}

// A need is what the queue's cheapest schedule costs, and the shortage names each budget that has
// less than that left.
spec fn is_true_reason(card: Card, queue: Queue, reason: Reason, left: Share) -> Bool {
  match reason {
    :too_tight => every setting: Setting { not meets_target(card, queue, setting) }
    :short(shortage, need) => wanted_schedule(card, queue) is some(wanted)
      and is_cheapest(card, queue, wanted)
      and need == wanted.share
      and (shortage is :vectors | :both) == (need.vectors > left.vectors)
      and (shortage is :rate | :both) == (need.rate > left.rate)
  }
}

// Returns the schedule with the lowest latency that fits in `room`, or none if none fits.
fn best_schedule(card: Card, queue: Queue, room: Share) -> Schedule? {
  claim is_fastest(card, queue, room, result)

  load = queue.load(card)
  if load.vectors > room.vectors { return none }
  Schedule(card, load, try search.fastest_within(card, load, room.rate))
}

// The attempt reports the schedule that was wanted, whether or not it was granted.
spec fn is_attempt_at(wanted: Schedule?, attempt: Attempt) -> Bool {
  match attempt {
    :granted(schedule) => wanted == schedule
    :refused(need) => wanted?.share == need
    :no_setting => wanted is none
  }
}

fn try_to_reserve(position: Int, wanted: Schedule?) -> Attempt {
  claim is_attempt_at(wanted, result)
  claim Budget.hold.calls.size == if result is :granted(_) { 1 } else { 0 }
  claim if result is :granted(schedule) { Budget.hold(position, schedule.share) called }

  schedule = wanted else return :no_setting
  if budget.reserve(position, schedule.share) {
    :granted(schedule)
  } else {
    :refused(schedule.share)
  }
}

// The ledger has been charged once for each granted attempt, and for nothing else.
spec fn are_charged(attempts: [Attempt], turns: [Int]) -> Bool {
  attempts.size <= turns.size
    and Budget.hold.calls.size == attempts.count(attempt => attempt is :granted(_))
    and every turn, attempt in attempts {
      if attempt is :granted(schedule) { Budget.hold(turns[turn], schedule.share) called }
    }
}

// Returns an attempt for each turn.
fn reserve_in_order(wanted: [Schedule?], turns: [Int]) -> List<Attempt> {
  proved require ranking.is_one_each(turns, wanted.size)

  // A queue's turn comes once every queue ahead of it has had its own, and before any other's.
  claim before try_to_reserve(position, _) { turns.get(try_to_reserve.calls.size) == position }

  claim result.size == turns.size and are_charged(result, turns)
  claim every turn, attempt in result { is_attempt_at(wanted[turns[turn]], attempt) }

  var attempts = List<Attempt>()
  for turn, at in turns {
    invariant every earlier in 0..turn { try_to_reserve(turns[earlier], _) returned _ }

    attempts.push(try_to_reserve(at, wanted[at]))
  }

  attempts
}

// Runs one race for each priority, and returns an attempt for each turn.
fn race_by_priority(card: Card, queues: [Queue], turns: [Int]) -> List<Attempt> {
  proved require ranking.is_one_each(turns, queues.size)

  claim result.size == turns.size and are_charged(result, turns)
  claim every turn, attempt in result {
    is_attempt_at(wanted_schedule(card, queues[turns[turn]]), attempt)
  }

  var attempts = List<Attempt>()
  while attempts.size < turns.size {
    invariant every turn in 0..attempts.size { try_to_reserve(turns[turn], _) returned _ }
    invariant are_charged(attempts, turns)

    // The prover can find this one, but only by its longer search.
    invariant every turn, attempt in attempts {
      is_attempt_at(wanted_schedule(card, queues[turns[turn]]), attempt)
    }

    rivals = turns[attempts.size..ranking.end_of_priority(queues, turns, attempts.size)]
    attempts.append(cores.map(rivals, at => try_to_reserve(at, wanted_schedule(card, queues[at]))))
  }

  attempts
}

fn positions(queues: [Queue]) -> List<Int> {
  claim result.size == queues.size and every at, position in result { position == at }

  List.filled_by(queues.size, position => position)
}

// Has each queue search for its schedule and try to reserve it.
fn attempt_all(card: Card, queues: [Queue], order: Order) -> List<Attempt> {
  claim result.size == queues.size
  claim every at, queue in queues { is_attempt_at(wanted_schedule(card, queue), result[at]) }
  claim every at, attempt in result {
    if attempt is :granted(schedule) { Budget.hold(at, schedule.share) called }
  }

  claim Budget.hold.calls.size == result.count(attempt => attempt is :granted(_))

  turns = ranking.turns(queues)
  by_turn = match order {
    :first_come => race_by_priority(card, queues, turns)
    :in_order => reserve_in_order(cores.map(queues, queue => wanted_schedule(card, queue)), turns)
  }

  ranking.in_list_order(by_turn, turns)
}

fn outcome(card: Card, queue: Queue, attempt: Attempt, supply: Share, left: Share) -> Outcome {
  claim match result {
    :planned(schedule) => attempt == :granted(schedule)
    :unmet(unmet) => attempt is not :granted(_)
      and is_fastest(card, queue, left, unmet.best)
      and is_fastest(card, queue, supply, unmet.best_alone)
  }

  claim if result is :unmet(unmet) and is_attempt_at(wanted_schedule(card, queue), attempt) {
    is_true_reason(card, queue, unmet.reason, left)
  }

  reason: Reason = match attempt {
    :granted(schedule) => return :planned(schedule)
    :refused(need) => :short(left.shortage(need) else panic("no reservation is given back"), need)
    :no_setting => :too_tight
  }

  best = best_schedule(card, queue, left)
  :unmet(Unmet { reason, best, best_alone: best_schedule(card, queue, supply) })
}

// The queue meets its own target as cheaply as it can (rule 2 of NOTES.md). It's on its own
// vectors, which keep up (rule 3), and its rate is for those (rule 4).
spec fn is_rightly_planned(card: Card, queue: Queue, schedule: Schedule) -> Bool {
  is_cheapest(card, queue, schedule)
    and is_spread_over(card, queue, schedule.share.vectors)
    and has_true_rate(queue, schedule)
}

// No setting would give the queue its target from what's left (rule 6 of NOTES.md), its reason is
// true, and both of its best latencies can be had and can't be beaten (rule 7).
spec fn is_rightly_unmet(
  card: Card,
  queue: Queue,
  unmet: Unmet,
  supply: Share,
  left: Share,
) -> Bool {
  (every setting: Setting {
    not (meets_target(card, queue, setting) and fits(card, queue, setting, left))
  })
    and is_true_reason(card, queue, unmet.reason, left)
    and is_fastest(card, queue, left, unmet.best)
    and is_fastest(card, queue, supply, unmet.best_alone)
}

// A queue only tries to reserve once all those of higher priority have. Unless they race, it also
// waits for the earlier queues of its own.
spec fn has_to_wait_for(queues: [Queue], order: Order, at: Int, other: Int) -> Bool {
  ranking.outranks(queues, other, at)
    or (order is :in_order and ranking.is_earlier_peer(queues, other, at))
}

// Nothing may have been reserved from the Budget yet.
pub fn plan(card: Card, queues: [Queue], order: Order) -> Plan {
  // The plan stays within both budgets (rule 1 of NOTES.md). These follow from Plan's check, and
  // keep it from being dropped.
  claim result.outcomes.sum(outcome => outcome.share().vectors) <= result.supply.vectors
  claim result.outcomes.sum(outcome => outcome.share().rate) <= result.supply.rate

  // Each queue has one outcome, which is true of it once planning has ended.
  claim result.outcomes.size == queues.size
  claim every at, queue in queues {
    match result.outcomes[at] {
      :planned(schedule) => is_rightly_planned(card, queue, schedule)
      :unmet(unmet) => is_rightly_unmet(card, queue, unmet, result.supply, result.left)
    }
  }

  // Not even a batch of 1 would serve an unmet queue from what's left (rule 6).
  claim every at, queue in queues {
    if result.outcomes[at] is :unmet(_) and queue.load(card).vectors <= result.left.vectors {
      not is_served_at_once(card, queue, result.left.rate)
    }
  } by {
    spec at_once = Setting { holdoff_us: card.min_holdoff_us, batch: 1 }
    prove not (meets_target(card, queue, at_once) and fits(card, queue, at_once, result.left))
  }

  // The ledger is only charged what a queue's cheapest schedule costs. Each planned queue is
  // charged the share that the plan shows (rule 4), and there's no other charge (rule 5).
  claim before Budget.hold(at, share) {
    0 <= at < queues.size and share == wanted_schedule(card, queues[at])?.share
  }

  claim every at, outcome in result.outcomes {
    if outcome is :planned(schedule) { Budget.hold(at, schedule.share) called }
  }

  claim Budget.hold.calls.size == result.outcomes.count(outcome => outcome is :planned(_))

  // No queue tries to reserve before its turn.
  claim before try_to_reserve(at, _) {
    every other in 0..queues.size {
      if has_to_wait_for(queues, order, at, other) { try_to_reserve(other, _) returned _ }
    }
  }

  supply = Budget.left()
  attempts = attempt_all(card, queues, order)

  // An unmet queue's best latency is only known once every other queue has reserved.
  left = Budget.left()
  outcomes =
    cores.map(positions(queues), at => outcome(card, queues[at], attempts[at], supply, left))
  Plan { outcomes, supply, left }
}
