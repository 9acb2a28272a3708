import sim
import ./budget { Ledger }
import ./card { Load }
import ./generators { Inputs, ReservingCase }
import ./model
import ./samples { SmallCard, all_settings, busy, sample_card }

fn plan_with(supply: Share, queues: [Queue]) -> Plan {
  with Budget = Ledger.new(supply) { plan(sample_card, queues, each(Order.all)) }
}

test "a queue is planned with exactly the budget that it needs" {
  share = Share { vectors: 1, rate: 45_969 }
  setting = Setting { holdoff_us: 31, batch: 56 }
  expect plan_with(share, [busy]) == Plan {
    outcomes: [:planned(Schedule { setting, latency_us: 50, share })],
    supply: share,
    left: Share { vectors: 0, rate: 0 },
  }
}

test "with one interrupt too few, the best latency is just over the target" {
  plan = plan_with(Share { vectors: 1, rate: 45_968 }, [busy])
  expect plan.outcomes[0] is :unmet(unmet)
    and unmet.reason is :short(:rate, _)
    and unmet.best?.latency_us == 51
  expect plan.left == plan.supply
}

test "a queue that finds no vector has a best latency only if it were alone" {
  plan = plan_with(Share { vectors: 1, rate: 800_000 }, [busy, busy])
  expect plan.outcomes.count(outcome => outcome is :planned(_)) == 1
  expect plan.outcomes.any(outcome => {
    outcome is :unmet(unmet)
      and unmet.reason is :short(:vectors, _)
      and unmet.best is none
      and unmet.best_alone?.latency_us == 6
  })
}

test "a queue's reason names a budget that only ran short after it was refused" {
  quiet = Queue { name: "quiet", packet_rate: 100, target_us: 50 }
  plan = plan_with(Share { vectors: 1, rate: 45_968 }, [busy, quiet])
  expect plan.outcomes[0] is :unmet(unmet)
    and unmet.reason == :short(:both, Share { vectors: 1, rate: 45_969 })
}

test "a queue is spread over the vectors that it asks for, and each has its own timer" {
  share = Share { vectors: 4, rate: 129_731 }
  setting = Setting { holdoff_us: 37, batch: 32 }
  expect plan_with(share, [Queue { ..busy, asked_vectors: 4 }]) == Plan {
    outcomes: [:planned(Schedule { setting, latency_us: 50, share })],
    supply: share,
    left: Share { vectors: 0, rate: 0 },
  }
}

test "a queue that asks for more vectors than are left isn't cut down, even if it's idle" {
  queue = Queue { ..busy, packet_rate: each(0, 800_000), asked_vectors: 4 }
  plan = plan_with(Share { vectors: 3, rate: 800_000 }, [queue])
  expect plan.outcomes[0] is :unmet(Unmet { reason: :short(:vectors, need), best, best_alone })
    and need.vectors == 4
    and best is none
    and best_alone is none
  expect plan.left == plan.supply
}

test "a queue that asks for too few vectors to keep up is planned as if it hadn't asked" {
  storage = Queue { name: "storage", packet_rate: 2_000_001, target_us: 200 }
  supply = Share { vectors: each(2, 3), rate: 800_000 }
  expect plan_with(supply, [Queue { ..storage, asked_vectors: each(1, 2) }])
    == plan_with(supply, [storage])
}

test "with --in-order, earlier queues win, and a later one still gets what fits" {
  quiet = Queue { name: "quiet", packet_rate: 100, target_us: 50 }
  with Budget = Ledger.new(Share { vectors: 2, rate: 50_000 }) {
    plan = simulate(() => plan(sample_card, [busy, busy, quiet, quiet], :in_order))
    expect plan.outcomes.map(outcome => outcome is :planned(_)) == [true, false, true, false]
  }
}

// Planning one queue after another keeps every rule too, so no other test would notice it.
test "with --first-come, queues are planned at once, so a later one can win" {
  with Budget = Ledger.new(Share { vectors: 1, rate: 800_000 }) {
    plan = simulate(only: [], () => plan(sample_card, [busy, busy], :first_come))
    expect plan.outcomes.count(outcome => outcome is :planned(_)) == 1
    sim.need_for_release(
      "a run in which the later queue wins",
      "the queues don't seem to be planned in parallel",
      unless: plan.outcomes[1] is :planned(_),
    )
  }
}

test "queues race only within a priority, so a lower one never wins" {
  urgent = Queue { ..busy, priority: 1 }
  with Budget = Ledger.new(Share { vectors: 1, rate: 800_000 }) {
    plan = simulate(only: [], () => plan(sample_card, [busy, urgent, busy, urgent], :first_come))
    expect plan.outcomes[0] is :unmet(_) and plan.outcomes[2] is :unmet(_)
    expect plan.outcomes.count(outcome => outcome is :planned(_)) == 1
    sim.need_for_release(
      "a run in which the later queue of a priority wins",
      "the queues of a priority don't seem to race",
      unless: plan.outcomes[3] is :planned(_),
    )
  }
}

// Adds up what the queues hold, so that it doesn't rely on the ledger's own count of what's left.
fn is_within_budget(supply: Share) -> Bool {
  held = Budget.holdings().values()
  held.sum(share => share.vectors) <= supply.vectors
    and held.sum(share => share.rate) <= supply.rate
}

// Finds the lowest latency that fits in `room` by trying every setting.
fn lowest_latency(card: Card, queue: Queue, room: Share) -> Size? {
  load = Load { packet_rate: queue.packet_rate, vectors: model.vectors_of(card, queue) }
  all_settings(card)
    .filter(setting => load.vectors <= room.vectors and load.worst_rate(setting) <= room.rate)
    .map(setting => card.worst_latency_us(setting))
    .min()
}

fn check_reason(card: Card, queue: Queue, reason: Reason, left: Share) {
  match reason {
    :too_tight => expect model.cheapest(card, queue) is none
    :short(shortage, need) => {
      expect need == model.cheapest(card, queue)?.share
      expect (shortage is :vectors | :both) == (need.vectors > left.vectors)
      expect (shortage is :rate | :both) == (need.rate > left.rate)
    }
  }
}

fn check_outcome(card: Card, queue: Queue, outcome: Outcome, held: Share?, plan: Plan) {
  load = Load { packet_rate: queue.packet_rate, vectors: model.vectors_of(card, queue) }
  match outcome {
    :planned(Schedule { setting, latency_us, share }) => {
      expect all_settings(card).has(setting)
      expect latency_us == card.worst_latency_us(setting) and latency_us <= queue.target_us
      expect share == Share { vectors: load.vectors, rate: load.worst_rate(setting) }
      expect share == model.cheapest(card, queue)?.share
      expect held == share
    }
    :unmet(Unmet { reason, best, best_alone }) => {
      expect held is none
      check_reason(card, queue, reason, plan.left)
      expect best?.latency_us == lowest_latency(card, queue, plan.left)
      expect best_alone?.latency_us == lowest_latency(card, queue, plan.supply)
      if best is some(schedule) { expect schedule.latency_us > queue.target_us }
      expect (reason is :too_tight)
        == all_settings(card).all(setting => card.worst_latency_us(setting) > queue.target_us)
    }
  }
}

// Whoever won the races, an unmet queue wouldn't fit even if lower priorities gave back their
// shares.
fn check_priorities(card: Card, queues: [Queue], plan: Plan) {
  for at, queue in queues {
    if plan.outcomes[at] is :planned(_) { continue }
    need = model.cheapest(card, queue)?.share else continue
    var room = plan.left
    for other, rival in queues {
      if rival.priority < queue.priority {
        room.vectors += plan.outcomes[other].share().vectors
        room.rate += plan.outcomes[other].share().rate
      }
    }

    expect need.vectors > room.vectors or need.rate > room.rate
  }
}

// Plans in many orders, and checks both budgets at every step and each outcome at the end.
fn check_simulated_plan(card: Card, supply: Share, queues: [Queue]) {
  order = each(Order.all)
  with Budget = Ledger.new(supply) {
    plan = always(() => is_within_budget(supply), () => simulate(() => plan(card, queues, order)))
    held = Budget.holdings()
    expect plan.outcomes.size == queues.size and plan.supply == supply
    expect plan.left.vectors == supply.vectors - held.values().sum(share => share.vectors)
    expect plan.left.rate == supply.rate - held.values().sum(share => share.rate)
    for at, queue in queues {
      check_outcome(card, queue, plan.outcomes[at], held.get(at), plan)
    }

    check_priorities(card, queues, plan)
  }
}

test "queues that race for either budget never overdraw it" {
  card = Card { ..sample_card, max_holdoff_us: 20, max_batch: 8 }
  queues = [
    Queue { name: "one vector", packet_rate: 800_000, target_us: 20 },
    Queue { name: "two vectors", packet_rate: 1_500_000, target_us: 25 },
    Queue { name: "quiet", packet_rate: 90_000, target_us: 15 },
    Queue { name: "too tight", packet_rate: 1000, target_us: 5 },
  ]
  check_simulated_plan(card, Share { vectors: each(2, 3, 4), rate: each(300_000, 900_000) }, queues)
}

type SmallQueue { packets: u8, target: u8 }
type FewQueues = List<SmallQueue> where it.size <= 5

test "any plan keeps every rule" (small: SmallCard, few: FewQueues, vectors: u8, interrupts: u8) {
  queues = few.map(queue => Queue {
    name: "queue",
    packet_rate: Int(queue.packets) * 10_000,
    target_us: Int(queue.target) % 50,
  })

  supply = Share { vectors: Int(vectors) % 8, rate: Int(interrupts) * 10_000 }
  check_simulated_plan(small.card(), supply, queues)
}

test "any plan with a tight budget keeps every rule" (small: SmallCard, drawn: ReservingCase) {
  Inputs { card, supply, queues } = drawn.inputs(small)
  check_simulated_plan(card, supply, queues)
}

test "with --in-order, any plan is what planning one queue at a time gives" (
  small: SmallCard,
  drawn: ReservingCase,
) {
  Inputs { card, supply, queues } = drawn.inputs(small)
  with Budget = Ledger.new(supply) {
    expect simulate(() => plan(card, queues, :in_order))
      == model.plan_in_order(card, supply, queues)
  }
}

fn plan_in_order(inputs: Inputs) -> Plan {
  with Budget = Ledger.new(inputs.supply) { plan(inputs.card, inputs.queues, :in_order) }
}

test "with --in-order, a queue's target never changes a higher priority's settings" (
  small: SmallCard,
  drawn: ReservingCase,
  which: u8,
  target: u8,
) {
  inputs = drawn.inputs(small)
  changed = inputs.pick(which) else return
  before = plan_in_order(inputs)
  after = plan_in_order(inputs.with_target(changed, Int(target) % 60))
  for at, queue in inputs.queues {
    if queue.priority <= inputs.queues[changed].priority { continue }
    if before.outcomes[at] is :planned(_) or after.outcomes[at] is :planned(_) {
      expect after.outcomes[at] == before.outcomes[at]
    }
  }
}

test "with --in-order, changing one impossible target to another changes nothing" (
  small: SmallCard,
  drawn: ReservingCase,
  which: u8,
) {
  inputs = drawn.inputs(small)
  changed = inputs.pick(which) else return
  before = plan_in_order(inputs.with_target(changed, 0))
  for target_us in 1..inputs.card.lowest_latency_us() {
    expect plan_in_order(inputs.with_target(changed, target_us)) == before
  }
}
