import ./generators { FallbackCase, Inputs }
import ./model
import ./samples { SmallCard, all_settings, busy, sample_card }

fn rates(queues: [Queue], ceiling: Amount) -> List<Int> {
  result = plan(sample_card, queues, Share { vectors: 9, rate: ceiling })
  result.schedules.map(schedule => Int(schedule.share.rate))
}

test "a higher priority takes all but the floors of lower ones" {
  queues = [busy, Queue { ..busy, priority: 1 }]
  expect rates(queues, 45_969 + 4122) == [4122, 45_969]
  expect rates(queues, 45_969 + 4121)[1] < 45_969
}

test "leftovers go to the earlier queue, and before a lower priority" {
  urgent = Queue { ..busy, priority: 1 }
  stretched = stretch.schedule_at(sample_card, busy, 102).share.rate
  expect rates([busy, urgent, urgent], 4122 + 45_969 + stretched) == [4122, 45_969, stretched]
}

test "a stretch is reported from 101% up" {
  relaxed = Queue { ..busy, target_us: 200, priority: 3 }
  enough = rates([relaxed], 800_000)[0]
  expect plan(sample_card, [relaxed], Share { vectors: 1, rate: enough }).stretches.is_empty()
  expect plan(sample_card, [relaxed], Share { vectors: 1, rate: enough - 1 }).stretches
    == [Stretch { priority: 3, percent: 101 }]
}

test "the minimum is exact, even beyond what a budget can be" {
  flood = Queue { ..busy, packet_rate: 4_294_967_295 }
  card = Card { ..sample_card, vector_packet_rate: 1 }
  expect plan(card, [flood, flood], Share {
    vectors: 4_294_967_295,
    rate: 4_294_967_295,
  }) fails Minimum { vectors: 8_589_934_590, rate: 8_589_934_590 }
}

test "the minimum is on the vectors that each queue asks for, or needs if that's more" {
  spread = Queue { ..busy, asked_vectors: 4 }
  crowded = Queue { ..busy, packet_rate: 1_500_000, asked_vectors: 1 }
  expect plan(sample_card, [spread, crowded], Share { vectors: 5, rate: 800_000 }) fails Minimum {
    vectors: 6,
    rate: 14_962,
  }
}

test "any plan is what trying every percentage and setting gives" (
  small: SmallCard,
  drawn: FallbackCase,
) {
  Inputs { card, supply, queues } = drawn.inputs(small)
  expected = model.plan_with_fallback(card, supply, queues)
  actual = plan(card, queues, supply) catch minimum {
    expect expected is none and minimum == model.minimum(card, queues)
    return
  }

  expect expected == actual
}

test "any plan stays within both budgets, and no late queue could be on time" (
  small: SmallCard,
  drawn: FallbackCase,
) {
  Inputs { card, supply, queues } = drawn.inputs(small)
  Plan { schedules, left, .. } = plan(card, queues, supply) catch _ { return }
  expect schedules.sum(schedule => schedule.share.vectors) + left.vectors == supply.vectors
  expect schedules.sum(schedule => schedule.share.rate) + left.rate == supply.rate
  for at, queue in queues {
    expect all_settings(card).has(schedules[at].setting)
    if is_late(queue, schedules[at]) and model.cheapest(card, queue) is some(wanted) {
      expect wanted.share.rate > schedules[at].share.rate + left.rate
    }
  }
}

fn plan_for(inputs: Inputs) -> Plan { plan(inputs.card, inputs.queues, inputs.supply) }

test "a queue's target never changes a higher priority's settings" (
  small: SmallCard,
  drawn: FallbackCase,
  which: u8,
  target: u8,
) {
  inputs = drawn.inputs(small)
  changed = inputs.pick(which) else return
  before = plan_for(inputs) catch _ { return }
  after = plan_for(inputs.with_target(changed, Int(target) % 60))
  for at, queue in inputs.queues {
    if queue.priority > inputs.queues[changed].priority {
      expect after.schedules[at] == before.schedules[at]
    }
  }
}

test "changing one impossible target to another changes no queue's setting" (
  small: SmallCard,
  drawn: FallbackCase,
  which: u8,
) {
  inputs = drawn.inputs(small)
  changed = inputs.pick(which) else return
  before = plan_for(inputs.with_target(changed, 0)) catch _ { return }
  for target_us in 1..inputs.card.lowest_latency_us() {
    expect plan_for(inputs.with_target(changed, target_us)) == before
  }
}
