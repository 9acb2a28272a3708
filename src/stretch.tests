import ./card { Setting }
import ./samples { sample_card }

const most = 4_294_967_295

fn queue_with(target_us: Amount) -> Queue { Queue { name: "web", packet_rate: 800_000, target_us } }

fn limit_for(target_us: Amount, percent: Percent) -> Size {
  limit_us(sample_card, queue_with(target_us), percent)
}

test "a limit is rounded down, and starts from no less than the card's lowest latency" {
  expect [100, 101, 102, 180].map(percent => limit_for(50, percent)) == [50, 50, 51, 90]
  expect [100, 116, 117].map(percent => limit_for(each(0, 5, 6), percent)) == [6, 6, 7]
}

test "if the lowest latency is 0, a target of 0 counts as 1 us, but only above 100%" {
  instant = Card { ..sample_card, min_holdoff_us: 0, interrupt_us: 0, packet_ns: 0 }
  expect [100, 101, 200].map(percent => limit_us(instant, queue_with(0), percent)) == [0, 1, 2]
}

test "the stretch is the least that fits, to the last interrupt" {
  queues = [queue_with(50)]
  expect least_that_fits(sample_card, queues, 45_969) == 100
  expect least_that_fits(sample_card, queues, 45_968) == 102
  expect floor_rate(sample_card, queues[0]) == 4122
  expect least_that_fits(sample_card, queues, 4122) == 2138
}

test "a limit may be beyond 32 bits, and a target times its stretch beyond 64" {
  (interrupt_us, packet_ns, expected) =
    each((most, 1_000_000_000, 200), (0, 1000, 100 * (most + 2)))
  card = Card {
    min_holdoff_us: most,
    max_holdoff_us: most,
    max_batch: 2,
    vector_packet_rate: 1,
    interrupt_us,
    packet_ns,
  }

  queues = [queue_with(0), queue_with(most)]
  percent = least_that_fits(card, queues, 2 * floor_rate(card, queues[0]))
  expect percent == expected
  for queue in queues {
    expect schedule_at(card, queue, percent).setting == Setting { holdoff_us: most, batch: 2 }
  }
}
