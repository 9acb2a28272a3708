import ./samples { SmallCard, all_settings, sample_card }

test "with interrupts to spare, the fastest setting holds back as little as it can" {
  load = sample_card.load_on_fewest_vectors(50_000)
  expect fastest_within(sample_card, load, 50_000) == Setting { holdoff_us: 2, batch: 1 }
}

test "no setting is quieter than the longest holdoff and the largest batch" {
  load = sample_card.load_on_fewest_vectors(257_000)
  expect fastest_within(sample_card, load, 2000) == Setting { holdoff_us: 1000, batch: 256 }
  expect fastest_within(sample_card, load, 1999) is none
}

test "the fastest setting is as fast as trying them all" (
  small: SmallCard,
  packets: u8,
  interrupts: u8,
) {
  card = small.card()
  load = card.load_on_fewest_vectors(Int(packets) * 10_000)
  max_rate = Int(interrupts) * 5000
  lowest = all_settings(card)
    .filter(setting => load.worst_rate(setting) <= max_rate)
    .map(setting => card.worst_latency_us(setting))
    .min()
  expect fastest_within(card, load, max_rate).map(found => card.worst_latency_us(found)) == lowest
}

test "a busy queue splits its target between the holdoff and the batch" {
  expect plan_queue(sample_card, sample_card.load_on_fewest_vectors(800_000), 50)
    == Setting { holdoff_us: 31, batch: 56 }
}

test "a queue too quiet to gain from a holdoff isn't held back" {
  load = sample_card.load_on_fewest_vectors(each(0, 100))
  expect plan_queue(sample_card, load, 500) == Setting { holdoff_us: 2, batch: 1 }
}

test "at a batch of 1 every holdoff ties, and a queue gets the shortest" {
  card = Card { ..sample_card, min_holdoff_us: 50, max_batch: each(1, 256) }
  expect plan_queue(card, card.load_on_fewest_vectors(100), each(6, 20, 56, 5000))
    == Setting { holdoff_us: 50, batch: 1 }
}

test "a generous target stops at the end of the card's range" {
  load = sample_card.load_on_fewest_vectors(257_000)
  expect plan_queue(sample_card, load, 4_294_967_295) == Setting { holdoff_us: 1000, batch: 256 }
}

test "a target is unmet only below the card's lowest latency" {
  load = sample_card.load_on_fewest_vectors(800_000)
  expect plan_queue(sample_card, load, 6) is not none
  expect plan_queue(sample_card, load, 5) is none
}

test "a plan is as good as trying every setting" (small: SmallCard, packets: u8, target: u8) {
  card = small.card()
  load = card.load_on_fewest_vectors(Int(packets) * 10_000)
  target_us = Int(target) % 50
  best = all_settings(card)
    .filter(setting => card.worst_latency_us(setting) <= target_us)
    .map(setting => (load.worst_rate(setting), card.worst_latency_us(setting)))
    .min()
  plan = plan_queue(card, load, target_us)
  expect plan.map(setting => (load.worst_rate(setting), card.worst_latency_us(setting))) == best
}
