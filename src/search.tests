import ./samples { SmallCard, all_settings, sample_card }

test "with interrupts to spare, the fastest setting holds back as little as it can" {
  load = sample_card.load(50_000)
  expect fastest_within(sample_card, load, 50_000) == Setting { holdoff_us: 2, batch: 1 }
}

test "no setting is quieter than the longest holdoff and the largest batch" {
  load = sample_card.load(257_000)
  expect fastest_within(sample_card, load, 2000) == Setting { holdoff_us: 1000, batch: 256 }
  expect fastest_within(sample_card, load, 1999) is none
}

test "the fastest setting is as fast as trying them all" (
  small: SmallCard,
  packets: u8,
  interrupts: u8,
) {
  card = small.card()
  load = card.load(Int(packets) * 10_000)
  max_rate = Int(interrupts) * 5000
  lowest = all_settings(card)
    .filter(setting => load.worst_rate(setting) <= max_rate)
    .map(setting => card.worst_latency_us(setting))
    .min()
  expect fastest_within(card, load, max_rate).map(found => card.worst_latency_us(found)) == lowest
}
