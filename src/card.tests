import ./samples { sample_card }

test "a queue gets a vector for each part of its packets that one can carry" {
  expect sample_card.vectors_for(0) == 1
  expect sample_card.vectors_for(1_000_000) == 1
  expect sample_card.vectors_for(1_000_001) == 2
}

test "a vector takes only the whole packets that it can handle in a second" {
  card = Card { ..sample_card, packet_ns: 3000 }
  expect [0, 333_333, 333_334, 999_999, 1_000_000].map(rate => card.vectors_for(rate))
    == [1, 1, 2, 3, 4]
  expect Card { ..sample_card, packet_ns: 1_000_000_000 }.vectors_for(7) == 7
}

test "if packets take no time to handle, only what a vector can carry counts" {
  card = Card { ..sample_card, vector_packet_rate: 2_000_000_000, packet_ns: 0 }
  expect card.vectors_for(2_000_000_000) == 1
  expect card.vectors_for(2_000_000_001) == 2
}

test "latency is the holdoff, the interrupt and the batch, rounded up" {
  expect sample_card.worst_latency_us(Setting { holdoff_us: 50, batch: 4 }) == 56
  expect sample_card.worst_latency_us(Setting { holdoff_us: 50, batch: 5 }) == 57
}

test "the worst rate counts both the timers and the full batches" {
  load = Load { packet_rate: 120_000, vectors: 2 }
  expect load.worst_rate(Setting { holdoff_us: 100, batch: 10 }) == 20_000 + 10_000
}

test "every packet interrupts if nothing holds it back until the next one" {
  load = Load { packet_rate: 5000, vectors: 1 }
  expect load.worst_rate(Setting { holdoff_us: 0, batch: 10 }) == 5000
  expect load.worst_rate(Setting { holdoff_us: 200, batch: 10 }) == 5000
  expect load.worst_rate(Setting { holdoff_us: 1000, batch: 1 }) == 5000
}

// Plays packets through one vector, and counts its interrupts. `arrivals_us` is sorted.
fn count_interrupts(setting: Setting, arrivals_us: [Int]) -> Int {
  var interrupts = 0, waiting = 0, deadline = 0
  for now in arrivals_us {
    if waiting > 0 and now >= deadline {
      interrupts += 1
      waiting = 0
    }

    if waiting == 0 { deadline = now + setting.holdoff_us }
    waiting += 1
    if waiting == setting.batch {
      interrupts += 1
      waiting = 0
    }
  }

  interrupts + min(waiting, 1)
}

test "traffic can reach the worst rate" {
  setting = Setting { holdoff_us: 100_000, batch: 3 }

  // Ten times in the second, two full batches arrive, and then a packet that waits alone.
  arrivals_us = List.filled_by(70, packet => packet / 7 * 100_000)
  expect count_interrupts(setting, arrivals_us) == 30
  expect Load { packet_rate: 70, vectors: 1 }.worst_rate(setting) == 30
}

type Tenths = Int where 0 <= it <= 9

test "a second of traffic stays within the worst rate" (
  arrivals: List<Tenths>,
  holdoff: Tenths,
  batch: Tenths,
) {
  setting = Setting { holdoff_us: holdoff * 100_000, batch: batch + 1 }
  load = Load { packet_rate: arrivals.size, vectors: 1 }
  arrivals_us = arrivals.sorted().map(tenths => tenths * 100_000)
  expect count_interrupts(setting, arrivals_us) <= load.worst_rate(setting)
}
