import ./samples { SmallCard, all_settings, sample_card }

test "a queue gets a vector for each part of its packets that one can carry" {
  expect sample_card.vectors_for(0) == 1
  expect sample_card.vectors_for(1_000_000) == 1
  expect sample_card.vectors_for(1_000_001) == 2
}

test "a vector takes only the whole packets that it can handle in a second" {
  card = Card { ..sample_card, packet_ns: 3000 }
  expect [0, 333_333, 333_334, 999_999, 1_000_000].map(rate => card.vectors_for(rate))
    == [1, 1, 2, 3, 4]
  expect Card { ..sample_card, packet_ns: 1_000_000_000 }.vectors_for(7) == 7
}

test "if packets take no time to handle, only what a vector can carry counts" {
  card = Card { ..sample_card, vector_packet_rate: 2_000_000_000, packet_ns: 0 }
  expect card.vectors_for(2_000_000_000) == 1
  expect card.vectors_for(2_000_000_001) == 2
}

test "latency is the holdoff, the interrupt and the batch, rounded up" {
  expect sample_card.worst_latency_us(Setting { holdoff_us: 50, batch: 4 }) == 56
  expect sample_card.worst_latency_us(Setting { holdoff_us: 50, batch: 5 }) == 57
}

test "at a batch of 1, latency leaves out the holdoff" {
  expect sample_card.worst_latency_us(Setting { holdoff_us: 50, batch: 1 }) == 6
  expect sample_card.worst_latency_us(Setting { holdoff_us: 50, batch: 2 }) == 56
}

test "the worst rate counts both the timers and the full batches" {
  load = Load { packet_rate: 120_000, vectors: 2 }
  expect load.worst_rate(Setting { holdoff_us: 100, batch: 10 }) == 20_000 + 10_000
}

test "every packet interrupts if nothing holds it back until the next one" {
  load = Load { packet_rate: 5000, vectors: 1 }
  expect load.worst_rate(Setting { holdoff_us: 0, batch: 10 }) == 5000
  expect load.worst_rate(Setting { holdoff_us: 200, batch: 10 }) == 5000
  expect load.worst_rate(Setting { holdoff_us: 1000, batch: 1 }) == 5000
}

// `waited` is how long the oldest of the packets was held back.
data Interrupt { waited: Int, packets: Int }

// Plays packets through one vector, and returns its interrupts. `arrivals` is sorted, and in the
// same unit of time as `holdoff`.
fn play(holdoff: Int, batch: Batch, arrivals: [Int]) -> List<Interrupt> {
  var interrupts = List<Interrupt>(), waiting = 0, oldest = 0
  for now in arrivals {
    if waiting > 0 and now >= oldest + holdoff {
      interrupts.push(Interrupt { waited: holdoff, packets: waiting })
      waiting = 0
    }

    if waiting == 0 { oldest = now }
    waiting += 1
    if waiting == batch {
      interrupts.push(Interrupt { waited: now - oldest, packets: waiting })
      waiting = 0
    }
  }

  if waiting > 0 {
    interrupts.push(Interrupt { waited: holdoff, packets: waiting })
  }

  interrupts
}

fn count_interrupts(setting: Setting, arrivals_us: [Int]) -> Int {
  play(setting.holdoff_us, setting.batch, arrivals_us).size
}

test "traffic can reach the worst rate" {
  setting = Setting { holdoff_us: 100_000, batch: 3 }

  // Ten times in the second, two full batches arrive, and then a packet that waits alone.
  arrivals_us = List.filled_by(70, packet => packet / 7 * 100_000)
  expect count_interrupts(setting, arrivals_us) == 30
  expect Load { packet_rate: 70, vectors: 1 }.worst_rate(setting) == 30
}

type Tenths = Int where 0 <= it <= 9

test "a second of traffic stays within the worst rate" (
  arrivals: List<Tenths>,
  holdoff: Tenths,
  batch: Tenths,
) {
  setting = Setting { holdoff_us: holdoff * 100_000, batch: batch + 1 }
  load = Load { packet_rate: arrivals.size, vectors: 1 }
  arrivals_us = arrivals.sorted().map(tenths => tenths * 100_000)
  expect count_interrupts(setting, arrivals_us) <= load.worst_rate(setting)
}

// Returns the longest that any of these packets takes to be handled, rounded up. Any wait behind
// earlier batches is left out.
fn played_latency_us(card: Card, setting: Setting, arrivals_ns: [Int]) -> Int {
  latencies_ns = play(setting.holdoff_us * 1000, setting.batch, arrivals_ns)
    .map(raised => raised.waited + card.interrupt_us * 1000 + raised.packets * card.packet_ns)
  (latencies_ns.max() else panic("no packets")).ceil_div(1000)
}

test "traffic can reach the worst latency, so no queue is charged for a wait that can't happen" (
  small: SmallCard,
) {
  card = small.card()

  // With a holdoff of 0 no batch can fill, but the formula still allows for a full one.
  for setting in all_settings(card).filter(setting => setting.holdoff_us > 0) {
    // One packet comes alone, and the rest of a batch come just before its holdoff ends.
    arrivals_ns = [0] + List.filled(setting.batch - 1, setting.holdoff_us * 1000 - 1)
    expect played_latency_us(card, setting, arrivals_ns) == card.worst_latency_us(setting)
  }
}

test "no traffic is slower than the worst latency" (small: SmallCard, later_ns: List<u16>) {
  card = small.card()
  arrivals_ns = [0] + later_ns.sorted().map(time_ns => Int(time_ns))
  for setting in all_settings(card) {
    expect played_latency_us(card, setting, arrivals_ns) <= card.worst_latency_us(setting)
  }
}
