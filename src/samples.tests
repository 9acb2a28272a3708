// Values that several modules' tests share.
import ./card { Card, Positive, Setting }
import ./queue { Queue }

pub const sample_card = Card {
  min_holdoff_us: 2,
  max_holdoff_us: 1000,
  max_batch: 256,
  vector_packet_rate: 1_000_000,
  interrupt_us: 5,
  packet_ns: 250,
}

// On that card it needs one vector and 45,969 interrupts a second, and its floor is 4,122.
pub const busy = Queue { name: "busy", packet_rate: 800_000, target_us: 50 }

type Few = Int where 0 <= it <= 6

// Generates a card that has so few settings that a test can try them all.
pub data SmallCard {
  min_holdoff: Few,
  holdoffs: Few,
  batches: Few,
  vector: Few,
  interrupt: Few,
  packet: Few,
}

// The tests' queues receive up to 2,550,000 packets a second, in steps of 10,000. Some of these
// divide those rates exactly, and some just miss.
const vector_packet_rates: [Positive; 7] = [
  1_000_000, 10_000, 19_999, 333_333, 640_000, 1_275_001, 4_294_967_295,
]

pub fn SmallCard.card(self) -> Card {
  Card {
    min_holdoff_us: @min_holdoff,
    max_holdoff_us: @min_holdoff + @holdoffs * 4,
    max_batch: @batches + 1,
    vector_packet_rate: vector_packet_rates[@vector],
    interrupt_us: @interrupt,
    packet_ns: @packet * 400,
  }
}

pub fn all_settings(card: Card) -> List<Setting> {
  var settings = List<Setting>()
  for batch in 1..=card.max_batch {
    for holdoff_us in card.min_holdoff_us..=card.max_holdoff_us {
      settings.push(Setting { holdoff_us, batch })
    }
  }

  settings
}
