// Values that several modules' tests share.
import ./card { Card, Setting }

pub const sample_card = Card {
  min_holdoff_us: 2,
  max_holdoff_us: 1000,
  max_batch: 256,
  vector_packet_rate: 1_000_000,
  interrupt_us: 5,
  packet_ns: 250,
}

type Few = Int where 0 <= it <= 6

// Generates a card that has so few settings that a test can try them all.
pub data SmallCard { min_holdoff: Few, holdoffs: Few, batches: Few, interrupt: Few, packet: Few }

pub fn SmallCard.card(self) -> Card {
  Card {
    min_holdoff_us: @min_holdoff,
    max_holdoff_us: @min_holdoff + @holdoffs * 4,
    max_batch: @batches + 1,
    vector_packet_rate: 1_000_000,
    interrupt_us: @interrupt,
    packet_ns: @packet * 400,
  }
}

pub fn all_settings(card: Card) -> List<Setting> {
  var settings = List<Setting>()
  for batch in 1..=card.max_batch {
    for holdoff_us in card.min_holdoff_us..=card.max_holdoff_us {
      settings.push(Setting { holdoff_us, batch })
    }
  }

  settings
}
