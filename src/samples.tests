// Values that several modules' tests share.
import ./card { Card }

pub const sample_card = Card {
  min_holdoff_us: 2,
  max_holdoff_us: 1000,
  max_batch: 256,
  vector_packet_rate: 1_000_000,
  interrupt_us: 5,
  packet_ns: 250,
}
