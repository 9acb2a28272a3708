// The invented card: what can be set on it, and the worst that a setting can do to a queue.
//
// Each vector has a timer and a counter of its own. It interrupts once its oldest packet has waited
// for the holdoff time, or as soon as `batch` packets are waiting, whichever comes first.

pub const micros_per_second = 1_000_000
const nanos_per_micro = 1000
const nanos_per_second = 1_000_000_000

// The card's registers hold 32 bits, apart from the batch threshold's, which holds 16.
pub type Amount = Int where 0 <= it <= 4_294_967_295, "must be from 0 to 4,294,967,295"
pub type Positive = Int where 1 <= it <= 4_294_967_295, "must be from 1 to 4,294,967,295"
pub type Batch = Int where 1 <= it <= 65_535, "must be from 1 to 65,535"

// A vector has to handle at least one packet a second.
pub type PacketTime = Int where 0 <= it <= nanos_per_second, "must be from 0 to 1,000,000,000"

pub data Card {
  min_holdoff_us: Amount,
  max_holdoff_us: Amount,
  max_batch: Batch,
  vector_packet_rate: Positive,  // The packets that one vector can carry in a second.
  interrupt_us: Amount,          // The longest time from raising an interrupt to handling it.
  packet_ns: PacketTime,         // The time to handle each packet of a batch.
} where min_holdoff_us <= max_holdoff_us

pub data Setting { holdoff_us: Amount, batch: Batch }

pub spec fn Card.accepts(self, setting: Setting) -> Bool {
  @min_holdoff_us <= setting.holdoff_us <= @max_holdoff_us and setting.batch <= @max_batch
}

// However evenly the packets are spread, some vector gets its share rounded up. It can carry them,
// and a second's packets take no more than a second to handle.
pub spec fn Card.keeps_up(self, packet_rate: Amount, vectors: Int) -> Bool {
  if vectors < 1 { return false }
  busiest = packet_rate.ceil_div(vectors)
  busiest <= @vector_packet_rate and busiest * @packet_ns <= 1_000_000_000
}

// Returns the most packets a second that one vector can both carry and handle.
fn Card.vector_capacity(self) -> Positive {
  if @packet_ns == 0 { return @vector_packet_rate }
  min(@vector_packet_rate, nanos_per_second / @packet_ns)
}

// Returns the fewest vectors that keep up with this many packets a second. An idle queue needs one
// too.
pub fn Card.vectors_for(self, packet_rate: Amount) -> Positive {
  claim @keeps_up(packet_rate, result)
  claim every fewer in 1..result { not @keeps_up(packet_rate, fewer) }

  max(packet_rate.ceil_div(@vector_capacity()), 1)
}

// Returns the time from raising an interrupt until a full batch has been handled.
pub fn Card.handling_us(self, batch: Batch) -> Size {
  @interrupt_us + (batch * @packet_ns).ceil_div(nanos_per_micro)
}

// At worst, a packet waits for the whole holdoff, and the batch fills just as that ends. But a
// batch of 1 is full as soon as its packet arrives. Any wait behind earlier batches is left to
// `interrupt_us`.
pub fn Card.worst_latency_us(self, setting: Setting) -> Size {
  // It's the exact time, rounded up to a whole microsecond.
  spec held_us = if setting.batch > 1 { setting.holdoff_us } else { 0 }
  spec exact_ns = (held_us + @interrupt_us) * 1000 + setting.batch * @packet_ns
  claim exact_ns <= result * 1000 < exact_ns + 1000

  if setting.batch == 1 { return @handling_us(1) }
  setting.holdoff_us + @handling_us(setting.batch)
}

pub fn Card.lowest_latency_us(self) -> Size {
  claim every setting: Setting {
    if @accepts(setting) { result <= @worst_latency_us(setting) }
  }

  @worst_latency_us(Setting { holdoff_us: @min_holdoff_us, batch: 1 })
}

pub fn Card.slowest_setting(self) -> Setting {
  Setting { holdoff_us: @max_holdoff_us, batch: @max_batch }
}

pub fn Card.highest_latency_us(self) -> Size {
  claim every setting: Setting {
    if @accepts(setting) { @worst_latency_us(setting) <= result }
  }

  @worst_latency_us(@slowest_setting())
}

// The packets that a queue receives each second, and the vectors that they're spread over.
pub data Load { packet_rate: Amount, vectors: Positive }

// A queue may ask for more vectors than this gives, so plans go by `Queue.load`.
pub fn Card.load_on_fewest_vectors(self, packet_rate: Amount) -> Load {
  claim result.packet_rate == packet_rate and result.vectors == @vectors_for(packet_rate)

  Load { packet_rate, vectors: @vectors_for(packet_rate) }
}

// Returns the most interrupts a second that the vectors' timers can raise.
pub fn Load.timer_rate(self, holdoff_us: Amount) -> Amount {
  if holdoff_us == 0 { return @packet_rate }
  min((@vectors * micros_per_second).ceil_div(holdoff_us), @packet_rate)
}

// At worst, lone packets keep every timer firing, and all the others come in bursts that each fill
// a batch at once.
pub fn Load.worst_rate(self, setting: Setting) -> Amount {
  claim result <= @packet_rate

  by_timer = @timer_rate(setting.holdoff_us)
  by_timer + (@packet_rate - by_timer).ceil_div(setting.batch)
}

// No pattern of traffic beats the worst-case rate in the long run. That needs just two facts: a
// timer's interrupt takes a packet and a holdoff of one vector's time, and a counter's takes a
// batch of packets. It says nothing of a stretch that has more than its share of the packets, or
// that begins with some waiting.
pub proof fn no_traffic_is_worse(
  load: Load,
  setting: Setting,
  seconds: Size,
  by_timer: Size,
  by_counter: Size,
) {
  require by_timer * setting.holdoff_us <= load.vectors * 1_000_000 * seconds
  require by_timer + by_counter * setting.batch <= load.packet_rate * seconds

  claim by_timer + by_counter <= load.worst_rate(setting) * seconds

  timer_rate = load.timer_rate(setting.holdoff_us)
  rate = load.worst_rate(setting)
  batch = setting.batch
  prove timer_rate == load.packet_rate
    or timer_rate * setting.holdoff_us >= load.vectors * 1_000_000
  prove by_timer <= timer_rate * seconds
  prove (timer_rate * (batch - 1) + load.packet_rate) * seconds <= rate * batch * seconds
}

// The worst-case rate isn't padded, which would refuse queues that fit. Those same two facts allow
// a second that has this many interrupts, less one for each of the two divisions that round up.
pub proof fn worst_rate_is_tight(load: Load, setting: Setting) {
  spec by_timer = if setting.holdoff_us == 0 {
    load.packet_rate
  } else {
    min(load.vectors * 1_000_000 / setting.holdoff_us, load.packet_rate)
  }

  spec by_counter = (load.packet_rate - by_timer) / setting.batch

  claim by_timer * setting.holdoff_us <= load.vectors * 1_000_000
  claim by_timer + by_counter * setting.batch <= load.packet_rate
  claim load.worst_rate(setting) <= by_timer + by_counter + 2
}
