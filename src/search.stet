// Searches the card's settings for one queue. Nothing here knows about the other queues.
import ./card { Amount, Batch, Card, Load, Setting }

// A longer holdoff never raises the interrupt rate, which is what lets the searches skip most of
// them.
proof fn longer_is_quieter(load: Load, batch: Batch, shorter: Amount, longer: Amount) {
  require shorter <= longer

  claim load.worst_rate(Setting { holdoff_us: longer, batch })
    <= load.worst_rate(Setting { holdoff_us: shorter, batch })
}

// Nor does a larger batch, so the card's slowest setting is also its quietest.
pub proof fn slowest_is_quietest(card: Card, load: Load, setting: Setting) {
  require card.accepts(setting)

  claim load.worst_rate(card.slowest_setting()) <= load.worst_rate(setting)

  longer_is_quieter(load, setting.batch, setting.holdoff_us, card.max_holdoff_us)
}

spec fn is_within(card: Card, load: Load, setting: Setting, max_rate: Int) -> Bool {
  card.accepts(setting) and load.worst_rate(setting) <= max_rate
}

// Finds, by bisection, the shortest holdoff that keeps this batch threshold within `max_rate`.
fn shortest_holdoff(card: Card, load: Load, batch: Batch, max_rate: Amount) -> Amount? {
  require batch <= card.max_batch

  claim if result is some(found) {
    is_within(card, load, Setting { holdoff_us: found, batch }, max_rate)
  }

  claim every holdoff_us: Amount {
    if is_within(card, load, Setting { holdoff_us, batch }, max_rate) {
      result is some(found) and found <= holdoff_us
    }
  }

  var low: Amount = card.min_holdoff_us, high: Amount = card.max_holdoff_us
  if load.worst_rate(Setting { holdoff_us: high, batch }) > max_rate {
    prove every holdoff_us: Amount {
      if holdoff_us <= high { load.worst_rate(Setting { holdoff_us, batch }) > max_rate }
    } by {
      longer_is_quieter(load, batch, holdoff_us, high)
    }

    return none
  }

  while low < high {
    invariant card.min_holdoff_us <= low <= high <= card.max_holdoff_us

    // `high` is long enough.
    invariant load.worst_rate(Setting { holdoff_us: high, batch }) <= max_rate

    // Nothing shorter than `low` is.
    invariant every holdoff_us: Amount {
      if is_within(card, load, Setting { holdoff_us, batch }, max_rate) { low <= holdoff_us }
    }

    middle = (low + high) / 2
    if load.worst_rate(Setting { holdoff_us: middle, batch }) <= max_rate {
      high = middle
    } else {
      prove every holdoff_us: Amount {
        if holdoff_us <= middle { load.worst_rate(Setting { holdoff_us, batch }) > max_rate }
      } by {
        longer_is_quieter(load, batch, holdoff_us, middle)
      }

      low = middle + 1
    }
  }

  high
}

// Returns the setting with the lowest worst-case latency of all that stay within `max_rate`
// interrupts a second, or none if there's no such setting.
pub fn fastest_within(card: Card, load: Load, max_rate: Amount) -> Setting? {
  claim never panics
  claim terminates
  claim if result is some(found) { is_within(card, load, found, max_rate) }
  claim every other: Setting {
    if is_within(card, load, other, max_rate) {
      result is some(found) and card.worst_latency_us(found) <= card.worst_latency_us(other)
    }
  }

  claim every other: Setting {
    if result is some(found)
        and other.batch == found.batch
        and is_within(card, load, other, max_rate) {
      found.holdoff_us <= other.holdoff_us
    }
  }

  var best: Setting? = none
  for batch in 1..card.max_batch + 1 {
    invariant every other: Setting {
      if other.batch < batch and is_within(card, load, other, max_rate) {
        best is some(found) and card.worst_latency_us(found) <= card.worst_latency_us(other)
      }
    }

    holdoff_us = shortest_holdoff(card, load, batch, max_rate) else continue
    setting = Setting { holdoff_us, batch }
    if best is some(found) and card.worst_latency_us(found) <= card.worst_latency_us(setting) {
      continue
    }

    best = setting
  }

  best
}

pub spec fn meets(card: Card, setting: Setting, target_us: Int) -> Bool {
  card.accepts(setting) and card.worst_latency_us(setting) <= target_us
}

// Returns a setting with the lowest worst-case rate of all that meet the target. For each batch
// threshold, that's the longest holdoff that the target leaves time for. A batch of 1 never waits
// for its holdoff, so any will do.
pub fn quietest_meeting(card: Card, load: Load, target_us: Size) -> Setting? {
  claim if result is some(found) { meets(card, found, target_us) }
  claim every other: Setting {
    if meets(card, other, target_us) {
      result is some(found) and load.worst_rate(found) <= load.worst_rate(other)
    }
  }

  var best: Setting? = none
  for batch in 1..card.max_batch + 1 {
    invariant every other: Setting {
      if other.batch < batch and meets(card, other, target_us) {
        best is some(found) and load.worst_rate(found) <= load.worst_rate(other)
      }
    }

    spare_us = target_us - card.handling_us(batch)
    if spare_us < 0 { continue }
    holdoff_us = if batch == 1 { card.max_holdoff_us } else { min(spare_us, card.max_holdoff_us) }
    if holdoff_us < card.min_holdoff_us { continue }
    setting = Setting { holdoff_us, batch }
    prove every other: Setting {
      if other.batch == batch and meets(card, other, target_us) {
        load.worst_rate(setting) <= load.worst_rate(other)
      }
    } by {
      longer_is_quieter(load, batch, other.holdoff_us, setting.holdoff_us)
    }

    if best is some(found) and load.worst_rate(found) <= load.worst_rate(setting) { continue }
    best = setting
  }

  best
}

// Plans one queue, or returns none if its target is unmet by every setting. The plan asks for as
// few interrupts as it can, to leave the most for other queues, and holds packets back no longer
// than that takes.
pub fn plan_queue(card: Card, load: Load, target_us: Size) -> Setting? {
  claim never panics
  claim terminates
  claim if result is some(plan) {
    card.min_holdoff_us <= plan.holdoff_us <= card.max_holdoff_us
      and plan.batch <= card.max_batch
      and card.worst_latency_us(plan) <= target_us
  }

  // If any setting meets the target there's a plan, and no such setting has a lower rate.
  claim every other: Setting {
    if meets(card, other, target_us) {
      result is some(plan) and load.worst_rate(plan) <= load.worst_rate(other)
    }
  }

  // No packet is held back for nothing.
  claim every other: Setting {
    if result is some(plan) and is_within(card, load, other, load.worst_rate(plan)) {
      card.worst_latency_us(plan) <= card.worst_latency_us(other)
    }
  }

  // No shorter holdoff is as quiet with the same batch, which settles the tie at a batch of 1.
  claim every other: Setting {
    if result is some(plan) and is_within(card, load, other, load.worst_rate(plan)) {
      other.batch != plan.batch or plan.holdoff_us <= other.holdoff_us
    }
  }

  quietest = try quietest_meeting(card, load, target_us)
  fastest_within(card, load, load.worst_rate(quietest))
}
